import random
import system { FakeDisk }
import ./sample_runs { run_of, words_in }

with Fs, Disk, FileInfo, FileControl = FakeDisk.new()

// About 130 of these fill a page.
fn far_apart(count: Int) -> List<u64> { List.filled_by(count, i => u64(i + 1) << 50) }

test "it reads a whole run, across its pages and pieces" {
  words = far_apart(each(0, 1, 3000))
  expect words_in(".", run_of("a", words, each(700, 3000))) == words
}

test "it skips and visits as a list does" (seed: u64, buffer_pages: BufferPages) {
  var rng = random.new(seed)
  words = far_apart(4000)
  run = run_of("a", words, rng.between(200, 4000))
  var target = u64(rng.below(1500)) << 50
  var cursor = Cursor.new(".", run, target, buffer_pages)
  var rest = words.filter(word => word >= target)
  while not rest.is_empty() {
    expect cursor.head() == rest[0]

    // The target is a word of the run, or just beside one.
    target = rest[0] + (u64(rng.below(1 << rng.below(11))) << 50) + u64(rng.below(3)) - 1
    if rng.below(2) == 0 {
      cursor.skip_to(target)
      rest.retain(word => word >= target)
    } else {
      var seen = List<u64>()
      cursor.visit_through(target, word => seen.push(word))
      expect seen == rest.filter(word => word <= target)
      rest.retain(word => word > target)
    }
  }

  expect cursor.head() is none
}

test "a long skip reads few pages" {
  words = List.filled_by(40_000, i => u64(i) << 48)
  run = run_of("a", words, words.size)
  var cursor = Cursor.new(".", run, 0, 4)
  cursor.skip_to(words[39_000])
  expect cursor.head() == words[39_000]
  expect run.pieces[0].page_count > 250 and 0 < Disk.read_at_yielding.calls.size < 20
}
