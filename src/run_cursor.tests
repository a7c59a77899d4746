import random
import system { FakeDisk }
import ./sample_runs { cells_in, run_of, with_members }

with Fs, Disk, FileInfo, FileControl = FakeDisk.new()

// About 60 of these fill a page.
fn far_apart(count: Int) -> List<Cell> {
  with_members(List.filled_by(count, i => u64(i + 1) << 50))
}

test "a cursor reads a whole run, across its pages and pieces" {
  cells = far_apart(each(0, 1, 3000))
  expect cells_in(".", run_of("layer", cells, each(700, 3000))) == cells
}

test "a cursor skips and visits as a list does" (seed: u64, buffer_pages: BufferPages) {
  var rng = random.new(seed)
  cells = far_apart(4000)
  run = run_of("layer", cells, rng.between(200, 4000))
  var target = u64(rng.below(1500)) << 50
  var cursor = Cursor.new(".", run, target, buffer_pages)
  var rest = cells.filter(cell => cell.key >= target)
  while not rest.is_empty() {
    expect cursor.head() == rest[0].key

    // The target is a key of the run, or just beside one.
    target = rest[0].key + (u64(rng.below(1 << rng.below(11))) << 50) + u64(rng.below(3)) - 1
    if rng.below(2) == 0 {
      cursor.skip_to(target)
      rest.retain(cell => cell.key >= target)
    } else {
      var seen = List<Cell>()
      cursor.visit_through(target, cell => seen.push(cell))
      expect seen == rest.filter(cell => cell.key <= target)
      rest.retain(cell => cell.key > target)
    }
  }

  expect cursor.head() is none
}

test "a long skip reads few pages" {
  cells = with_members(List.filled_by(20_000, i => u64(i) << 48))
  run = run_of("layer", cells, cells.size)
  var cursor = Cursor.new(".", run, 0, 4)
  cursor.skip_to(cells[19_500].key)
  expect cursor.head() == cells[19_500].key
  expect run.pieces[0].page_count > 250 and 0 < Disk.read_at_yielding.calls.size < 20
}
