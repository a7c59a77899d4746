import system { FakeDisk }

with Fs, Disk, FileInfo, FileControl = FakeDisk.new()

// A hundred of these fill a page, or so.
fn far_apart(count: Int) -> List<u64> { List.filled_by(count, i => u64(i) << 50) }

fn written(label: Str, words: [u64], max_held_bytes: Size) -> Run {
  var writer = Writer.new(".", label)
  writer.add_all(words)
  writer.finish(max_held_bytes)
}

fn words_of(piece: Piece) -> List<u64> {
  var pages = List.filled(piece.page_count * page.size, u8(0)), words = List<u64>()
  piece.open(".").read(0, edit pages)
  for bytes in pages.chunks(page.size) {
    _ = page.visit_through(bytes, page.start(bytes), u64.max_value(), word => words.push(word))
  }

  words
}

test "a run reads back, from memory or from a file" {
  words = far_apart(each(1, 200, 5000))
  max_held_bytes = each(0, 2048)
  run = written("a", words, max_held_bytes)
  expect run.count() == words.size and run.pieces[0].last == words.last()
  expect words_of(run.pieces[0]) == words

  is_held = max_held_bytes > 0 and words.size <= 200
  expect run.file_names().is_empty() == is_held and io.list_names(".") == run.file_names()
  run.remove_files(".")
  expect io.list_names(".").is_empty()
}

test "an empty run has no file" {
  expect written("a", [], 0) == Run {} and io.list_names(".").is_empty()
}

test "a file that's cut short, reordered or swapped for another is noticed" {
  run = written("a", far_apart(200), 0)
  _ = written("b", far_apart(200), 0)
  bytes = io.read("a.census")
  io.save("a.census", match each(0..3) {
    0 => copy bytes[..page.size]
    1 => bytes[page.size..] + bytes[..page.size]
    else => io.read("b.census")
  })

  expect words_of(run.pieces[0]) fails Damaged { name: "a.census" }
}
