import system { FakeDisk }
import ./sample_runs { with_members }

with Fs, Disk, FileInfo, FileControl = FakeDisk.new()

// Sixty of these fill a page, or so.
fn far_apart(count: Int) -> List<Cell> { with_members(List.filled_by(count, i => u64(i) << 50)) }

fn written(label: Str, cells: [Cell], max_held_bytes: Size) -> Run {
  var writer = Writer.new(".", label, 8, max_held_bytes)
  for some_cells in cells.chunks(70) { writer.add_all(some_cells) }
  writer.finish()
}

fn cells_of(piece: Piece) -> List<Cell> {
  var pages = List.filled(piece.page_count * page.size, u8(0)), cells = List<Cell>()
  piece.open(".").read(0, edit pages)
  for bytes in pages.chunks(page.size) {
    _ = page.visit_through(bytes, page.start(bytes), u64.max_value(), cell => cells.push(cell))
  }

  cells
}

test "a run reads back, from memory or from a file" {
  cells = far_apart(each(1, 100, 5000))
  max_held_bytes = each(0, 2048)
  run = written("layer-1", cells, max_held_bytes)
  expect run.count() == cells.size and run.pieces[0].last == cells.last()?.key
  expect cells_of(run.pieces[0]) == cells

  is_held = max_held_bytes > 0 and cells.size <= 100
  expect run.file_names().is_empty() == is_held and io.list_names(".") == run.file_names()
  run.remove_files(".")
  expect io.list_names(".").is_empty()
}

test "a run of many blocks is held until it's too large, or is stored" {
  cells = far_apart(7000)
  max_held_bytes = each(2 * block_size, 1 << 20)
  var run = written("layer-1", cells[..6000], max_held_bytes)
  run.pieces.append(written("layer-2", cells[6000..], max_held_bytes).pieces)
  expect run.pieces.flat_map(piece => cells_of(piece)) == cells and run.count() == cells.size
  expect run.file_names().size == Int(max_held_bytes < 3 * block_size)

  run.store(".", run.held_bytes())
  expect run.held_bytes() > 0
  run.store(".", 0)
  expect run.pieces.flat_map(piece => cells_of(piece)) == cells and run.held_bytes() == 0
  expect run.pieces.map(piece => (piece.count, piece.first, piece.last))
    == [(6000, cells[0].key, cells[5999].key), (1000, cells[6000].key, cells[6999].key)]
  expect io.list_names(".") == ["layer-1.census", "layer-2.census"]
}

test "a piece is taken if it has a key up to the limit, and kept if it has one beyond" {
  var whole = written("layer-1", with_members([2, 4]), 1 << 20)
  whole.pieces.append(written("layer-2", with_members([5, 7]), 1 << 20).pieces)
  last = u64(each(0..9))
  var kept = copy whole
  expect kept.take_through(last).pieces == whole.pieces.filter(piece => piece.first <= last)
  expect kept.pieces == whole.pieces.filter(piece => piece.last > last)
}

test "an empty run has no file" {
  expect written("layer-1", [], 0) == Run {} and io.list_names(".").is_empty()
}

test "a file that's cut short, reordered or swapped for another is noticed" {
  run = written("layer-1", far_apart(100), 0)
  _ = written("layer-2", far_apart(100), 0)
  bytes = io.read("layer-1.census")
  io.save("layer-1.census", match each(0..3) {
    0 => copy bytes[..page.size]
    1 => bytes[page.size..] + bytes[..page.size]
    else => io.read("layer-2.census")
  })

  expect cells_of(run.pieces[0]) fails Damaged { name: "layer-1.census" }
}

test "another census's file of the same name is noticed" {
  cells = far_apart(100)
  _ = written("layer-1", cells[1..], 0)
  other = io.read("layer-1.census")
  io.remove("layer-1.census")
  run = written("layer-1", cells, 0)
  io.save("layer-1.census", other)
  expect cells_of(run.pieces[0]) fails Damaged { name: "layer-1.census" }
}
