import random
import system { FakeDisk }
import ./sample_runs { clustered_cells, run_of }

with Fs, Disk, FileInfo, FileControl = FakeDisk.new()

test "a position is new just once, and only if no older run has it" (seed: u64) {
  var rng = random.new(seed)
  layers = List.filled_by(rng.below(4), _ => clustered_cells(rng.next(), 1000))
  runs = List.filled_by(layers.size, i => run_of("layer-{i}", layers[i], 1 + rng.below(400)))
  var older = List<read Run>(), plain = Map<u64, u64>()
  for run in runs { older.push(run) }
  for cell in layers.flatten() { plain.get_or_insert(cell.key, 0) |= cell.members }

  var seen = Seen.new(".", older, CellSet.new(64, 8, []), 1000)
  var cells = clustered_cells(rng.next(), 300) + clustered_cells(rng.next(), 300)
  rng.shuffle(edit cells)
  for cell in cells {
    edit had = plain.get_or_insert(cell.key, 0)
    expect seen.add(cell, rng.below(1 << rng.below(8))) == cell.members & ~had
    had |= cell.members
  }
}

test "a position isn't looked up if the older cells or their spans don't fit" {
  cells = List.filled_by(5000, i => Cell { key: u64(2 * i), members: 1 })
  run = run_of("layer", cells, cells.size)
  var older = List<read Run>()
  older.push(run)
  (max_tables, max_spans, reach) = each((1, 1000, 100), (8, 10, 0))
  var seen = Seen.new(".", older, CellSet.new(64, max_tables, []), max_spans)
  var answers = List.filled_by(100, i => seen.add(Cell { key: u64(100 * i), members: 3 }, reach))
  answers.dedup()
  expect answers == [2, none]
}
