import random
import ./sample_runs { joined }

fn cells_of(set: CellSet) -> List<Cell> {
  var cells = List<Cell>()
  set.each_cell(cell => cells.push(cell))
  cells
}

test "a CellSet keeps what a Map would, until it's full" (seed: u64) {
  var rng = random.new(seed)
  cell_size = 1 + rng.below(1 << rng.below(7))
  max_tables = 1 + rng.below(4)
  spare = List.filled(rng.below(6), Box.of([u64.max_value(); max_window_cells]))
  var set = CellSet.new(cell_size, max_tables, spare), plain = Map<u64, u64>()

  // Neighbors are common, and so are the least and the greatest keys.
  for _ in 0..5000 {
    near = rng.next() & if rng.below(2) == 0 { 0xff } else { 0x8300_0000_0000_1f43 }
    key = if rng.below(4) == 0 { ~near } else { near }
    cell = Cell { key, members: rng.next() >> (64 - cell_size) }
    added = set.add(cell) else {
      expect set.tables.size == max_tables and plain.size >= max_tables * max_entries / 2
      break
    }

    edit had = plain.get_or_insert(key, 0)
    expect added == cell.members & ~had
    had |= cell.members
  }

  expect cells_of(set) == joined(plain.map((key, members) => Cell { key, members }))
  expect set.into_bitmaps().size <= max_tables
}

test "cells of one position take a bit each, if they're neighbors" {
  var set = CellSet.new(1, 1, [])
  for key in 0..90_000 { expect set.add(Cell { key: u64(key), members: 1 }) == 1 }
}
