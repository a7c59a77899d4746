import ./sample_runs { difference }

type Offset = Int where 0 <= it < max_window_cells

fn drained(edit set: WindowSet, base: u64) -> List<Cell> {
  var cells = set.room_to_drain()
  count = set.drain(base, edit cells)
  copy cells[..count]
}

test "a WindowSet acts as a sorted set" (
  anywhere: u64,
  added: [(Offset, u64)],
  removed: [(Offset, u64)],
  from: Offset,
) {
  var set = WindowSet.new(4095)
  base = set.offset_mask.first_key(anywhere)
  adding = added.map(((offset, members)) => Cell { key: base + u64(offset), members })
  removing = removed.map(((offset, members)) => Cell { key: base + u64(offset), members })
  for cell in adding { set.add(cell) }
  for cell in removing { set.remove(cell) }
  expected = difference(adding, removing)

  start = base + u64(from)
  expect set.first_from(start) == expected.first_where(cell => cell.key >= start)?.key
  expect drained(edit set, base) == expected
  expect drained(edit set, base) == []
}

test "the largest key fits in the last window" {
  largest = u64.max_value()
  var set = WindowSet.new(4095)
  set.add(Cell { key: largest, members: 1 })
  expect set.offset_mask.last_key(largest) == largest
  expect set.first_from(set.offset_mask.first_key(largest)) == largest
  set.remove(Cell { key: largest, members: 1 })
  expect set.first_from(largest) is none
}
