import ./sample_runs { difference }

type Offset = Int where 0 <= it < max_window_cells

fn drained(edit window: Window, base: u64) -> List<Cell> {
  var cells = window.room()
  count = window.drain(base, edit cells)
  copy cells[..count]
}

test "it acts as a sorted set" (
  anywhere: u64,
  added: [(Offset, u64)],
  removed: [(Offset, u64)],
  from: Offset,
) {
  var window = Window.new(4095)
  base = window.first_key(anywhere)
  adding = added.map(((offset, members)) => Cell { key: base + u64(offset), members })
  removing = removed.map(((offset, members)) => Cell { key: base + u64(offset), members })
  for cell in adding { window.add(cell) }
  for cell in removing { window.remove(cell) }
  expected = difference(adding, removing)

  start = base + u64(from)
  expect window.first_from(start) == expected.first_where(cell => cell.key >= start)?.key
  expect drained(edit window, base) == expected
  expect drained(edit window, base) == []
}

test "the largest key fits in the last window" {
  largest = u64.max_value()
  var window = Window.new(4095)
  window.add(Cell { key: largest, members: 1 })
  expect window.last_key(largest) == largest
  expect window.first_from(window.first_key(largest)) == largest
  window.remove(Cell { key: largest, members: 1 })
  expect window.first_from(largest) is none
}
