import ./sample_runs { with_members }

// It adds the cells in two steps.
fn filled(cells: [Cell], width: Width) -> (List<u8>, Size) {
  var page = List.filled(size, u8(0))
  var used = begin(edit page, width, cells[0])
  var count = 1 + extend(edit page, edit used, cells[1..1 + cells.size / 3])
  count += extend(edit page, edit used, cells[count..])
  seal(edit page, 7)
  (page, count)
}

fn narrow(keys: [u64], width: Width) -> List<Cell> {
  with_members(keys).map(cell => Cell { ..cell, members: cell.members >> (64 - 8 * width) })
}

test "the cells read back, in two visits that meet anywhere" (
  unsorted: [u64],
  middle: u64,
  width: Width,
) {
  cells = narrow(Set.of(unsorted + [middle ^ 1]).keys().sorted(), width)
  (page, count) = filled(cells, width)
  expect is_intact(page, 7) and last_key(page) == cells[count - 1].key

  var seen = List<Cell>()
  rest = visit_through(page, start(page), middle, cell => seen.push(cell))
  expect seen == cells[..count].filter(cell => cell.key <= middle)
  if rest is some(place) {
    expect visit_through(page, place, u64.max_value(), cell => seen.push(cell)) is none
  }

  expect seen == cells[..count]
}

test "a small difference takes one byte" {
  (page, count) = filled(narrow(List.filled_by(size, i => u64(127 * i)), 1), 1)
  expect count == 494 and last_key(page) == 127 * 493
}

test "the largest difference fits at the very end of a page" {
  cells = with_members(List.filled_by(each(108..112), i => u64(i)) + [u64.max_value()])
  (page, count) = filled(cells, 8)
  var seen = List<Cell>()
  _ = visit_through(page, start(page), u64.max_value(), cell => seen.push(cell))
  expect seen == cells[..count] and count == min(cells.size, 110)
}

test "a page is refused if it's changed, cut short or out of place" (at: u16, flips: u8) {
  var page = filled(with_members([1, 5, 1000]), 8).0
  expect not is_intact(page, 8) and not is_intact(page[..size - 1], 7)
  page[Int(at) % size] ^= flips
  expect is_intact(page, 7) == (flips == 0)
}
