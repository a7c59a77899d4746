import random
import ./sample_runs { joined }

fn expect_sorted(cells: [Cell]) {
  var sorted = copy cells, spare = copy cells, set = WindowSet.new(each(0, 4095))
  count = sort_distinct(edit sorted, edit spare, edit set)
  expect sorted[..count] == joined(cells)
  expect set.first_from(0) is none
}

test "a few cells are sorted, and their duplicates are joined" (cells: [Cell]) {
  expect_sorted(cells.filter(cell => cell.members != 0))
}

// The masks choose which bits vary, so the keys are dense, sparse or in clusters.
test "many cells are sorted, however their keys are spread" (
  seed: u64,
  fixed: u64,
  mask: u64,
  size: u8,
) {
  var rng = random.new(seed)
  varying = each(mask, 0, 0xff, 0x1fff, 0xf000_0000_0000_0c3f, u64.max_value())
  expect_sorted(List.filled_by(Int(size) * 8, _ => {
    Cell { key: fixed ^ (rng.next() & varying), members: u64(1) << rng.below(64) }
  }))
}
