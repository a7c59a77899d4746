import random

fn expect_sorted(words: [u64]) {
  var sorted = copy words, spare = copy words, bitmap = Window.new()
  count = sort_distinct(edit sorted, edit spare, edit bitmap)
  expect sorted[..count] == Set.of(words).keys().sorted()
  expect bitmap.first_from(0) is none
}

test "it sorts a few words, and drops the duplicates" (words: [u64]) { expect_sorted(words) }

// The masks choose which bits vary, so the words are dense, sparse or in clusters.
test "it sorts many words" (seed: u64, fixed: u64, mask: u64, size: u8) {
  var rng = random.new(seed)
  varying = each(mask, 0, 0xff, 0x7_ffff, 0xf000_0000_0003_003f, u64.max_value())
  expect_sorted(List.filled_by(Int(size) * 8, _ => fixed ^ (rng.next() & varying)))
}
