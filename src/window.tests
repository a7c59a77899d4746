type Offset = Int where 0 <= it < 1 << bits

fn drained(edit window: Window, base: u64) -> List<u64> {
  var words = List<u64>()
  window.drain(base, word => words.push(word))
  words
}

test "it acts as a sorted set" (anywhere: u64, added: [Offset], removed: [Offset], from: Offset) {
  base = first_word(anywhere)
  var window = Window.new()
  for offset in added { window.add(base + u64(offset)) }
  for offset in removed { window.remove(base + u64(offset)) }
  kept = Set.of(added.filter(offset => not removed.has(offset))).keys()
  expected = kept.map(offset => base + u64(offset)).sorted()

  start = base + u64(from)
  expect window.first_from(start) == expected.filter(word => word >= start).min()
  expect drained(edit window, base) == expected
  expect drained(edit window, base) == []
}

test "the largest word fits in the last window" {
  largest = u64.max_value()
  var window = Window.new()
  window.add(largest)
  expect last_word(largest) == largest
  expect window.first_from(first_word(largest)) == largest
  window.remove(largest)
  expect window.first_from(largest) is none
}
