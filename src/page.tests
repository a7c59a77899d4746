fn filled(words: [u64]) -> (List<u8>, Size) {
  var page = List.filled(size, u8(0xff))
  count = fill(edit page, words, 7)
  (page, count)
}

test "the words read back, in two visits that meet anywhere" (unsorted: [u64], middle: u64) {
  words = Set.of(unsorted + [middle ^ 1]).keys().sorted()
  (page, count) = filled(words)
  expect is_intact(page, 7) and last_word(page) == words[count - 1]

  var seen = List<u64>()
  rest = visit_through(page, start(page), middle, word => seen.push(word))
  expect seen == words[..count].filter(word => word <= middle)
  if rest is some(place) {
    expect visit_through(page, place, u64.max_value(), word => seen.push(word)) is none
  }

  expect seen == words[..count]
}

test "a small difference takes one byte" {
  (page, count) = filled(List.filled_by(2 * max_words, i => u64(127 * i)))
  expect count == 996 and last_word(page) == 127 * 995
}

test "the largest difference fits at the very end of a page" {
  words = List.filled_by(each(994..998), i => u64(i)) + [u64.max_value()]
  (page, count) = filled(words)
  var seen = List<u64>()
  _ = visit_through(page, start(page), u64.max_value(), word => seen.push(word))
  expect seen == words[..count] and count == min(words.size, 996)
}

test "a page is refused if it's changed, cut short or out of place" (at: u16, flips: u8) {
  var page = filled([1, 5, 1000]).0
  expect not is_intact(page, 8) and not is_intact(page[..size - 1], 7)
  page[Int(at) % size] ^= flips
  expect is_intact(page, 7) == (flips == 0)
}
