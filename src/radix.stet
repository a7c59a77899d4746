// A radix sort that drops duplicates. It splits words by their highest digit until a bucket fits in
// a Window, which then takes all the remaining bits as one digit.
import ./window { Window }

const max_digit_bits = 11

// Up to this many words, an insertion sort is quicker.
const few = 24

// Puts the distinct words at the start of `words` in ascending order, and returns how many there
// are. The rest of `words`, and `spare`, are overwritten. The window has to be empty, and ends so.
pub fn sort_distinct(edit words: [u64], edit spare: [u64], edit bitmap: Window) -> Size {
  require spare.size == words.size

  if words.size <= few { return insertion_sort(edit words) }
  width = differing_bits(words).bit_width()
  if width <= window.bits { return window_sort(edit words, edit bitmap) }

  // More buckets than words would take longer to visit than they'd save.
  digit_bits = min(min(width - window.bits, max_digit_bits), u64(words.size).bit_width() - 2)
  var start = 0, count = 0
  for end in distribute(words, edit spare, width - digit_bits, digit_bits) {
    distinct = sort_distinct(edit spare[start..end], edit words[start..end], edit bitmap)
    words[count..count + distinct].copy_from(spare[start..start + distinct])
    count += distinct
    start = end
  }

  count
}

simd fn differing_bits(words: [u64]) -> u64 {
  first = words[0]
  var differences: u64 = 0
  for word in words { differences |= word ^ first }
  differences
}

// Copies the words to `out`, grouped by one digit, and returns where each group ends.
fn distribute(words: [u64], edit out: [u64], shift: Int, digit_bits: Int) -> List<Int> {
  require 0 <= shift < 64, 1 <= digit_bits <= max_digit_bits

  mask = (u64(1) << digit_bits) - 1
  var places = List.filled(1 << digit_bits, 0)
  for word in words { places[Int((word >> shift) & mask)] += 1 }

  var start = 0
  for edit place in places { start += replace(edit place, start) }
  for word in words {
    edit place = places[Int((word >> shift) & mask)]
    out[place] = word
    place += 1
  }

  places
}

fn window_sort(edit words: [u64], edit bitmap: Window) -> Size {
  for word in words { bitmap.add(word) }
  var count: Size = 0
  bitmap.drain(window.first_word(words[0]), word => {
    words[count] = word
    count += 1
  })

  count
}

fn insertion_sort(edit words: [u64]) -> Size {
  var count: Size = 0
  for i in 0..words.size {
    word = words[i]
    var at = count
    while at > 0 and words[at - 1] > word { at -= 1 }
    if at > 0 and words[at - 1] == word { continue }
    for k in reverse at..count { words[k + 1] = words[k] }
    words[at] = word
    count += 1
  }

  count
}
