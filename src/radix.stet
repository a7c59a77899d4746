// A radix sort that joins duplicates. It splits cells by their keys' highest digit until a bucket
// fits in a Window, which then takes all the remaining bits as one digit.
import ./layout { Cell }
import ./window { Window }

const max_digit_bits = 11

// Up to this many cells, an insertion sort is quicker.
const few = 24

// Puts one cell for each key at the start of `cells`, in ascending order, and returns how many
// there are. The rest of `cells`, and `spare`, are overwritten. The window has to be empty, and
// ends so.
pub fn sort_distinct(edit cells: [Cell], edit spare: [Cell], edit bitmap: Window) -> Size {
  require spare.size == cells.size

  if cells.size <= few { return insertion_sort(edit cells) }
  width = differing_bits(cells).bit_width()
  window_bits = bitmap.offset_mask.bit_width()
  if width <= window_bits { return window_sort(edit cells, edit bitmap) }

  // More buckets than cells would take longer to visit than they'd save.
  digit_bits = min(min(width - window_bits, max_digit_bits), u64(cells.size).bit_width() - 2)
  var start = 0, count = 0
  for end in distribute(cells, edit spare, width - digit_bits, digit_bits) {
    distinct = sort_distinct(edit spare[start..end], edit cells[start..end], edit bitmap)
    cells[count..count + distinct].copy_from(spare[start..start + distinct])
    count += distinct
    start = end
  }

  count
}

simd fn differing_bits(cells: [Cell]) -> u64 {
  first = cells[0].key
  var differences: u64 = 0
  for cell in cells { differences |= cell.key ^ first }
  differences
}

// Copies the cells to `out`, grouped by one digit, and returns where each group ends.
fn distribute(cells: [Cell], edit out: [Cell], shift: Int, digit_bits: Int) -> List<Int> {
  require 0 <= shift < 64, 1 <= digit_bits <= max_digit_bits

  mask = (u64(1) << digit_bits) - 1
  var places = List.filled(1 << digit_bits, 0)
  for cell in cells { places[Int((cell.key >> shift) & mask)] += 1 }

  var start = 0
  for edit place in places { start += replace(edit place, start) }
  for cell in cells {
    edit place = places[Int((cell.key >> shift) & mask)]
    out[place] = cell
    place += 1
  }

  places
}

fn window_sort(edit cells: [Cell], edit bitmap: Window) -> Size {
  for cell in cells { bitmap.add(cell) }
  bitmap.drain(bitmap.first_key(cells[0].key), edit cells)
}

fn insertion_sort(edit cells: [Cell]) -> Size {
  var count: Size = 0
  for i in 0..cells.size {
    cell = cells[i]
    var at = count
    while at > 0 and cells[at - 1].key > cell.key { at -= 1 }
    if at > 0 and cells[at - 1].key == cell.key {
      cells[at - 1].members |= cell.members
      continue
    }

    for k in reverse at..count { cells[k + 1] = cells[k] }
    cells[at] = cell
    count += 1
  }

  count
}
