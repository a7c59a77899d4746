// A radix sort that joins duplicates. It splits cells by their keys' highest digit until a bucket
// fits in a WindowSet, which then takes all the remaining bits as one digit.
part proofs/radix

import ./layout { Cell, OffsetMask, has_position, is_ascending, max_window_cells }
import ./window_set { WindowSet, listed }

const max_digit_bits = 11

// Up to this many cells, an insertion sort is quicker.
const few = 24

// Whether `sorted` has just the positions of `cells`, in order, with no key twice and no new key.
pub spec fn is_sorted_from(sorted: [Cell], cells: [Cell]) -> Bool {
  is_ascending(sorted) and has_same_positions(sorted, cells)
}

spec fn has_same_positions(sorted: [Cell], cells: [Cell]) -> Bool {
  (every cell in sorted {
    any source in cells { source.key == cell.key }
  })
    and every key: u64 {
      every bit in 0..64 {
        has_position(sorted, key, bit) == has_position(cells, key, bit)
      }
    }
}

// Puts one cell for each key at the start of `cells`, in ascending order, and returns how many
// there are. The rest of `cells`, and `spare`, are overwritten. The window has to be empty, and
// ends so.
pub fn sort_distinct(edit cells: [Cell], edit spare: [Cell], edit set: WindowSet) -> Size {
  require spare.size == cells.size
  proved require set.is_empty()

  claim result <= cells.size and is_sorted_from(cells[..result], old cells)
  claim set.is_empty() and set.offset_mask == old set.offset_mask

  if cells.size <= few { return insertion_sort(edit cells) }
  width = differing_bits(cells).bit_width()
  window_bits = set.offset_mask.bit_width()
  if width <= window_bits {
    prove every cell in cells {
      set.offset_mask.first_key(cell.key) == set.offset_mask.first_key(cells[0].key)
    } by {
      share_a_window(cell.key, cells[0].key, differing_bits(cells), set.offset_mask)
    }

    return window_sort(edit cells, edit set)
  }

  // More buckets than cells would take longer to visit than they'd save.
  digit_bits = min(min(width - window_bits, max_digit_bits), u64(cells.size).bit_width() - 2)
  var start = 0, count = 0
  shift = width - digit_bits
  spec digit = Digit { shift, mask: (u64(1) << digit_bits) - 1 }
  spec input = cells
  prove orders_keys(input, digit) by {
    digits_order_keys(input, differing_bits(cells), digit_bits, digit)
  }

  ends = distribute(cells, edit spare, shift, digit_bits)
  spec grouped = spare
  for bucket, end in ends {
    invariant 0 <= count <= start <= cells.size and start == count_below(input, digit, bucket)
    invariant spare[start..] == grouped[start..]
    invariant is_sorted_from(cells[..count], below(input, digit, bucket))

    spec done = cells[..count]
    proof buckets_are_adjacent(input, digit, bucket)
    distinct = sort_distinct(edit spare[start..end], edit cells[start..end], edit set)
    spec more = spare[start..start + distinct]
    proof a_bucket_follows(input, digit, bucket, done, more)
    cells[count..count + distinct].copy_from(spare[start..start + distinct])
    count += distinct
    start = end
  }

  prove below(input, digit, ends.size) == input

  count
}

simd fn differing_bits(cells: [Cell]) -> u64 {
  claim every cell in cells { (cell.key ^ cells[0].key) & ~result == 0 }

  first = cells[0].key
  var differences: u64 = 0
  for cell in cells { differences |= cell.key ^ first }
  differences
}

// Copies the cells to `out`, grouped by one digit, and returns where each group ends.
fn distribute(cells: [Cell], edit out: [Cell], shift: Int, digit_bits: Int) -> List<Int> {
  require 0 <= shift < 64, 1 <= digit_bits <= max_digit_bits
  proved require out.size == cells.size

  spec digit = Digit { shift, mask: (u64(1) << digit_bits) - 1 }
  claim result.size == 1 << digit_bits
  claim every bucket, end in result {
    end == count_below(cells, digit, bucket + 1)
      and is_at(out, count_below(cells, digit, bucket), with_digit(cells, digit, bucket))
  }

  mask = (u64(1) << digit_bits) - 1
  var places = List.filled(1 << digit_bits, 0)
  for at, cell in cells {
    invariant every bucket, place in places { place == with_digit(cells[..at], digit, bucket).size }

    places[Int((cell.key >> shift) & mask)] += 1
  }

  var start = 0
  for at in 0..places.size {
    invariant places.size == 1 << digit_bits and start == count_below(cells, digit, at)
    invariant every bucket, place in places {
      place
        == if bucket < at {
          count_below(cells, digit, bucket)
        } else {
          with_digit(cells, digit, bucket).size
        }
    }

    proof buckets_are_adjacent(cells, digit, at)
    start += replace(edit places[at], start)
  }

  for at, cell in cells {
    // The cells so far are in their digits' parts of `out`.
    invariant places.size == 1 << digit_bits and is_distributed(cells, at, digit, places, out)

    proof a_cell_is_distributed(cells, at, digit, places, out)
    edit place = places[Int((cell.key >> shift) & mask)]
    out[place] = cell
    place += 1
  }

  prove every bucket, end in places { end == count_below(cells, digit, bucket + 1) } by {
    buckets_are_adjacent(cells, digit, bucket)
  }

  places
}

fn window_sort(edit cells: [Cell], edit set: WindowSet) -> Size {
  proved require set.is_empty()
  proved require every cell in cells {
    set.offset_mask.first_key(cell.key) == set.offset_mask.first_key(cells[0].key)
  }

  claim result <= cells.size and is_sorted_from(cells[..result], old cells)
  claim set.is_empty() and set.offset_mask == old set.offset_mask

  base = set.offset_mask.first_key(cells[0].key)
  for cell in cells { set.add(cell) }
  proof a_window_sorts(cells, set.all_members(), base, set.offset_mask)
  set.drain(base, edit cells)
}

fn insertion_sort(edit cells: [Cell]) -> Size {
  claim result <= cells.size and is_sorted_from(cells[..result], old cells)

  var count: Size = 0
  for i in 0..cells.size {
    invariant count <= i and cells[i..] == (old cells)[i..]

    cell = cells[i]
    spec sorted = cells[..count]
    var at = count
    while at > 0 and cells[at - 1].key > cell.key { at -= 1 }
    if at > 0 and cells[at - 1].key == cell.key {
      cells[at - 1].members |= cell.members
      proof a_cell_is_joined(sorted, (old cells)[..i], cell, at - 1, cells[..count])
      continue
    }

    for k in reverse at..count { cells[k + 1] = cells[k] }
    cells[at] = cell
    count += 1
    proof a_cell_is_inserted(sorted, (old cells)[..i], cell, at)
  }

  count
}
