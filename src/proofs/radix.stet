// Why the sort loses no position, invents none and leaves them in order.
part of radix

// The bits of a key that choose its bucket.
spec data Digit { shift: Int, mask: u64 }

spec fn digit_of_key(key: u64, digit: Digit) -> Int {
  if 0 <= digit.shift < 64 { Int((key >> digit.shift) & digit.mask) } else { 0 }
}

spec fn with_digit(cells: [Cell], digit: Digit, bucket: Int) -> [Cell] {
  cells.filter(cell => digit_of_key(cell.key, digit) == bucket)
}

spec fn below(cells: [Cell], digit: Digit, bucket: Int) -> [Cell] {
  cells.filter(cell => digit_of_key(cell.key, digit) < bucket)
}

spec fn count_below(cells: [Cell], digit: Digit, bucket: Int) -> Int {
  below(cells, digit, bucket).size
}

spec fn is_at(out: [Cell], start: Int, part: [Cell]) -> Bool {
  0 <= start and start + part.size <= out.size and out[start..start + part.size] == part
}

spec fn orders_keys(cells: [Cell], digit: Digit) -> Bool {
  every one in cells {
    every other in cells {
      if digit_of_key(one.key, digit) < digit_of_key(other.key, digit) { one.key < other.key }
    }
  }
}

// Whether the first `count` cells are in their buckets, and `places` has where each bucket goes on.
spec fn is_distributed(
  cells: [Cell],
  count: Int,
  digit: Digit,
  places: [Int],
  out: [Cell],
) -> Bool {
  0 <= count <= cells.size and every bucket, place in places {
    start = count_below(cells, digit, bucket)
    part = with_digit(cells[..count], digit, bucket)
    place == start + part.size and is_at(out, start, part)
  }
}

proof fn buckets_are_adjacent(cells: [Cell], digit: Digit, bucket: Int) {
  claim count_below(cells, digit, bucket + 1)
    == count_below(cells, digit, bucket) + with_digit(cells, digit, bucket).size
  claim count_below(cells, digit, bucket + 1) <= cells.size
}

proof fn buckets_are_apart(cells: [Cell], digit: Digit, lower: Int, higher: Int) {
  require lower < higher

  claim count_below(cells, digit, lower) + with_digit(cells, digit, lower).size
    <= count_below(cells, digit, higher)
}

proof fn a_cell_is_distributed(cells: [Cell], at: Int, digit: Digit, places: [Int], out: [Cell]) {
  require is_distributed(cells, at, digit, places, out),
    at < cells.size == out.size,
    digit.mask < places.size

  spec own = digit_of_key(cells[at].key, digit)
  claim own < places.size and 0 <= places[own] < out.size
  claim is_distributed(
    cells,
    at + 1,
    digit,
    places.with_item_at(own, places[own] + 1),
    out.with_item_at(places[own], cells[at]),
  )

  a_bucket_fills(cells, at, digit, own)
  buckets_are_adjacent(cells, digit, own)
  spec written = out.with_item_at(places[own], cells[at])
  prove every bucket in 0..places.size {
    part = with_digit(cells[..at + 1], digit, bucket)
    places[bucket] + Int(bucket == own) == count_below(cells, digit, bucket) + part.size
      and is_at(written, count_below(cells, digit, bucket), part)
  } by {
    a_bucket_fills(cells, at, digit, bucket)
    if bucket != own {
      buckets_are_apart(cells, digit, min(bucket, own), max(bucket, own))
    }
  }
}

proof fn a_bucket_fills(cells: [Cell], at: Int, digit: Digit, bucket: Int) {
  require 0 <= at < cells.size

  claim with_digit(cells[..at + 1], digit, bucket)
    == with_digit(cells[..at], digit, bucket)
      + if digit_of_key(cells[at].key, digit) == bucket { [cells[at]] } else { [] }
  claim with_digit(cells[..at + 1], digit, bucket).size <= with_digit(cells, digit, bucket).size
}

proof fn share_a_window(key: u64, first: u64, differences: u64, offset_mask: OffsetMask) {
  require (key ^ first) & ~differences == 0, differences.bit_width() <= offset_mask.bit_width()

  claim key & ~offset_mask == first & ~offset_mask
}

// The keys agree above the digit, so it's the first thing that tells them apart.
proof fn digits_order_keys(cells: [Cell], differences: u64, digit_bits: Int, digit: Digit) {
  require 1 <= digit_bits <= max_digit_bits, digit.mask == (u64(1) << digit_bits) - 1
  require 0 <= digit.shift == differences.bit_width() - digit_bits
  require every cell in cells { (cell.key ^ cells[0].key) & ~differences == 0 }

  claim orders_keys(cells, digit)

  prove every one in cells {
    every other in cells {
      if digit_of_key(one.key, digit) < digit_of_key(other.key, digit) { one.key < other.key }
    }
  } by {
    two_keys_are_ordered(one.key, other.key, cells[0].key, differences, digit.shift, digit_bits)
  }
}

proof fn two_keys_are_ordered(
  one: u64,
  other: u64,
  first: u64,
  differences: u64,
  shift: Int,
  digit_bits: Int,
) {
  require 1 <= digit_bits <= max_digit_bits, 0 <= shift == differences.bit_width() - digit_bits
  require (one ^ first) & ~differences == 0, (other ^ first) & ~differences == 0

  spec mask = (u64(1) << digit_bits) - 1
  claim if (one >> shift) & mask < (other >> shift) & mask { one < other } by bits
}

proof fn a_bucket_follows(input: [Cell], digit: Digit, bucket: Int, done: [Cell], more: [Cell]) {
  require orders_keys(input, digit), is_sorted_from(done, below(input, digit, bucket))
  require is_sorted_from(more, with_digit(input, digit, bucket))

  claim is_sorted_from(done + more, below(input, digit, bucket + 1))

  prove every one in done {
    every other in more { one.key < other.key }
  }

  prove is_ascending(done + more)
  prove every key: u64 {
    every bit in 0..64 {
      has_position(done + more, key, bit) == has_position(below(input, digit, bucket + 1), key, bit)
    }
  } by {
    positions_add_up(done, more, key, bit)
    prove has_position(below(input, digit, bucket + 1), key, bit)
      == (has_position(below(input, digit, bucket), key, bit)
        or has_position(with_digit(input, digit, bucket), key, bit))
  }
}

proof fn positions_add_up(first: [Cell], second: [Cell], key: u64, bit: Int) {
  claim has_position(first + second, key, bit)
    == (has_position(first, key, bit) or has_position(second, key, bit))
}

proof fn a_cell_is_inserted(sorted: [Cell], cells: [Cell], cell: Cell, at: Int) {
  require is_sorted_from(sorted, cells), 0 <= at <= sorted.size
  require at == 0 or sorted[at - 1].key < cell.key,
    every k in at..sorted.size { sorted[k].key > cell.key }

  spec longer = sorted[..at] + [cell] + sorted[at..]
  claim is_sorted_from(longer, cells + [cell])
}

proof fn a_cell_is_joined(sorted: [Cell], cells: [Cell], cell: Cell, at: Int, joined: [Cell]) {
  require is_sorted_from(sorted, cells), 0 <= at < sorted.size, sorted[at].key == cell.key
  require joined
    == sorted.with_item_at(at, Cell { key: cell.key, members: sorted[at].members | cell.members })

  claim is_sorted_from(joined, cells + [cell])

  prove every key: u64 {
    every bit in 0..64 {
      has_position(joined, key, bit) == has_position(cells + [cell], key, bit)
    }
  } by {
    prove has_bit(joined[at].members, bit)
      == (has_bit(sorted[at].members, bit) or has_bit(cell.members, bit))
  }
}

// All that the cells have at one offset of a window.
spec fn members_at(cells: [Cell], offset_mask: u64, offset: Int) -> u64 {
  last = cells.last() else return 0
  members_at(cells[..cells.size - 1], offset_mask, offset)
    | if last.key & offset_mask == offset { last.members } else { 0 }
}

proof fn members_come_from_cells(cells: [Cell], offset_mask: u64, offset: Int, bit: Int) {
  claim has_bit(members_at(cells, offset_mask, offset), bit) == any cell in cells {
    cell.key & offset_mask == offset and has_bit(cell.members, bit)
  }

  claim members_at(cells, offset_mask, offset) == 0
    or any cell in cells { cell.key & offset_mask == offset }

  if cells.last() is some(last) {
    spec earlier = members_at(cells[..cells.size - 1], offset_mask, offset)
    members_come_from_cells(cells[..cells.size - 1], offset_mask, offset, bit)
    prove has_bit(earlier | last.members, bit)
      == (has_bit(earlier, bit) or has_bit(last.members, bit))
  }
}

proof fn what_is_listed(members: [u64], base: u64, offset_mask: OffsetMask, end: Int) {
  require base & offset_mask == 0, 0 <= end <= members.size == max_window_cells
  require every offset, some_members in members { some_members == 0 or offset <= offset_mask }

  spec cells = listed(members, base, end)
  claim is_ascending(cells)
  claim every cell in cells {
    base <= cell.key < base + end and cell.members == members[cell.key - base] and cell.members != 0
  }

  claim every offset in 0..end {
    members[offset] == 0 or any cell in cells {
      cell.key == base + offset and cell.members == members[offset]
    }
  }

  if end > 0 {
    what_is_listed(members, base, offset_mask, end - 1)
    if members[end - 1] != 0 { prove base | u64(end - 1) == base + end - 1 }
  }
}

proof fn a_window_sorts(cells: [Cell], members: [u64], base: u64, offset_mask: OffsetMask) {
  require base & offset_mask == 0, every cell in cells { cell.key & ~offset_mask == base }
  require members.size == max_window_cells
  require every offset, some_members in members {
    some_members == members_at(cells, offset_mask, offset)
  }

  spec sorted = listed(members, base, max_window_cells)
  claim is_sorted_from(sorted, cells)

  prove every cell in cells {
    cell.key == base + (cell.key & offset_mask) and cell.key & offset_mask <= offset_mask
  }

  prove every offset, some_members in members {
    some_members == 0 or (offset <= offset_mask and any cell in cells { cell.key == base + offset })
  } by {
    members_come_from_cells(cells, offset_mask, offset, 0)
  }

  what_is_listed(members, base, offset_mask, max_window_cells)
  prove every key: u64 {
    every bit in 0..64 {
      has_position(sorted, key, bit) == has_position(cells, key, bit)
    }
  } by {
    if base <= key < base + max_window_cells {
      members_come_from_cells(cells, offset_mask, key - base, bit)
    }
  }
}
