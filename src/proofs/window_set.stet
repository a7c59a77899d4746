// What the loops that scan a window's bits rely on.
part of window_set

// Whether the cells before offset `end` have been moved to `out`, and the rest are as they were.
spec fn is_drained(before: [u64], now: [u64], base: u64, end: Int, out: [Cell]) -> Bool {
  before.size == now.size and out == listed(before, base, end) and every offset, members in now {
    members == if offset < end { 0 } else { before[offset] }
  }
}

proof fn nothing_between(members: [u64], base: u64, from: Int, to: Int) {
  require 0 <= from <= to <= members.size <= max_window_cells,
    every offset in from..to { members[offset] == 0 }

  claim listed(members, base, to) == listed(members, base, from)
}

proof fn lowest_bit(bits: u64) {
  require bits != 0

  claim bits.trailing_zeros() < 64 and has_bit(bits, bits.trailing_zeros())
  claim every k in 0..64 { k >= bits.trailing_zeros() or not has_bit(bits, k) }
  claim every k in 0..64 {
    has_bit(bits & (bits - 1), k) == (k > bits.trailing_zeros() and has_bit(bits, k))
  }
}

pub proof fn keys_follow_offsets(base: u64, offset_mask: OffsetMask, lower: u64, higher: u64) {
  require base & offset_mask == 0, lower <= higher, higher & ~offset_mask == 0

  claim base | lower == base + lower and base | higher == base + higher
}
