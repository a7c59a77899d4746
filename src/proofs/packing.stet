// Why a word says where each disk is, and why that settles the position.
part of packing

spec fn is_whole(puzzle: Puzzle, position: Position) -> Bool {
  is_legal(puzzle, Board { stacks: position })
    and has_every_disk(puzzle, Board { stacks: position })
}

spec fn height_of(stack: [Int], at: Int) -> Int {
  if 0 <= at < stack.size { stack[..at].count(below => below < stack[at]) } else { 0 }
}

// The number in `count` bits of a word, from bit `first` up.
spec fn bits_at(word: u64, first: Int, count: Int) -> u64 {
  if 0 <= first < 64 and 0 <= count < 64 { (word >> first) & ((u64(1) << count) - 1) } else { 0 }
}

spec fn shifted(value: u64, by: Int) -> u64 {
  if 0 <= by < 64 { value <<% by } else { 0 }
}

spec fn start_of_field(packing: Packing, disk: Int) -> Int {
  (disk - 1) * (packing.peg_bits + packing.order_bits)
}

spec fn placed_field(packing: Packing, disk: Int, peg: Int, order: Int) -> u64 {
  shifted(u64.wrap(peg) | shifted(u64.wrap(order), packing.peg_bits), start_of_field(packing, disk))
}

spec fn has_field(packing: Packing, word: u64, disk: Int, peg: Int, height: Int) -> Bool {
  first = start_of_field(packing, disk)
  bits_at(word, first, packing.peg_bits) == peg
    and bits_at(word, first + packing.peg_bits, packing.order_bits) == height
}

spec fn has_fields(packing: Packing, word: u64, position: Position) -> Bool {
  every peg, stack in position {
    every at, disk in stack { has_field(packing, word, disk, peg, height_of(stack, at)) }
  }
}

spec fn can_pack(packing: Packing, position: Position) -> Bool {
  packing.peg_bits < 64
    and position.size <= 1 << packing.peg_bits
    and has_no_repeats(Board { stacks: position })
    and every stack in position {
      every at, disk in stack {
        1 <= disk <= packing.disks and height_of(stack, at) < 1 << packing.order_bits
      }
    }
}

// Whether the disks before this place have their fields, and the rest have zeros.
spec fn is_packed_up_to(
  packing: Packing,
  word: u64,
  position: Position,
  next_peg: Int,
  next: Int,
) -> Bool {
  every peg, stack in position {
    every at, disk in stack {
      if peg < next_peg or (peg == next_peg and at < next) {
        has_field(packing, word, disk, peg, height_of(stack, at))
      } else {
        has_field(packing, word, disk, 0, 0)
      }
    }
  }
}

proof fn high_bits_are_clear(value: u64, count: Int) {
  require 0 <= count < 64, value < 1 << count

  claim every k in count..64 { not has_bit(value, k) }
}

proof fn same_bits(one: u64, other: u64) {
  require every k in 0..64 { has_bit(one, k) == has_bit(other, k) }

  claim one == other by bits
}

// A part of a word that's given a field has what it had, and that part of the field.
proof fn a_part_is_set(word: u64, value: u64, at: Int, first: Int, count: Int, part: u64) {
  require 0 <= at, 0 <= first, 0 <= count < 64, first + count <= 64
  require every k in 0..64 {
    has_bit(part, k) == (k < count and at <= first + k and has_bit(value, first + k - at))
  }

  claim bits_at(word | shifted(value, at), first, count) == bits_at(word, first, count) | part

  same_bits(bits_at(word | shifted(value, at), first, count), bits_at(word, first, count) | part)
}

proof fn a_field_is_set(
  word: u64,
  peg: u64,
  order: u64,
  peg_bits: Int,
  order_bits: Int,
  at: Int,
  other: Int,
) {
  require 1 <= peg_bits < 64, 0 <= order_bits < 64, peg < 1 << peg_bits, order < 1 << order_bits
  require 0 <= at <= 64 - peg_bits - order_bits, 0 <= other <= 64 - peg_bits - order_bits
  require other == at or other + peg_bits + order_bits <= at or at + peg_bits + order_bits <= other

  spec value = peg | shifted(order, peg_bits)
  claim bits_at(word | shifted(value, at), other, peg_bits)
    == bits_at(word, other, peg_bits) | if other == at { peg } else { 0 }
  claim bits_at(word | shifted(value, at), other + peg_bits, order_bits)
    == bits_at(word, other + peg_bits, order_bits) | if other == at { order } else { 0 }

  high_bits_are_clear(peg, peg_bits)
  high_bits_are_clear(order, order_bits)
  a_part_is_set(word, value, at, other, peg_bits, if other == at { peg } else { 0 })
  a_part_is_set(word, value, at, other + peg_bits, order_bits, if other == at { order } else { 0 })
}

proof fn fields_are_apart(packing: Packing, disk: Int, other: Int) {
  require 1 <= disk <= packing.disks, 1 <= other <= packing.disks

  spec width = packing.peg_bits + packing.order_bits
  claim 0 <= start_of_field(packing, disk) <= 64 - width
  claim disk >= other or start_of_field(packing, disk) + width <= start_of_field(packing, other)
}

proof fn a_disk_is_packed(
  packing: Packing,
  word: u64,
  field: u64,
  position: Position,
  next_peg: Int,
  next: Int,
) {
  require 0 <= next_peg < position.size, 0 <= next < position[next_peg].size
  require can_pack(packing, position), is_packed_up_to(packing, word, position, next_peg, next)
  require field == placed_field(
    packing,
    position[next_peg][next],
    next_peg,
    height_of(position[next_peg], next),
  )

  claim is_packed_up_to(packing, word | field, position, next_peg, next + 1)

  spec added = position[next_peg][next]
  spec height = height_of(position[next_peg], next)
  prove every peg, stack in position {
    every at, disk in stack {
      if peg < next_peg or (peg == next_peg and at <= next) {
        has_field(packing, word | field, disk, peg, height_of(stack, at))
      } else {
        has_field(packing, word | field, disk, 0, 0)
      }
    }
  } by {
    prove (disk == added) == (peg == next_peg and at == next)
    fields_are_apart(packing, disk, added)
    fields_are_apart(packing, added, disk)
    a_field_is_set(
      word,
      u64(next_peg),
      u64(height),
      packing.peg_bits,
      packing.order_bits,
      start_of_field(packing, added),
      start_of_field(packing, disk),
    )
  }
}

spec fn is_distinct(stack: [Int]) -> Bool {
  every j in 0..stack.size {
    every i in 0..j { stack[i] != stack[j] }
  }
}

// The smaller disks beneath one are all different, and all within the overhang of it.
proof fn few_are_smaller(beneath: [Int], disk: Int, overhang: Int) {
  require is_distinct(beneath), overhang >= 0
  decreases overhang

  claim beneath.count(below => disk - overhang <= below < disk) <= overhang

  if overhang > 0 {
    few_are_smaller(beneath, disk, overhang - 1)

    // One more size is in range, and at most one disk has it.
    prove beneath.count(below => disk - overhang <= below < disk)
      == beneath.count(below => disk - (overhang - 1) <= below < disk)
        + beneath.count(below => below == disk - overhang)
  }
}

proof fn it_can_be_packed(puzzle: Puzzle, packing: Packing, position: Position) {
  require packing.suits(puzzle), is_whole(puzzle, position)

  claim can_pack(packing, position)

  prove every stack in position {
    every at, disk in stack { height_of(stack, at) <= puzzle.overhang }
  } by {
    few_are_smaller(stack[..at], disk, puzzle.overhang)
  }
}

// Whether each disk of `one` is in `other`, with the same height.
spec fn has_heights_of(one: [Int], other: [Int]) -> Bool {
  every at, disk in one {
    any there, same in other {
      same == disk and height_of(other, there) == height_of(one, at)
    }
  }
}

// Where two stacks first differ, the larger disk would be higher in the one that has the smaller.
proof fn the_next_is_no_larger(one: [Int], other: [Int], at: Int) {
  require is_distinct(one),
    has_heights_of(one, other),
    0 <= at < one.size,
    at <= other.size,
    one[..at] == other[..at]

  claim at < other.size and one[at] <= other[at]

  prove every there, same in other {
    if same == one[at] and height_of(other, there) == height_of(one, at) {
      at <= there and one[at] <= other[at]
    }
  } by {
    prove at <= there
  }
}

proof fn heights_settle_a_stack(one: [Int], other: [Int], at: Int) {
  require is_distinct(one),
    is_distinct(other),
    has_heights_of(one, other),
    has_heights_of(other, one)
  require 0 <= at <= one.size, at <= other.size, one[..at] == other[..at]
  decreases one.size - at

  claim one == other

  if at < one.size { the_next_is_no_larger(one, other, at) }
  if at < one.size { heights_settle_a_stack(one, other, at + 1) }
}

proof fn same_fields_same_heights(
  puzzle: Puzzle,
  packing: Packing,
  word: u64,
  one: Position,
  other: Position,
  peg: Int,
) {
  require is_whole(puzzle, one), is_whole(puzzle, other), 0 <= peg < one.size
  require has_fields(packing, word, one), has_fields(packing, word, other)

  claim is_distinct(one[peg]) and has_heights_of(one[peg], other[peg])

  prove every at, disk in one[peg] {
    any there, same in other[peg] {
      same == disk and height_of(other[peg], there) == height_of(one[peg], at)
    }
  } by {
    prove any stack in other { stack.has(disk) }
  }
}

proof fn same_fields_same_position(
  puzzle: Puzzle,
  packing: Packing,
  word: u64,
  one: Position,
  other: Position,
) {
  require is_whole(puzzle, one), is_whole(puzzle, other)
  require has_fields(packing, word, one), has_fields(packing, word, other)

  claim one == other

  prove every peg in 0..one.size { one[peg] == other[peg] } by {
    same_fields_same_heights(puzzle, packing, word, one, other, peg)
    same_fields_same_heights(puzzle, packing, word, other, one, peg)
    heights_settle_a_stack(one[peg], other[peg], 0)
  }
}
