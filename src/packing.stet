// Packs a position into a 64-bit word.
//
// Each disk has a field, and the smallest disk has the lowest. The field's low bits say which peg
// the disk is on. Its high bits are the disk's height: the number of smaller disks beneath it. The
// heights fix the order of each stack, and none can exceed the overhang, so under the classic rule
// they take no bits at all.
//
// A move changes only the field of the disk that's moved, and the low fields of a word are a
// position of the small disks by themselves. Most moves are of small disks, so a position's
// neighbors are mostly words that are close to it.
part proofs/packing

import ./distance { Board, has_every_disk, has_no_repeats, is_legal }
import ./puzzle { DiskCount, Position, Puzzle }

type PegBits = Int where 1 <= it <= 64
type OrderBits = Int where 0 <= it <= 64

pub type Packing {
  pub readonly disks: DiskCount,
  pub readonly peg_count: Size,
  pub readonly peg_bits: PegBits,
  pub readonly order_bits: OrderBits,
} where disks * (peg_bits + order_bits) <= 64

// A position would take this many bits.
pub data TooWide { bits: Int }

// Whether it has a field for each disk, with room for every peg and every height.
pub spec fn Packing.suits(self, puzzle: Puzzle) -> Bool {
  @disks == puzzle.disks
    and @peg_bits < 64
    and puzzle.pegs.size <= 1 << @peg_bits
    and puzzle.overhang < 1 << @order_bits
}

pub fn Packing.new(puzzle: Puzzle) -> Packing {
  claim if succeeds { result.suits(puzzle) }

  peg_bits = max(u64(puzzle.pegs.size - 1).bit_width(), 1)
  order_bits = u64(puzzle.overhang).bit_width()
  bits = puzzle.disks * (peg_bits + order_bits)
  if bits > 64 { fail TooWide { bits } }
  Packing { disks: puzzle.disks, peg_count: puzzle.pegs.size, peg_bits, order_bits }
}

// Returns where a disk's field starts.
pub fn Packing.shift(self, disk: Int) -> Int {
  require 1 <= disk <= @disks

  (disk - 1) * (@peg_bits + @order_bits)
}

// Returns the field of a disk that's on `peg`, at its place in the word. `order` is its height.
pub fn Packing.field(self, disk: Int, peg: Int, order: Int) -> u64 {
  claim result == placed_field(self, disk, peg, order)

  (u64(peg) | (u64(order) << @peg_bits)) << @shift(disk)
}

// No two positions share a word.
pub proof fn a_word_has_one_position(
  puzzle: Puzzle,
  packing: Packing,
  one: Position,
  other: Position,
) {
  require packing.suits(puzzle), is_whole(puzzle, one), is_whole(puzzle, other)

  claim if packing.pack(one) returns word and packing.pack(other) returns same and word == same {
    one == other
  }

  it_can_be_packed(puzzle, packing, one)
  prove every word: u64 {
    if has_fields(packing, word, one) and has_fields(packing, word, other) { one == other }
  } by {
    same_fields_same_position(puzzle, packing, word, one, other)
  }
}

// The position has to obey the size rules.
pub fn Packing.pack(self, position: Position) -> u64 {
  // Each disk's field has its peg and its height.
  claim if can_pack(self, position) { has_fields(self, result, position) }

  var word: u64 = 0
  for peg, stack in position {
    invariant if can_pack(self, position) { is_packed_up_to(self, word, position, peg, 0) }

    for at, disk in stack {
      invariant if can_pack(self, position) { is_packed_up_to(self, word, position, peg, at) }

      field = @field(disk, peg, stack[..at].count(below => below < disk))
      prove if can_pack(self, position) {
        is_packed_up_to(self, word | field, position, peg, at + 1)
      } by {
        a_disk_is_packed(self, word, field, position, peg, at)
      }

      word |= field
    }
  }

  word
}

pub fn Packing.unpack(self, word: u64) -> Position {
  var position = List.filled(@peg_count, List<Int>())

  // The smaller disks are in place already, so each disk slides in at its height.
  for disk in 1..=@disks {
    (peg, height) = @read_field(word, disk)
    position[peg].insert(height, disk)
  }

  position
}

// Packs each disk's cover in place of its height. That's the number of larger disks above it. The
// first version searched with these words, and they still decide which farthest position is shown.
pub fn Packing.pack_covers(self, position: Position) -> u64 {
  var word: u64 = 0
  for peg, stack in position {
    for at, disk in stack {
      word |= @field(disk, peg, stack[at..].count(above => above > disk))
    }
  }

  word
}

pub fn Packing.unpack_covers(self, word: u64) -> Position {
  var position = List.filled(@peg_count, List<Int>())

  // The larger disks are in place already, so each disk slides in under as many as cover it.
  for disk in reverse 1..@disks + 1 {
    (peg, cover) = @read_field(word, disk)
    position[peg].insert(position[peg].size - cover, disk)
  }

  position
}

// Returns a disk's peg, and its height or cover.
pub fn Packing.read_field(self, word: u64, disk: Int) -> (Int, Int) {
  field = word >> @shift(disk)
  (Int(field & low_bits(@peg_bits)), Int((field >> @peg_bits) & low_bits(@order_bits)))
}

// Returns a mask of the fields of the smallest `count` disks.
pub fn Packing.fields_of_smallest(self, count: Int) -> u64 {
  low_bits(count * (@peg_bits + @order_bits))
}

fn low_bits(count: Int) -> u64 {
  if count == 64 { u64.max_value() } else { (u64(1) << count) - 1 }
}
