// Packs a position into a 64-bit word.
//
// Each disk has a field, and the smallest disk has the lowest. The field's low bits say which peg
// the disk is on. Its high bits are the disk's cover: the number of larger disks above it. The
// covers fix the order of each stack, and none can exceed the overhang, so under the classic rule
// they take no bits at all.
//
// Most moves are of small disks, so a position's neighbors are mostly words that are close to it.
import ./puzzle { DiskCount, Position, Puzzle }

type PegBits = Int where 1 <= it <= 64
type CoverBits = Int where 0 <= it <= 64

pub type Packing {
  pub readonly disks: DiskCount,
  pub readonly peg_count: Size,
  pub readonly peg_bits: PegBits,
  pub readonly cover_bits: CoverBits,
} where disks * (peg_bits + cover_bits) <= 64

// A position would take this many bits.
pub data TooWide { bits: Int }

pub fn Packing.new(puzzle: Puzzle) -> Packing {
  peg_bits = max(u64(puzzle.pegs.size - 1).bit_width(), 1)
  cover_bits = u64(puzzle.overhang).bit_width()
  bits = puzzle.disks * (peg_bits + cover_bits)
  if bits > 64 { fail TooWide { bits } }
  Packing { disks: puzzle.disks, peg_count: puzzle.pegs.size, peg_bits, cover_bits }
}

// Returns where a disk's field starts.
pub fn Packing.shift(self, disk: Int) -> Int {
  require 1 <= disk <= @disks

  (disk - 1) * (@peg_bits + @cover_bits)
}

// The position has to obey the size rules.
pub fn Packing.pack(self, position: Position) -> u64 {
  var word: u64 = 0
  for peg, stack in position {
    for height, disk in stack {
      cover = stack[height..].count(above => above > disk)
      word |= (u64(peg) | (u64(cover) << @peg_bits)) << @shift(disk)
    }
  }

  word
}

pub fn Packing.unpack(self, word: u64) -> Position {
  var position = List.filled(@peg_count, List<Int>())

  // The larger disks are in place already, so each disk slides in under as many as cover it.
  for disk in reverse 1..@disks + 1 {
    field = word >> @shift(disk)
    edit stack = position[Int(field & low_bits(@peg_bits))]
    cover = Int((field >> @peg_bits) & low_bits(@cover_bits))
    stack.insert(stack.size - cover, disk)
  }

  position
}

fn low_bits(count: Int) -> u64 { (u64(1) << count) - 1 }
