// Applies the links and the size rules to one packed position, without unpacking it.
//
// A set of disks is a word that has the lowest bit of each one's field set. Most functions look
// only at the disks in `among`, which are the smallest few, or all of them.
import ./distance { carries }
import ./packing { Packing }
import ./puzzle { Link, Puzzle }

pub type Disks = u64
type Shift = Int where 0 <= it < 64

// It's indexed by a set's trailing zeros: where its smallest disk's field starts, or 64 if it's
// empty.
type ByDisk = [Disks; 65]

// A link, with the disks that it carries. It's no larger than a Link, since there can be millions.
pub data Lane { from: u32, to: u32, carried: Disks }

pub fn Lane.link(self) -> Link { Link { from: @from, to: @to } }

pub type Rules {
  pub readonly packing: Packing,
  pub readonly links: List<Lane>,  // in the order of the pegs that they start from
  pub readonly overhang: Size,
  pub readonly all: Disks,
  pub readonly has_gaps: Bool,  // whether some two disks may not touch
  held: List<Disks>,            // for each peg
  overhang_bits: Shift,         // the width of as many fields as the overhang
  may_touch: ByDisk,
}

// The disk that's moved, and the position that results.
pub data Move { disk: Disks, word: u64 }

pub fn Rules.new(puzzle: Puzzle) -> Rules {
  // A lane has just the disks that its link carries.
  claim if succeeds {
    every lane in result.links {
      every disk in 1..puzzle.disks + 1 {
        has_bit(lane.carried, result.packing.shift(disk)) == carries(puzzle, lane.link(), disk)
      }
    }
  }

  packing = Packing.new(puzzle)
  all = disks_where(packing, _ => true)
  var may_touch = [all; 65]
  for lower in 1..=puzzle.disks {
    may_touch[packing.shift(lower)] =
      disks_where(packing, upper => upper == lower or puzzle.may_touch(upper, lower))
  }

  Rules {
    packing,
    links: puzzle.links.keys().sorted_by(link => link.from).map(link => Lane {
      from: u32(link.from),
      to: u32(link.to),
      carried: if puzzle.restricted.has(link) {
        disks_where(packing, disk => not puzzle.bars(link, disk))
      } else {
        all
      },
    }),
    overhang: puzzle.overhang,
    all,
    has_gaps: may_touch != [all; 65],
    held: puzzle.pegs.map(peg => disks_where(packing, disk => peg.holds.has(disk))),
    overhang_bits: packing.shift(1 + puzzle.overhang),
    may_touch,
  }
}

fn disks_where(packing: Packing, is_member: fn(Int) -> Bool) -> Disks {
  claim every disk in 1..packing.disks + 1 {
    has_bit(result, packing.shift(disk)) == is_member(disk)
  }

  var disks: Disks = 0
  for disk in 1..packing.disks + 1 {
    invariant every other in 1..packing.disks + 1 {
      has_bit(disks, packing.shift(other)) == (other < disk and is_member(other))
    }

    if is_member(disk) { disks |= u64(1) << packing.shift(disk) }
  }

  disks
}

pub fn Rules.smallest_disks(self, count: Int) -> Disks { @all & @packing.fields_of_smallest(count) }

// Returns those of the smallest `count` disks that none of the other disks may ever be above.
pub fn Rules.uncoverable(self, count: Int) -> Disks {
  @smallest_disks(if count == @packing.disks { count } else { max(count - @overhang, 0) })
}

// Whether a disk may go on every larger one, and on no smaller one.
pub fn Rules.is_classic(self) -> Bool { @overhang == 0 and not @has_gaps }

pub fn Rules.held_by(self, peg: Int) -> Disks { @held[peg] }

// Returns the disks that are on a peg.
pub inline fn Rules.stack(self, word: u64, peg: Int, among: Disks) -> Disks {
  zero_fields(word ^ (among * u64(peg)), among, @packing.peg_bits)
}

pub inline fn Rules.peg_of(self, word: u64, disk: Disks) -> Size {
  Size((word & ((disk <<% @packing.peg_bits) -% disk)) >> disk.trailing_zeros())
}

// Visits each disk from the largest down, with the ones that were visited before it.
pub inline fn Rules.each_downward(self, disks: Disks, visit: fn(Disks, Disks)) {
  var larger: Disks = 0
  while larger != disks {
    disk = largest(disks - larger)
    visit(disk, larger)
    larger |= disk
  }
}

// Visits each peg that has any of these disks.
pub inline fn Rules.each_peg_with(self, word: u64, disks: Disks, visit: fn(Size)) {
  var rest = disks
  while rest != 0 {
    peg = @peg_of(word, smallest(rest))
    visit(peg)
    rest -= @stack(word, peg, rest)
  }
}

// Returns the bits of `word` that have these disks' heights.
pub inline fn Rules.heights(self, word: u64, disks: Disks) -> u64 {
  word & (((disks <<% @packing.order_bits) -% disks) <<% @packing.peg_bits)
}

// Moves a peg's top disk along a link, if the link carries it, the other peg holds it and the
// overhang allows it. It doesn't look at the gaps.
pub fn Rules.follow(self, word: u64, link: Lane, among: Disks) -> Move? {
  claim if result is some(move) { move.disk & link.carried != 0 }

  source = @stack(word, link.from, among)
  if source == 0 { return none }
  disk = @top(word, source)
  target = @stack(word, link.to, among)
  if disk & link.carried & @held[link.to] & @may_be_above(target) == 0 { return none }

  height = u64((target & (disk - 1)).count_ones())
  lifted = word - disk * u64(link.from) - @heights(word, disk)
  Move { disk, word: lifted + disk * (u64(link.to) + (height << @packing.peg_bits)) }
}

// The top disk is the largest one that has all the smaller ones beneath it.
inline fn Rules.top(self, word: u64, stack: Disks) -> Disks {
  var top = smallest(stack), rest = stack - top, smaller = 1
  while rest != 0 and smaller <= @overhang {
    disk = smallest(rest)
    if @heights(word, disk) == (disk * u64(smaller)) << @packing.peg_bits { top = disk }
    rest -= disk
    smaller += 1
  }

  top
}

// This has every disk if the stack is empty, or if the overhang reaches past the largest.
pub inline fn Rules.may_be_above(self, stack: Disks) -> Disks {
  ((smallest(stack) <<% @overhang_bits) <<% 1) -% 1
}

// Whether a stack's heights are possible, and it obeys the overhang and the gaps. Larger disks may
// yet slide in between its lowest disks, so the gaps only count above one that's in `uncoverable`.
pub fn Rules.may_stand(self, word: u64, stack: Disks, uncoverable: Disks) -> Bool {
  var heights = word, below: Disks = 0, allowed = @all
  while below != stack {
    disk = @take_bottom(edit heights, stack - below)
    if disk & allowed == 0 { return false }
    below |= disk
    allowed = @may_be_above(below)
    if below & uncoverable != 0 { allowed &= @may_touch[disk.trailing_zeros()] }
  }

  true
}

// Whether a peg of a whole position obeys the overhang and the gaps.
pub fn Rules.is_legal(self, word: u64, peg: Int) -> Bool {
  @may_stand(word, @stack(word, peg, @all), @all)
}

// Returns all that matters about a stack to any larger disks on its peg: which disks it has, and
// in what order, from the bottom up to the first that's in `uncoverable`.
pub fn Rules.footing(self, word: u64, stack: Disks, uncoverable: Disks) -> u64 {
  var heights = word, below: Disks = 0
  while below != stack and below & uncoverable == 0 {
    disk = @take_bottom(edit heights, stack - below)
    if disk == 0 { panic("the stack may stand") }
    below |= disk
  }

  below | @heights(word, below)
}

// Returns the bottom disk, which is the largest with a height of 0, and lowers the larger ones.
// Returns no disk if the heights are impossible.
inline fn Rules.take_bottom(self, edit word: u64, stack: Disks) -> Disks {
  if @overhang == 0 { return largest(stack) }
  grounded = zero_fields(word >> @packing.peg_bits, stack, @packing.order_bits)
  if grounded == 0 { return 0 }
  disk = largest(grounded)
  word -= (stack & ~(disk | (disk - 1))) << @packing.peg_bits
  disk
}

inline fn smallest(disks: Disks) -> Disks { disks & (0 -% disks) }
inline fn largest(disks: Disks) -> Disks { u64(1) << (disks.bit_width() - 1) }

// Returns those of the disks whose fields in `word` begin with `width` zero bits.
inline fn zero_fields(word: u64, disks: Disks, width: Int) -> Disks {
  require 1 <= width <= 64

  highest = disks <<% (width - 1)
  lower = highest - disks

  // The sum carries into a field's highest bit unless its lower bits are all zero.
  (~(((word & lower) +% lower) | word) & highest) >> (width - 1)
}
