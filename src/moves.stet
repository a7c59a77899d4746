// Finds the moves of packed positions, without unpacking them.
//
// A set of disks is a word that has the lowest bit of each one's field set. Positions are handled a
// group at a time, in one branch-free loop for each peg and one for each link.
import ./packing { Packing }
import ./puzzle { Link, Puzzle }

// A u64 has a bit for each position of a group.
const max_group_size = 64

type Disks = u64
type Shift = Int where 0 <= it < 64

// It's indexed by a set's trailing zeros: where its smallest disk's field starts, or 64 if it's
// empty.
type ByDisk = [Disks; 65]

pub type Moves {
  packing: Packing,
  links: List<Link>,
  all: Disks,
  held: List<Disks>,     // for each peg
  overhang_bits: Shift,  // the width of as many fields as the overhang
  may_touch: ByDisk?,    // none if any two disks may touch
}

// What one peg is like in each position of a group.
type PegView {
  disks: [Disks; max_group_size],
  top: [Disks; max_group_size],
  accepted: [Disks; max_group_size],  // the disks that may go on it next
  lifted: [u64; max_group_size],      // the position once its top disk is off, with that field 0
}

// Room for `Moves.each_move` to work in.
pub type Scratch { pegs: List<PegView> }

pub fn Moves.new(puzzle: Puzzle, packing: Packing) -> Moves {
  all = disks_where(packing, _ => true)
  var may_touch = [all; 65]
  for lower in 1..=puzzle.disks {
    may_touch[packing.shift(lower)] =
      disks_where(packing, upper => upper == lower or puzzle.may_touch(upper, lower))
  }

  Moves {
    packing,
    links: puzzle.links.keys(),
    all,
    held: puzzle.pegs.map(peg => disks_where(packing, disk => peg.holds.has(disk))),
    overhang_bits: packing.shift(1 + puzzle.overhang),
    may_touch: if may_touch == [all; 65] { none } else { may_touch },
  }
}

fn disks_where(packing: Packing, is_member: fn(Int) -> Bool) -> Disks {
  var disks: Disks = 0
  for disk in 1..=packing.disks {
    if is_member(disk) { disks |= u64(1) << packing.shift(disk) }
  }

  disks
}

pub fn Moves.scratch(self) -> Scratch {
  zeros = [u64(0); max_group_size]
  view = PegView { disks: zeros, top: zeros, accepted: zeros, lifted: zeros }
  Scratch { pegs: List.filled(@held.size, view) }
}

// No position has more moves than this.
pub fn Moves.link_count(self) -> Size { @links.size }

// Visits where each legal move of each position leads, in no set order.
pub inline fn Moves.each_move<E>(
  self,
  positions: [u64],
  edit scratch: Scratch,
  visit: fn(u64) fails E,
) {
  var results = [u64(0); max_group_size]
  for group in positions.chunks(max_group_size) {
    for peg, edit view in scratch.pegs { @look_at(peg, group, edit view) }
    for link in @links {
      var legal = @follow(link, scratch.pegs, group.size, edit results)
      while legal != 0 {
        visit(results[legal.trailing_zeros()])
        legal &= legal - 1
      }
    }
  }
}

simd fn Moves.look_at(self, peg: Int, group: [u64], edit view: PegView) {
  require group.size <= max_group_size

  all = @all
  peg_bits = @packing.peg_bits
  field_bits = peg_bits + @packing.order_bits
  everywhere = all * u64(peg)
  held = @held[peg]
  reach = @overhang_bits
  for i, word in group {
    differences = word ^ everywhere
    disks = zero_fields(differences, all, peg_bits)

    // The top disk covers all the smaller ones, so it's the smallest that nothing covers.
    top = smallest(zero_fields(differences, all, field_bits))
    view.disks[i] = disks
    view.top[i] = top
    view.lifted[i] = word -% top *% u64(peg) -% cover_by(top, disks, peg_bits)

    // This has every disk if the peg is empty, or if the overhang reaches past the largest.
    small_enough = ((smallest(disks) <<% reach) <<% 1) -% 1
    view.accepted[i] = held & small_enough
  }

  // A table can't be read by vectors, so this has a loop of its own, which most puzzles skip.
  if @may_touch is some(by_top) {
    for i in 0..group.size { view.accepted[i] &= by_top[view.top[i].trailing_zeros()] }
  }
}

// Tries one link in each of a group's positions, and returns a bit for each one in which it's
// legal. An illegal move's result is worked out too, which is why the arithmetic may wrap.
simd fn Moves.follow(
  self,
  link: Link,
  pegs: [PegView],
  size: Size,
  edit results: [u64; max_group_size],
) -> u64 {
  require size <= max_group_size

  source = pegs[link.from]
  target = pegs[link.to]
  peg_bits = @packing.peg_bits
  var legal: u64 = 0
  for i in 0..size {
    disk = source.top[i]
    results[i] =
      source.lifted[i] +% disk *% u64(link.to) +% cover_by(disk, target.disks[i], peg_bits)
    legal |= u64(disk & target.accepted[i] != 0) << i
  }

  legal
}

inline fn smallest(disks: Disks) -> Disks { disks & (0 -% disks) }

// Returns the disks whose fields in `word` begin with `width` zero bits.
inline fn zero_fields(word: u64, all: Disks, width: Int) -> Disks {
  require 1 <= width <= 64

  highest = all <<% (width - 1)
  lower = highest - all

  // The sum carries into a field's highest bit unless its lower bits are all zero.
  (~(((word & lower) +% lower) | word) & highest) >> (width - 1)
}

// Returns what `disk` adds to the covers of `stack`, which is 1 for each smaller disk.
inline fn cover_by(disk: Disks, stack: Disks, peg_bits: Int) -> u64 {
  (stack & (disk -% 1)) <<% peg_bits
}
