// Finds the moves of packed positions, without unpacking them.
//
// A set of disks is a word that has the lowest bit of each one's field set. Positions are handled a
// group at a time, in one branch-free loop for each peg and one for each link.
import ./packing { Packing }
import ./puzzle { Link, Puzzle }

pub const max_group_size = 128

type Disks = u64

// It's indexed by a set's trailing zeros: where its smallest disk's field starts, or 64 if it's
// empty.
type ByDisk = [Disks; 65]

pub type Moves {
  packing: Packing,
  links: List<Link>,
  all: Disks,
  held: List<Disks>,  // for each peg
  may_be_above: ByDisk,
  may_touch: ByDisk,
}

// What one peg is like in each position of a group.
type PegView {
  disks: [Disks; max_group_size],
  top: [Disks; max_group_size],
  accepted: [Disks; max_group_size],  // the disks that may go on it next
  lifted: [u64; max_group_size],      // the position once its top disk is off, with that field 0
}

// Room for `Moves.expand` to work in.
pub type Scratch { pegs: List<PegView> }

pub fn Moves.new(puzzle: Puzzle, packing: Packing) -> Moves {
  all = disks_where(packing, _ => true)
  var may_be_above = [all; 65], may_touch = [all; 65]
  for lower in 1..=puzzle.disks {
    at = packing.shift(lower)
    may_be_above[at] = disks_where(packing, upper => puzzle.may_be_above(upper, lower))
    may_touch[at] = disks_where(packing, upper => puzzle.may_touch(upper, lower))
  }

  held = puzzle.pegs.map(peg => disks_where(packing, disk => peg.holds.has(disk)))
  Moves { packing, links: puzzle.links.keys(), all, held, may_be_above, may_touch }
}

fn disks_where(packing: Packing, is_member: fn(Int) -> Bool) -> Disks {
  var disks: Disks = 0
  for disk in 1..=packing.disks {
    if is_member(disk) { disks |= u64(1) << packing.shift(disk) }
  }

  disks
}

pub fn Moves.scratch(self) -> Scratch {
  zeros = [u64(0); max_group_size]
  view = PegView { disks: zeros, top: zeros, accepted: zeros, lifted: zeros }
  Scratch { pegs: List.filled(@held.size, view) }
}

// How much room `expand` needs for each position.
pub fn Moves.link_count(self) -> Size { @links.size }

// Writes where each legal move of each position leads at the start of `out`, in no set order, and
// returns how many words that is.
pub fn Moves.expand(self, group: [u64], edit scratch: Scratch, edit out: [u64]) -> Size {
  require group.size <= max_group_size, out.size >= group.size * @link_count()

  for peg, edit view in scratch.pegs { @look_at(peg, group, edit view) }
  var count: Size = 0
  for link in @links {
    room = count + group.size
    count += @follow(scratch.pegs[link.from], scratch.pegs[link.to], link.to, edit out[count..room])
  }

  count
}

fn Moves.look_at(self, peg: Int, group: [u64], edit view: PegView) {
  require group.size <= max_group_size

  peg_bits = @packing.peg_bits
  field_bits = peg_bits + @packing.cover_bits
  everywhere = @all * u64(peg)
  held = @held[peg]
  for i, word in group {
    differences = word ^ everywhere
    disks = zero_fields(differences, @all, peg_bits)

    // The top disk covers all the smaller ones, so it's the smallest that nothing covers.
    uncovered = zero_fields(differences, @all, field_bits)
    top = uncovered & (0 -% uncovered)
    view.disks[i] = disks
    view.top[i] = top
    view.accepted[i] =
      held & @may_be_above[disks.trailing_zeros()] & @may_touch[top.trailing_zeros()]
    view.lifted[i] = word -% top *% u64(peg) -% cover_by(top, disks, peg_bits)
  }
}

// Tries one link in the first `out.size` positions. An illegal move's word is written too, and then
// overwritten or left past the end, which is why its arithmetic may wrap.
fn Moves.follow(self, from: PegView, to: PegView, to_peg: Size, edit out: [u64]) -> Size {
  require out.size <= max_group_size

  var count: Size = 0
  for i in 0..out.size {
    disk = from.top[i]
    out[count] =
      from.lifted[i] +% disk *% u64(to_peg) +% cover_by(disk, to.disks[i], @packing.peg_bits)
    count += Int(disk & to.accepted[i] != 0)
  }

  count
}

// Returns the disks whose fields in `word` begin with `width` zero bits.
inline fn zero_fields(word: u64, all: Disks, width: Int) -> Disks {
  require 1 <= width <= 64

  highest = all <<% (width - 1)
  lower = highest - all

  // The sum carries into a field's highest bit unless its lower bits are all zero.
  (~(((word & lower) +% lower) | word) & highest) >> (width - 1)
}

// Returns what `disk` adds to the covers of `stack`, which is 1 for each smaller disk.
inline fn cover_by(disk: Disks, stack: Disks, peg_bits: Int) -> u64 {
  (stack & (disk -% 1)) <<% peg_bits
}
