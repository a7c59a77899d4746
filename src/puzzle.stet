// A puzzle's pegs, links and size rules. A disk is known by its size, from 1 up, and a peg by its
// place in the list of pegs.
import ./distance

// Every disk takes at least one bit of a 64-bit word.
pub const max_disks = 64

pub type DiskCount = Int where 1 <= it <= max_disks

// `holds` has the disks that may be on this peg.
pub data Peg { name: Text, holds: Set<Int> }

// A disk may be moved along a link in this direction only.
pub data Link { from: Size, to: Size }

// A set of disks, in which disk 1 is the lowest bit. It's one word, since each link may have its
// own.
pub type SizeBits = u64

// The disks on each peg, from the bottom up.
pub type Position = List<List<Int>>

pub data Puzzle {
  pegs: List<Peg>,
  disks: DiskCount,
  links: Set<Link>,
  overhang: Size,  // how many sizes larger a disk may be than any disk beneath it
  gaps: Set<Int>,  // the differences in size that two disks may have if they touch
  start: Position,
  goal: Position? = none,
  restricted: Map<Link, SizeBits> = Map(),  // the links that carry some of the disks, but not all
} where overhang < disks

// Why a disk can't go on a peg. `below` is the disk that's in the way.
pub type Refusal = not_held | too_large(below: Int) | wrong_gap(below: Int)

pub fn Puzzle.may_be_above(self, upper: Int, lower: Int) -> Bool { upper - lower <= @overhang }

pub fn Puzzle.may_touch(self, upper: Int, lower: Int) -> Bool { @gaps.has((upper - lower).abs()) }

// Returns none if the size rules let `disk` go on top of `stack`, which is on `peg`.
pub fn Puzzle.refusal(self, disk: Int, peg: Int, stack: [Int]) -> Refusal? {
  claim (result is none) == distance.fits(self, disk, peg, stack)

  if not @pegs[peg].holds.has(disk) { return :not_held }
  if stack.min() is some(smallest) and not @may_be_above(disk, smallest) {
    return :too_large(smallest)
  }

  if stack.last() is some(top) and not @may_touch(disk, top) { return :wrong_gap(top) }
  none
}

// Whether one of the puzzle's links is only for other disks.
pub fn Puzzle.bars(self, link: Link, disk: Int) -> Bool {
  claim if @links.has(link) { result == not distance.carries(self, link, disk) }

  sizes = @restricted.get(link) else return false
  not 1 <= disk <= max_disks or (sizes >> (disk - 1)) & 1 == 0
}

// Lets a link carry these sizes too. What's kept depends only on which of the puzzle's disks it
// then carries, so that puzzles are equal however their links were written.
pub fn Puzzle.add_link(edit self, link: Link, sizes: SizeBits) {
  claim identical(self, Puzzle { ..old self, links: @links, restricted: @restricted })

  // No link loses a disk, and this one alone gains any.
  claim every other: Link {
    every disk in 1..@disks + 1 {
      distance.carries(self, other, disk)
        == (distance.carries(old self, other, disk) or (other == link and has_bit(sizes, disk - 1)))
    }
  }

  all = u64.max_value() >> (max_disks - @disks)
  before = if @links.has(link) { @restricted.get(link) else all } else { 0 }
  carried = before | (sizes & all)
  if carried == 0 { return }
  @links.add(link)
  if carried == all { @restricted.swap_remove(link) } else { @restricted[link] = carried }
}

// Returns each peg's links, both in and out. Given a disk, it has just those that carry it.
pub fn Puzzle.links_by_peg(self, only_for: Int? = none) -> List<List<Link>> {
  claim @is_listed_by_peg(result, only_for)

  var touching = List.filled(@pegs.size, List<Link>())
  for link in @links {
    if only_for is some(disk) and @bars(link, disk) { continue }
    touching[link.from].push(link)
    touching[link.to].push(link)
  }

  touching
}

// Whether each wanted link is listed with both its pegs, and nothing else is listed.
pub spec fn Puzzle.is_listed_by_peg(self, touching: [List<Link>], only_for: Int?) -> Bool {
  (every links in touching {
    every link in links { @is_wanted(link, only_for) }
  })
    and every link in @links {
      if @is_wanted(link, only_for) {
        link.from < touching.size
          and touching[link.from].has(link)
          and link.to < touching.size
          and touching[link.to].has(link)
      }
    }
}

spec fn Puzzle.is_wanted(self, link: Link, only_for: Int?) -> Bool {
  if only_for is some(disk) { distance.carries(self, link, disk) } else { @links.has(link) }
}

// Returns a line for each peg, such as "A: 3 2 1", with its disks from the bottom up.
pub fn Puzzle.describe(self, position: Position) -> List<Text> {
  List.filled_by(@pegs.size, peg => {
    var line = "{@pegs[peg].name}:"
    for disk in position[peg] { line.add(" {disk}") }
    line
  })
}
