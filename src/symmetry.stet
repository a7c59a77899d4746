// Leaves out the windows that are just other windows with some pegs swapped.
//
// Two pegs are *twins* if they start empty, and swapping them changes no rule. Swapping them in a
// position then doesn't change its distance. So the search keeps only the *leading* windows, whose
// large disks, from the largest down, take each family of twins into use in order. It keeps all of
// such a window's positions, and counts them once for each window that it stands for.
import ./distance { carries }
import ./puzzle { Link, Puzzle }
import ./rules { Disks, Rules }

pub type Swap { a: Size, b: Size } where a <= b

pub fn Swap.of(one: Size, other: Size) -> Swap { Swap { a: min(one, other), b: max(one, other) } }

// A peg's neighbors in its family, and how many of the family are left from it on.
type Twin { previous: Size? = none, next: Size? = none, remaining: u64 = 1 }

pub type Symmetry { pub readonly has_twins: Bool, pegs: List<Twin> }

pub fn Symmetry.new(puzzle: Puzzle) -> Symmetry {
  touching = puzzle.links_by_peg()
  var families = List<List<Size>>(), pegs = List.filled(puzzle.pegs.size, Twin {})
  for peg in 0..puzzle.pegs.size {
    match families.find_where(family => are_twins(puzzle, touching, family[0], peg)) {
      some(family) => families[family].push(peg)
      none => families.push([peg])
    }
  }

  for family in families {
    for i, peg in family {
      pegs[peg] = Twin {
        previous: family.get(i - 1),
        next: family.get(i + 1),
        remaining: u64(family.size - i),
      }
    }
  }

  Symmetry { has_twins: families.size < pegs.size, pegs }
}

// Whether swapping two pegs leaves the start and all the rules as they are.
spec fn are_interchangeable(puzzle: Puzzle, a: Size, b: Size) -> Bool {
  puzzle.start.get(a)?.size == 0
    and puzzle.start.get(b)?.size == 0
    and a < puzzle.pegs.size
    and b < puzzle.pegs.size
    and puzzle.pegs[a].holds == puzzle.pegs[b].holds
    and every link in puzzle.links {
      puzzle.links.has(swapped_link(link, a, b)) and every disk in 1..puzzle.disks + 1 {
        carries(puzzle, swapped_link(link, a, b), disk) == carries(puzzle, link, disk)
      }
    }
}

spec fn swapped_link(link: Link, a: Size, b: Size) -> Link {
  Link { from: swapped_peg(link.from, a, b), to: swapped_peg(link.to, a, b) }
}

spec fn swapped_peg(peg: Size, a: Size, b: Size) -> Size {
  if peg == a { b } else if peg == b { a } else { peg }
}

fn are_twins(puzzle: Puzzle, touching: [List<Link>], a: Size, b: Size) -> Bool {
  proved require puzzle.is_listed_by_peg(touching, none)
  claim if result { are_interchangeable(puzzle, a, b) }

  swap = Swap.of(a, b)
  puzzle.start[a].is_empty()
    and puzzle.start[b].is_empty()
    and touching[a].size == touching[b].size
    and [a, b].all(peg => touching[peg].all(link => {
      other = Link { from: swap.peg(link.from), to: swap.peg(link.to) }
      puzzle.links.has(other) and puzzle.restricted.get(other) == puzzle.restricted.get(link)
    }))
    and puzzle.pegs[a].holds == puzzle.pegs[b].holds
}

pub fn Symmetry.swap_count(self) -> Int { @pegs.sum(twin => Int(twin.remaining) - 1) }

// Returns a Swap for every two twins.
pub fn Symmetry.swaps(self) -> List<Swap> {
  var swaps = List<Swap>()
  for peg, twin in @pegs {
    var later = twin.next
    while later is some(other) {
      swaps.push(Swap.of(peg, other))
      later = @pegs[other].next
    }
  }

  swaps
}

fn Swap.peg(self, peg: Size) -> Size {
  if peg == @a { @b } else if peg == @b { @a } else { peg }
}

// Swaps the pegs of the disks in `among`.
pub inline fn Swap.apply(self, rules: Rules, word: u64, among: Disks) -> u64 {
  moved = rules.stack(word, @a, among) | rules.stack(word, @b, among)
  word ^ (moved * (u64(@a) ^ u64(@b)))
}

// Swaps twins until the disks in `among` take them into use in order, and visits each swap. Of all
// the ways to swap twins, that gives these disks' fields the smallest value.
pub inline fn Symmetry.put_in_order(
  self,
  rules: Rules,
  word: u64,
  among: Disks,
  visit: fn(Swap),
) -> u64 {
  var ordered = word
  if not @has_twins { return ordered }
  rules.each_downward(among, (disk, larger) => {
    peg = rules.peg_of(ordered, disk)
    var first = peg
    while @unused_before(rules, ordered, first, larger) is some(previous) { first = previous }
    if first != peg {
      swap = Swap.of(first, peg)
      ordered = swap.apply(rules, ordered, rules.all)
      visit(swap)
    }
  })

  ordered
}

// Returns the twin before a peg, if none of the disks in `among` is on it.
pub inline fn Symmetry.unused_before(
  self,
  rules: Rules,
  word: u64,
  peg: Int,
  among: Disks,
) -> Size? {
  previous = try @pegs[peg].previous
  if rules.stack(word, previous, among) == 0 { previous } else { none }
}

// Visits each of a peg's twins that none of the disks in `among` is on.
pub inline fn Symmetry.each_unused_twin(
  self,
  rules: Rules,
  word: u64,
  peg: Size,
  among: Disks,
  visit: fn(Size),
) {
  var first = peg
  while @pegs[first].previous is some(previous) { first = previous }
  var twin: Size? = first
  while twin is some(other) {
    if other != peg and rules.stack(word, other, among) == 0 { visit(other) }
    twin = @pegs[other].next
  }
}

// Returns how many windows a leading one stands for. Each peg that its large disks take into use
// could have been any of the twins that were still unused.
pub fn Symmetry.copies(self, rules: Rules, word: u64, large: Disks) -> u64 {
  var copies: u64 = 1
  if not @has_twins { return copies }
  rules.each_downward(large, (disk, larger) => {
    peg = rules.peg_of(word, disk)
    if rules.stack(word, peg, larger) == 0 { copies *= @pegs[peg].remaining }
  })

  copies
}
