// The plain version of the census, which the other tests compare with. It keeps stacks of disks in
// lists and every position in a Set, and calls none of the program's code.
import random
import ./puzzle { Link, Peg, Position, Puzzle }

pub fn is_legal(puzzle: Puzzle, peg: Int, stack: [Int]) -> Bool {
  for height, disk in stack {
    if not puzzle.pegs[peg].holds.has(disk) { return false }
    if stack[..height].any(below => disk > below + puzzle.overhang) { return false }
    if height > 0 and not puzzle.gaps.has((disk - stack[height - 1]).abs()) { return false }
  }

  true
}

pub fn successors(puzzle: Puzzle, position: Position) -> List<Position> {
  puzzle.links.filter_map(link => moved(puzzle, position, link))
}

pub fn moved(puzzle: Puzzle, position: Position, link: Link) -> Position? {
  var next = position
  disk = try next[link.from].pop()
  next[link.to].push(disk)
  if carries(puzzle, link, disk) and is_legal(puzzle, link.to, next[link.to]) { next } else { none }
}

pub fn carries(puzzle: Puzzle, link: Link, disk: Int) -> Bool {
  sizes = puzzle.restricted.get(link) else return puzzle.links.has(link)
  sizes & (u64(1) << (disk - 1)) != 0
}

// Returns the positions at each distance from the start.
pub fn layers(puzzle: Puzzle) -> List<List<Position>> { first_layers(puzzle, Int.max_value()) }

// The same, but it leaves out the layer that brings the total above `max_positions`, and the rest.
pub fn first_layers(puzzle: Puzzle, max_positions: Int) -> List<List<Position>> {
  var seen = Set.of([puzzle.start]), all = List<List<Position>>()
  var layer: List<Position> = [puzzle.start]
  while not layer.is_empty() and seen.size <= max_positions {
    var next = List<Position>()
    for position in layer {
      for successor in successors(puzzle, position) {
        if seen.has(successor) { continue }
        seen.add(successor)
        next.push(successor)
      }
    }

    all.push(replace(edit layer, next))
  }

  all
}

// Returns none if there's no goal, or it's in none of these layers.
pub fn goal_distance(puzzle: Puzzle, found: [List<Position>]) -> Size? {
  goal = try puzzle.goal
  found.find_where(layer => layer.has(goal))
}

// Chooses among the positions of the last layer, as README.md says.
pub fn preferred(puzzle: Puzzle, positions: [Position]) -> Position {
  positions.min_by(position => List.filled_by(puzzle.disks, i => {
    disk = puzzle.disks - i
    peg = position.find_where(stack => stack.has(disk)) else panic("every disk is on a peg")
    height = position[peg].find(disk) else panic("it was just found")
    (position[peg][height..].count(above => above > disk), peg)
  })) else panic("no layer is empty")
}

// Returns the goal, or the farthest position if there's none, or none if the goal can't be reached.
pub fn end_of_route(puzzle: Puzzle, all: [List<Position>]) -> Position? {
  goal = puzzle.goal else return preferred(puzzle, all[all.size - 1])
  if goal_distance(puzzle, all) is none { none } else { goal }
}

// Returns the shortest route that README.md prefers, to a position in one of these layers. It goes
// forward, and compares whole routes.
pub fn route(puzzle: Puzzle, found: [List<Position>], end: Position) -> List<Link> {
  var routes = Map.of_pairs([(puzzle.start, List<Link>())])
  for layer in found[1..] {
    if routes.has(end) { break }
    wanted = Set.of(layer)
    var longer = Map<Position, List<Link>>()
    for position, earlier in routes {
      for link in puzzle.links {
        next = moved(puzzle, position, link) else continue
        if not wanted.has(next) { continue }
        moves = earlier + [link]
        edit best = longer.get_or_insert(next, moves)
        if backward(moves) < backward(best) { best = moves }
      }
    }

    routes = longer
  }

  routes[end]
}

fn backward(moves: [Link]) -> List<(Size, Size)> {
  moves.reversed().map(link => (link.from, link.to))
}

// Makes a puzzle of up to a few thousand positions, with any mix of rules and any legal start.
pub fn random_puzzle(seed: u64) -> Puzzle {
  var rng = random.new(seed)
  peg_count = 2 + rng.below(4)
  disks = 1 + rng.below(if peg_count <= 3 { 5 } else { 4 })
  var sizes = List.filled_by(disks, i => i + 1)
  var puzzle = Puzzle {
    pegs: List.filled_by(peg_count, i => Peg { name: "P{i}", holds: Set.of(sizes) }),
    disks,
    links: Set(),
    overhang: if rng.below(2) == 0 { 0 } else { rng.below(disks) },
    gaps: Set.of(sizes),
    start: List.filled(peg_count, List<Int>()),
  }

  is_two_way = rng.below(3) == 0
  for _ in 0..peg_count * (1 + rng.below(4)) {
    from = rng.below(peg_count)
    to = (from + 1 + rng.below(peg_count - 1)) % peg_count
    puzzle.links.add(Link { from, to })
    if is_two_way { puzzle.links.add(Link { from: to, to: from }) }
  }

  if rng.below(3) == 0 { puzzle.gaps.retain(_ => rng.below(3) > 0) }
  for edit peg in puzzle.pegs {
    if rng.below(4) == 0 { peg.holds.retain(_ => rng.below(2) > 0) }
  }

  // Deal out the disks, and loosen any rule that the result breaks.
  sizes.reverse()
  if puzzle.overhang > 0 { rng.shuffle(edit sizes) }
  for disk in sizes {
    peg = rng.below(peg_count)
    puzzle.pegs[peg].holds.add(disk)
    if puzzle.start[peg].last() is some(top) { puzzle.gaps.add((disk - top).abs()) }
    for below in puzzle.start[peg] { puzzle.overhang = max(Int(puzzle.overhang), disk - below) }
    puzzle.start[peg].push(disk)
  }

  if rng.below(3) == 0 { restrict_links(edit puzzle, edit rng) }
  if disks <= 4 and rng.below(2) == 0 {
    for _ in peg_count..5 {
      add_twin(edit puzzle, rng.below(puzzle.pegs.size), rng.below(2) == 0)
    }

    // Then some pegs may differ only in what their links carry.
    if rng.below(4) == 0 { restrict_links(edit puzzle, edit rng) }
  }

  if rng.below(2) == 0 { puzzle } else { with_parked_disks(puzzle, 1 + rng.below(5)) }
}

// Keeps some disks off some of the links. The way back is often for the same disks.
pub fn restrict_links(edit puzzle: Puzzle, edit rng: random.Rng) {
  if puzzle.disks == 1 { return }
  for _ in 0..=rng.below(puzzle.links.size) {
    link = puzzle.links.keys()[rng.below(puzzle.links.size)]
    sizes = u64(1 + rng.below((1 << puzzle.disks) - 2))
    puzzle.restricted[link] = sizes
    back = Link { from: link.to, to: link.from }
    if puzzle.links.has(back) and rng.below(3) > 0 { puzzle.restricted[back] = sizes }
  }
}

// Adds an empty peg with the rules of another. They're interchangeable if that one is empty too.
fn add_twin(edit puzzle: Puzzle, peg: Size, are_linked: Bool) {
  twin = puzzle.pegs.size
  puzzle.pegs.push(Peg { ..puzzle.pegs[peg], name: "P{twin}" })
  puzzle.start.push([])
  for link in puzzle.links.keys() {
    if link.from != peg and link.to != peg { continue }
    added = if link.from == peg { Link { ..link, from: twin } } else { Link { ..link, to: twin } }
    puzzle.links.add(added)
    if puzzle.restricted.get(link) is some(sizes) { puzzle.restricted[added] = sizes }
  }

  if are_linked {
    puzzle.links.extend([Link { from: peg, to: twin }, Link { from: twin, to: peg }])
  }
}

// Adds smaller disks, on a peg of their own with no links. They never move, but the disks that do
// are then in a word's high bits, as a large puzzle's are.
pub fn with_parked_disks(puzzle: Puzzle, count: Int) -> Puzzle {
  parked = List.filled_by(count, i => count - i)
  pegs = puzzle.pegs.map(peg => Peg { ..peg, holds: Set.of(peg.holds.map(disk => disk + count)) })
  Puzzle {
    ..puzzle,
    pegs: pegs + [Peg { name: "parked", holds: Set.of(parked) }],
    disks: puzzle.disks + count,
    gaps: if count > 1 { puzzle.gaps.union(Set.of([1])) } else { puzzle.gaps },
    start: puzzle.start.map(stack => stack.map(disk => disk + count)) + [parked],
    restricted: Map.of_pairs(puzzle.restricted.map((link, sizes) => (link, sizes << count))),
  }
}
