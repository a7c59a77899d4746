// Puzzles whose positions are too many to list.
import random
import ./layout { Shape }
import ./model
import ./puzzle { Link, Peg, Position, Puzzle }
import ./puzzle_file

// Their positions fill the word. Each starts with its largest disks free to move, since a walk
// would never dig them out.
pub table Wide | text: Str {
  one_bit      | "pegs A B\ndisks 64\nstart A 64\nstart B 63..1"
  two_bits     | "pegs A B C D\ndisks 32\nstart D 32 31\nstart B 30..1"
  overhang     | "pegs A B C D\ndisks 16\noverhang 3\nstart D 13..16\nstart B 12..1"
  any_order    | "pegs A B C\ndisks 10\noverhang 9\ngaps 1..7"
  many_pegs    | "pegs A B C D E F G H I\ndisks 16\ngaps odd\nstart I 16 15\nstart A 14..1"
}

pub fn Wide.puzzle(self) -> Puzzle {
  puzzle_file.parse("link all\n{@text}") catch _ { panic("the samples are valid") }
}

// Returns the start, and the positions after each of 20 random moves.
pub fn Wide.walk(self, seed: u64) -> List<Position> {
  puzzle = @puzzle()
  var rng = random.new(seed), walk: List<Position> = [puzzle.start]
  for step in 0..20 {
    next = model.successors(puzzle, walk[step])
    walk.push(next[rng.below(next.size)])
  }

  walk
}

// Makes a puzzle of 6 to 10 disks that can all move, so that several are in each of a cell, a
// window and the rest of the word. Most have an overhang, and many have interchangeable pegs.
pub fn large_puzzle(seed: u64) -> Puzzle {
  var rng = random.new(seed)
  peg_count = 3 + rng.below(4)
  disks = 6 + rng.below(5)
  sizes = List.filled_by(disks, i => i + 1)
  var puzzle = Puzzle {
    pegs: List.filled_by(peg_count, i => Peg { name: "P{i}", holds: Set.of(sizes) }),
    disks,
    links: Set(),
    overhang: rng.below(6),
    gaps: Set.of(sizes),
    start: List.filled(peg_count, List<Int>()),
  }

  has_every_link = rng.below(2) == 0
  for from in 0..peg_count {
    for to in 0..peg_count {
      if from != to and (has_every_link or to == (from + 1) % peg_count or rng.below(3) == 0) {
        puzzle.links.add(Link { from, to })
      }
    }
  }

  // A tower on the first peg stays legal.
  if rng.below(2) == 0 { puzzle.gaps.retain(gap => gap == 1 or rng.below(3) > 0) }
  for edit peg in puzzle.pegs[1..] {
    if rng.below(6) == 0 { peg.holds.retain(_ => rng.below(4) > 0) }
  }

  puzzle.start[0] = sizes.reversed()
  puzzle.start = any_position(puzzle, 1 + rng.below(peg_count), edit rng)
  if rng.below(3) == 0 { model.restrict_links(edit puzzle, edit rng) }
  puzzle
}

// Returns a legal position on the first `peg_count` pegs, which needn't be reachable. The smallest
// disks keep to a peg or two if they can, since a large disk seldom moves otherwise.
pub fn any_position(puzzle: Puzzle, peg_count: Int, edit rng: random.Rng) -> Position {
  for _ in 0..20 {
    if deal(puzzle, peg_count, edit rng) is some(position) { return position }
  }

  puzzle.start
}

// Usually gives a puzzle a goal: one of these positions, or any legal one.
pub fn with_any_goal(puzzle: Puzzle, reachable: [Position], seed: u64) -> Puzzle {
  var rng = random.new(~seed)
  Puzzle {
    ..puzzle,
    goal: match rng.below(4) {
      0 => none
      1 => any_position(puzzle, puzzle.pegs.size, edit rng)
      else => reachable[rng.below(reachable.size)]
    },
  }
}

// Makes a puzzle that's small enough to list, and that usually has a goal.
pub fn small_puzzle(seed: u64) -> Puzzle {
  puzzle = model.random_puzzle(seed)
  with_any_goal(puzzle, model.layers(puzzle).flatten(), seed)
}

fn deal(puzzle: Puzzle, peg_count: Int, edit rng: random.Rng) -> Position? {
  crowded = [rng.below(peg_count), rng.below(peg_count)]
  small_disks = rng.below(puzzle.disks)
  delays = List.filled_by(puzzle.disks + 1, _ => rng.below(2 * puzzle.overhang + 2))
  var position = List.filled(puzzle.pegs.size, List<Int>())
  for disk in List.filled_by(puzzle.disks, i => i + 1).sorted_by(size => delays[size] - 2 * size) {
    var pegs = List.filled_by(peg_count, i => i)
    rng.shuffle(edit pegs)
    if disk <= small_disks { pegs.sort_by(peg => not crowded.has(peg)) }
    chosen = try pegs.first_where(peg => model.is_legal(puzzle, peg, position[peg] + [disk]))
    position[chosen].push(disk)
  }

  position
}

type FewDisks = Int where 0 <= it <= 3

// With few disks in a window, a small puzzle has the many windows of a large one.
pub type AnyShape = largest | small(cell_disks: FewDisks, middle_disks: FewDisks)

pub fn AnyShape.limit(self) -> Shape {
  match self {
    :largest => layout.any_shape
    :small(cell_disks, middle) => Shape { cell_disks, window_disks: cell_disks + middle }
  }
}
