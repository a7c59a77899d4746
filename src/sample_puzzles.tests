// Puzzles whose positions fill the word, and are too many to list.
import random
import ./layout { Shape }
import ./model
import ./puzzle { Position, Puzzle }
import ./puzzle_file

// Each starts with its largest disks free to move, since a walk would never dig them out.
pub table Wide | text: Str {
  one_bit      | "pegs A B\ndisks 64\nstart A 64\nstart B 63..1"
  two_bits     | "pegs A B C D\ndisks 32\nstart D 32 31\nstart B 30..1"
  overhang     | "pegs A B C D\ndisks 16\noverhang 3\nstart D 13..16\nstart B 12..1"
  any_order    | "pegs A B C\ndisks 10\noverhang 9\ngaps 1..7"
  many_pegs    | "pegs A B C D E F G H I\ndisks 16\ngaps odd\nstart I 16 15\nstart A 14..1"
}

pub fn Wide.puzzle(self) -> Puzzle {
  puzzle_file.parse("link all\n{@text}") catch _ { panic("the samples are valid") }
}

// Returns the start, and the positions after each of 20 random moves.
pub fn Wide.walk(self, seed: u64) -> List<Position> {
  puzzle = @puzzle()
  var rng = random.new(seed), walk: List<Position> = [puzzle.start]
  for step in 0..20 {
    next = model.successors(puzzle, walk[step])
    walk.push(next[rng.below(next.size)])
  }

  walk
}

type FewDisks = Int where 0 <= it <= 3

// With few disks in a window, a small puzzle has the many windows of a large one.
pub type AnyShape = largest | small(cell_disks: FewDisks, middle_disks: FewDisks)

pub fn AnyShape.limit(self) -> Shape {
  match self {
    :largest => layout.any_shape
    :small(cell_disks, middle) => Shape { cell_disks, window_disks: cell_disks + middle }
  }
}
