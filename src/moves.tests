import random
import ./model
import ./puzzle { Position }
import ./puzzle_file

fn expect_the_models_moves(puzzle: Puzzle, positions: [Position]) {
  packing = Packing.new(puzzle)
  moves = Moves.new(puzzle, packing)
  var scratch = moves.scratch(), found = List<u64>()
  words = positions.map(position => packing.pack(position))
  moves.each_move(words, edit scratch, word => found.push(word))
  expected = positions.flat_map(position => model.successors(puzzle, position))
  expect found.sorted() == expected.map(position => packing.pack(position)).sorted()
}

test "every position of a small puzzle has the model's moves" (seed: u64) {
  puzzle = model.random_puzzle(seed)
  expect_the_models_moves(puzzle, model.layers(puzzle).flatten())
}

// Each starts with its largest disks free to move, since a walk would never dig them out.
table Wide  | text: Str {
  one_bit   | "pegs A B\ndisks 64\nstart A 64\nstart B 63..1"
  two_bits  | "pegs A B C D\ndisks 32\nstart D 32 31\nstart B 30..1"
  overhang  | "pegs A B C D\ndisks 16\noverhang 3\nstart D 13..16\nstart B 12..1"
  any_order | "pegs A B C\ndisks 10\noverhang 9\ngaps 1..7"
  many_pegs | "pegs A B C D E F G H I\ndisks 16\ngaps odd\nstart I 16 15\nstart A 14..1"
}

test "positions that fill the word have the model's moves" (wide: Wide, seed: u64) {
  puzzle = puzzle_file.parse("link all\n{wide.text}")
  var rng = random.new(seed), walk: List<Position> = [puzzle.start]
  for step in 0..20 {
    next = model.successors(puzzle, walk[step])
    walk.push(next[rng.below(next.size)])
  }

  expect_the_models_moves(puzzle, walk)
}
