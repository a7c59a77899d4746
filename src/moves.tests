import ./model
import ./puzzle { Position }
import ./sample_puzzles { Wide }

fn expect_the_models_moves(puzzle: Puzzle, positions: [Position]) {
  packing = Packing.new(puzzle)
  moves = Moves.new(puzzle, packing)
  var scratch = moves.scratch(), found = List<u64>()
  words = positions.map(position => packing.pack_covers(position))
  moves.each_move(words, edit scratch, word => found.push(word))
  expected = positions.flat_map(position => model.successors(puzzle, position))
  expect found.sorted() == expected.map(position => packing.pack_covers(position)).sorted()
}

test "every position of a small puzzle has the model's moves" (seed: u64) {
  puzzle = model.random_puzzle(seed)
  expect_the_models_moves(puzzle, model.layers(puzzle).flatten())
}

test "positions that fill the word have the model's moves" (wide: Wide, seed: u64) {
  expect_the_models_moves(wide.puzzle(), wide.walk(seed))
}
