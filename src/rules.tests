import ./model
import ./puzzle { Position }
import ./puzzle_file
import ./sample_puzzles { Wide }

fn expect_the_models_moves(puzzle: Puzzle, positions: [Position]) {
  rules = Rules.new(puzzle)
  for position in positions {
    found = rules.links.filter_map(link => {
      move = try rules.follow(rules.packing.pack(position), link, rules.all)
      if rules.is_legal(move.word, link.to) { move.word } else { none }
    })

    expected = model.successors(puzzle, position).map(next => rules.packing.pack(next))
    expect found.sorted() == expected.sorted()
  }
}

test "every position of a small puzzle has the model's moves" (seed: u64) {
  puzzle = model.random_puzzle(seed)
  expect_the_models_moves(puzzle, model.layers(puzzle).flatten())
}

test "positions that fill the word have the model's moves" (wide: Wide, seed: u64) {
  expect_the_models_moves(wide.puzzle(), wide.walk(seed))
}

fn rules_of(text: Str) -> Rules { Rules.new(puzzle_file.parse("pegs A B\nlink all\n{text}")) }

test "moving a disk that a larger one covers leaves a stack that can't stand" {
  rules = rules_of("disks 2\noverhang 1")
  covered = rules.packing.pack([[1, 2], []])
  move =
    try rules.follow(covered, Lane { from: 0, to: 1, carried: rules.all }, rules.smallest_disks(1))
  expect rules.is_legal(covered, 0) and not rules.is_legal(move.word, 0)
}

test "two disks needn't obey the gaps if a larger one may yet come between them" {
  rules = rules_of("disks 4\noverhang 2\ngaps 2 3\nstart A 4 2\nstart B 3 1")
  small = rules.smallest_disks(3)
  may_stand = [[3, 2], [2, 1], [1, 2]].map(stack => {
    word = rules.packing.pack([copy stack[..], [1, 2, 3].filter(disk => not stack.has(disk))])
    rules.may_stand(word, rules.stack(word, 0, small), rules.uncoverable(3))
  })

  expect may_stand == [true, true, false]
}

test "a footing ends at the first disk that can't be covered" {
  rules = rules_of("disks 5\noverhang 1")
  word = rules.packing.pack([[5, 4, 2, 3, 1], []])
  expect rules.footing(word, rules.smallest_disks(4), rules.uncoverable(4)) == 0b01_00_01_00
}
