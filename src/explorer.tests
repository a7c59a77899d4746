import random
import ./layout { Shape }
import ./model
import ./puzzle { Position, Puzzle }
import ./puzzle_file
import ./rules { Rules }
import ./sample_puzzles { AnyShape, Wide, any_position, large_puzzle }
import ./sample_runs { joined }

fn leading_words(table: MoveTable, positions: [Position]) -> List<u64> {
  positions
    .map(position => table.rules.packing.pack(position))
    .filter(word => table.is_leading(word))
}

fn successors(table: MoveTable, edit explorer: Explorer, cells: [Cell]) -> List<Cell> {
  var found = List<Cell>()
  for window in cells.chunks_by(cell => table.layout.first_key(cell.key)) {
    var nearby = window.map(cell => cell.members)
    bit_moves.make_room(edit nearby, window.size)
    table.small_moves.apply(edit nearby, window.size)
    for i, cell in window { found.push(Cell { ..cell, members: nearby[i] }) }
    table.each_step(
      window,
      (_, _, _) => {},
      (target, members) => {
        found.push(Cell { key: table.layout.first_key(window[0].key) | u64(target), members })
      },
    )
  }

  found = joined(found)
    .chunks_by(cell => table.layout.first_key(cell.key))
    .list()
    .flat_map(window => {
      var legal = copy window
      legal.truncate(explorer.keep_legal(table, edit legal))
      legal
    })

  for window in cells.chunks_by(cell => table.layout.first_key(cell.key)) {
    explorer.add_exits(table, window, edit found, Size.max_items())
  }

  joined(found)
}

// Each layer has to stay the same if twins are swapped.
fn expect_the_models_moves(puzzle: Puzzle, limit: Shape, layers: [List<Position>]) {
  table = MoveTable.new(puzzle, Rules.new(puzzle), limit)
  var explorer = Explorer.new(table)
  for positions in layers {
    cells = joined(leading_words(table, positions).map(word => table.layout.cell_of(word)))
    expected =
      leading_words(table, positions.flat_map(position => model.successors(puzzle, position)))
    expect successors(table, edit explorer, cells)
      == joined(expected.map(word => table.layout.cell_of(word)))
  }
}

// Tries each position by itself. To make the pegs differ, each holds its own size that no disk has.
fn expect_each_ones_moves(take puzzle: Puzzle, limit: Shape, positions: [Position]) {
  for i, edit peg in puzzle.pegs { peg.holds.add(100 + i) }
  expect_the_models_moves(puzzle, limit, positions.map(position => List.filled(1, position)))
}

test "every position of a small puzzle has the model's moves" (seed: u64, shape: AnyShape) {
  puzzle = model.random_puzzle(seed)
  layers = model.layers(puzzle)
  expect_the_models_moves(puzzle, shape.limit(), layers)
  expect_each_ones_moves(puzzle, shape.limit(), layers.flatten())
}

test "a large puzzle's positions have the model's moves, near its start or not" (
  seed: u64,
  shape: AnyShape,
) {
  puzzle = large_puzzle(seed)
  expect_the_models_moves(puzzle, shape.limit(), model.first_layers(puzzle, 300))

  var rng = random.new(seed)
  positions = List.filled_by(300, _ => any_position(puzzle, puzzle.pegs.size, edit rng))
  expect_each_ones_moves(puzzle, shape.limit(), positions)
}

test "positions that fill the word have the model's moves" (
  wide: Wide,
  seed: u64,
  shape: AnyShape,
) {
  expect_each_ones_moves(wide.puzzle(), shape.limit(), wide.walk(seed))
}

test "a puzzle with many links gets smaller windows" {
  names = List.filled_by(16, i => "P{i}").join(" ")
  puzzle = puzzle_file.parse("pegs {names}\ndisks 6\nlink all")
  expect MoveTable.new(puzzle, Rules.new(puzzle), layout.any_shape).layout.shape.window_disks == 2
  expect_the_models_moves(puzzle, layout.any_shape, [model.successors(puzzle, puzzle.start)])
}

test "a puzzle whose links need too many masks gets smaller windows" {
  names = List.filled_by(48, i => "P{i}").join(" ")
  puzzle = puzzle_file.parse("pegs {names}\ndisks 2\nlink all")
  expect MoveTable.new(puzzle, Rules.new(puzzle), layout.any_shape).layout.shape.window_disks == 1
  expect_the_models_moves(puzzle, layout.any_shape, [model.successors(puzzle, puzzle.start)])
}

// Random puzzles seldom have a large disk that may cover some of a cell's disks, and not others.
test "every overhang has the model's moves, wherever the cells and windows end" {
  set_time_limit(120s)
  rules = "overhang {each(1..=4)}\n{each("", "gaps 1 3 4")}"
  puzzle = puzzle_file.parse("pegs A B C\ndisks 5\nlink all\n{rules}")
  layers = model.layers(puzzle)
  for window_disks in 0..5 {
    for cell_disks in 0..=min(window_disks, 3) {
      expect_the_models_moves(puzzle, Shape { cell_disks, window_disks }, layers)
    }
  }
}
