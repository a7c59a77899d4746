import ./layout { Shape }
import ./model
import ./puzzle { Position, Puzzle }
import ./puzzle_file
import ./rules { Rules }
import ./sample_puzzles { AnyShape, Wide }

// The positions that share a cell are moved together.
fn expect_the_models_moves(puzzle: Puzzle, limit: Shape, layers: [List<Position>]) {
  table = MoveTable.new(Rules.new(puzzle), limit)
  packing = table.rules.packing
  var explorer = Explorer.new(table)
  for positions in layers {
    var cells = Map<u64, u64>(), found = Set<u64>(), within = List<Cell>()
    for position in positions {
      cell = table.layout.cell_of(packing.pack(position))
      cells.get_or_insert(cell.key, 0) |= cell.members
    }

    for key, members in cells {
      within.push(Cell { key, members: table.within_cell(members) })
      table.each_step(table.layout.offset(key), members, (target, arriving) => {
        within.push(Cell { key: table.layout.first_key(key) | u64(target), members: arriving })
      })

      explorer.each_exit(table, Cell { key, members }, cell => {
        table.layout.each_word(cell, word => found.add(word))
      })
    }

    within.truncate(explorer.keep_legal(table, edit within))
    for cell in within { table.layout.each_word(cell, word => found.add(word)) }

    expected = positions.flat_map(position => model.successors(puzzle, position))
    expect found == Set.of(expected.map(position => packing.pack(position)))
  }
}

test "every position of a small puzzle has the model's moves" (seed: u64, shape: AnyShape) {
  puzzle = model.random_puzzle(seed)
  layers = model.layers(puzzle)
  alone = layers.flatten().map(position => List.filled(1, position))
  expect_the_models_moves(puzzle, shape.limit(), layers + alone)
}

test "positions that fill the word have the model's moves" (
  wide: Wide,
  seed: u64,
  shape: AnyShape,
) {
  walk = wide.walk(seed)
  expect_the_models_moves(
    wide.puzzle(),
    shape.limit(),
    walk.map(position => List.filled(1, position)),
  )
}

test "a puzzle with many links gets smaller windows" {
  names = List.filled_by(16, i => "P{i}").join(" ")
  puzzle = puzzle_file.parse("pegs {names}\ndisks 6\nlink all")
  expect MoveTable.new(Rules.new(puzzle), layout.any_shape).layout.shape.window_disks == 3
  expect_the_models_moves(puzzle, layout.any_shape, [model.successors(puzzle, puzzle.start)])
}
