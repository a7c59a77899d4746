import ./model
import ./puzzle { Position }
import ./puzzle_file
import ./sample_puzzles { AnyShape, Wide }

fn expect_own_bits(rules: Rules, limit: Shape, positions: [Position]) {
  layout = Layout.new(rules, limit)
  expect Layout.new(rules, layout.shape).possible == layout.possible
  for position in positions {
    word = rules.packing.pack(position)
    cell = layout.cell_of(word)
    expect cell.members.count_ones() == 1
    expect layout.word(cell.key, cell.members.trailing_zeros()) == word
    expect layout.possible[layout.offset(cell.key)] & cell.members != 0
  }
}

test "every reachable position has a bit of its own" (seed: u64, shape: AnyShape) {
  puzzle = model.random_puzzle(seed)
  expect_own_bits(Rules.new(puzzle), shape.limit(), model.layers(puzzle).flatten())
}

test "positions that fill the word have bits of their own" (
  wide: Wide,
  seed: u64,
  shape: AnyShape,
) {
  expect_own_bits(Rules.new(wide.puzzle()), shape.limit(), wide.walk(seed))
}

// Returns the disks and positions of a cell, and the disks and cells of a window.
fn sizes_of(text: Str) -> (Int, Int, Int, Int) {
  layout = Layout.new(Rules.new(puzzle_file.parse(text)), any_shape)
  (layout.shape.cell_disks, layout.cell_size(), layout.shape.window_disks, layout.possible.size)
}

// A checkpoint records only the shape, so a change to the numbering needs a new heading there.
test sizes_of {
  "pegs A B C\ndisks 2"                 => (2, 9, 2, 1)
  "pegs A B C\ndisks 13"                => (3, 27, 10, 2187)
  "pegs A B C D\ndisks 15"              => (3, 64, 9, 4096)
  "pegs A B C D E\ndisks 12"            => (2, 25, 7, 3125)
  "pegs A B C D\ndisks 12\noverhang 1"  => (2, 20, 7, 4096)
  "pegs A\ndisks 64"                    => (64, 1, 64, 1)
  "pegs A B\ndisks 12\npeg B holds odd" => (12, 64, 12, 1)
}
