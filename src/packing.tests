import ./model
import ./puzzle_file

fn packing_of(text: Str) -> Packing { Packing.new(puzzle_file.parse(text)) }

test "every reachable position unpacks to itself, so no two share a word" (seed: u64) {
  puzzle = model.random_puzzle(seed)
  packing = Packing.new(puzzle)
  for position in model.layers(puzzle).flatten() {
    expect packing.unpack(packing.pack(position)) == position
    expect packing.unpack_covers(packing.pack_covers(position)) == position
  }
}

test "a field has the peg, and above that the cover" {
  expect packing_of("pegs A B C\ndisks 3").pack_covers([[], [1], [3, 2]]) == 0b10_10_01
  expect packing_of("pegs A B\ndisks 3\noverhang 2").pack_covers([[], [1, 3, 2]]) == 0b001_001_101
}

test "a height counts the smaller disks beneath" {
  expect packing_of("pegs A B\ndisks 3\noverhang 2").pack([[], [1, 3, 2]]) == 0b011_011_001
}

test "a position may fill the word, and no more" {
  packing = packing_of("pegs A B C D\ndisks 32")
  position: Position = [[], [], [], List.filled_by(32, i => 32 - i)]
  expect packing.pack_covers(position) == u64.max_value()
  expect packing.unpack_covers(u64.max_value()) == position
  expect packing.pack(position) == u64.max_value() and packing.unpack(u64.max_value()) == position

  expect packing_of("pegs A B C D\ndisks 33") fails TooWide { bits: 66 }
  expect packing_of("pegs A B C\ndisks 22\noverhang 1") fails TooWide { bits: 66 }
}
