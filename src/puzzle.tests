const example = Puzzle {
  pegs: [Peg { name: "A", holds: Set.of([1, 2, 3, 4]) }, Peg { name: "B", holds: Set.of([1]) }],
  disks: 4,
  links: Set(),
  overhang: 1,
  gaps: Set.of([1, 2]),
  start: [[4, 3, 2, 1], []],
}

test "an empty peg takes just the disks that it holds" {
  expect example.refusal(1, 1, []) is none
  expect example.refusal(2, 1, []) == :not_held
}

test "the overhang is measured from the smallest disk beneath, and not from the top one" {
  expect example.refusal(2, 0, [1]) is none
  expect example.refusal(3, 0, [1, 2]) == :too_large(1)
}

test "the gap is measured from the top disk alone" {
  expect example.refusal(1, 0, [4]) == :wrong_gap(4)
  expect example.refusal(1, 0, [4, 3]) is none
}

expect example.describe([[3, 4, 2], [1]]) == ["A: 3 4 2", "B: 1"]
expect example.describe(example.start) == ["A: 4 3 2 1", "B:"]

const forward = Link { from: 0, to: 1 }

fn with_link(lists: [SizeBits]) -> Puzzle {
  var puzzle = example
  for sizes in lists { puzzle.add_link(forward, sizes) }
  puzzle
}

test "a link carries each disk that it was ever given, and only one way" {
  puzzle = with_link([0b0001, 0b0100, 0])
  expect [1, 2, 3, 4].filter(disk => puzzle.bars(forward, disk)) == [2, 4]
  expect puzzle.links == Set.of([forward])
}

test "a link for every disk is a plain link, and one for none is no link" {
  plain = Puzzle { ..example, links: Set.of([forward]) }
  expect with_link([0b1111]) == plain and with_link([0b0011, 0b11100]) == plain
  expect with_link([u64.max_value(), 0b0001]) == plain
  expect with_link([0b110000]) == example
}
