const example = Puzzle {
  pegs: [Peg { name: "A", holds: Set.of([1, 2, 3, 4]) }, Peg { name: "B", holds: Set.of([1]) }],
  disks: 4,
  links: Set(),
  overhang: 1,
  gaps: Set.of([1, 2]),
  start: [[4, 3, 2, 1], []],
}

test "an empty peg takes just the disks that it holds" {
  expect example.refusal(1, 1, []) is none
  expect example.refusal(2, 1, []) == :not_held
}

test "the overhang is measured from the smallest disk beneath, and not from the top one" {
  expect example.refusal(2, 0, [1]) is none
  expect example.refusal(3, 0, [1, 2]) == :too_large(1)
}

test "the gap is measured from the top disk alone" {
  expect example.refusal(1, 0, [4]) == :wrong_gap(4)
  expect example.refusal(1, 0, [4, 3]) is none
}

expect example.describe([[3, 4, 2], [1]]) == ["A: 3 4 2", "B: 1"]
expect example.describe(example.start) == ["A: 4 3 2 1", "B:"]
