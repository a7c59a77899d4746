import ./model
import ./puzzle { Position }
import ./puzzle_file

fn limit_of(rules: Str) -> Size? {
  undo_limit(puzzle_file.parse("pegs A B C D\ndisks 3\n{rules}"))
}

test limit_of {
  ""                                        => 0
  "link all"                                => 1
  "link A <-> B <-> C\ngaps odd"            => 1
  "link A -> B"                             => none
  "link A -> B -> C -> A"                   => none
  "link A -> B -> C -> A\noverhang 1"       => none
  "link A -> B -> C -> A\noverhang 2"       => 2
  "link A -> B -> C -> A\noverhang 2\ngaps 1" => none
  "link A -> B -> C -> D -> A\noverhang 2"  => 3
  "link A <-> B -> C -> A\npeg C holds 1"   => 2
  "link A <-> B -> C -> A\npeg C holds 1 2" => none
  "link all for 1..2"                       => 1
  "link A <-> B <-> C\nlink A <-> C for 2"  => 1
  "link A <-> B <-> C\nlink A -> C for 1"   => 2
  "link A <-> B <-> C\nlink A -> C for 2"   => none
  "link A -> B\nlink B -> A for 1..2"       => none
  "link A -> B -> C -> A\nlink A -> C -> B -> A for 2..3" => 2
  "link A -> B -> C for 1\nlink C -> A for 2" => none
}

// A disk may jump up to `reach` pegs forward, and step one back.
test "the limit is the longest way back, and is found in time, however many links there are" {
  (pegs, reach) = each((2, 1), (9, 4), (200, 10), (200, 199), (1000, 2))
  var puzzle = puzzle_file.parse("pegs {List.filled_by(pegs, peg => "{peg}").join(" ")}\ndisks 1")
  for from in 0..pegs {
    for to in max(from - 1, 0)..min(from + reach + 1, pegs) {
      if to != from { puzzle.links.add(Link { from, to }) }
    }
  }

  expect undo_limit(puzzle) == reach
}

test "no move of any position leads into a layer that may be discarded" (seed: u64) {
  // Most puzzles have a limit of 1 or none, so look for one of the rest too.
  wants_detour = each(false, true)
  var puzzle = model.random_puzzle(seed), tries: u64 = 0
  while wants_detour and (undo_limit(puzzle) else 0) < 2 {
    tries += 1
    puzzle = model.random_puzzle(seed +% tries)
  }

  var distances = Map<Position, Size>()
  for distance, layer in model.layers(puzzle) {
    for position in layer { distances[position] = distance }
  }

  limit = undo_limit(puzzle)
  for position, distance in distances {
    expect model.successors(puzzle, position).all(next => {
      not may_discard(distances.get(next) else panic("it's reachable"), distance, limit)
    })
  }
}
