import ./model
import ./puzzle_file

// Returns how many windows a position stands for, when its four large disks are on B, C, D and E.
fn copies_of(rules_text: Str) -> u64 {
  puzzle = puzzle_file.parse("pegs A B C D E\ndisks 4\n{rules_text}")
  rules = Rules.new(puzzle)
  Symmetry.new(puzzle).copies(rules, rules.packing.pack([[], [4], [3], [2], [1]]), rules.all)
}

test copies_of {
  "link all"                                     => 24
  "link all\nstart A 4 3\nstart C 2 1"           => 6
  "link all\npeg B holds 4\npeg C holds 1..3"    => 2
  "link B <-> A <-> C\nlink D <-> A <-> E"       => 24
  "link A -> B -> D -> A -> C -> D\nlink D -> E" => 2
  "link A -> B -> C -> D -> E -> A"              => 1
  "link all for odd"                             => 24
  "link all for 1\nlink A -> B"                  => 6
  "link all for 1\nlink B <-> C for 2"           => 4
  "link all for 1\nlink B -> C for 2"            => 2
  "link A -> B for 1\nlink A -> C for 2"         => 2
  "link A -> B -> C\nlink A -> C"                => 2
  "link A -> B\nlink C -> A -> D -> A -> E -> B" => 1
}

test "the leading positions of a layer stand for all of it" (seed: u64, small: u8) {
  puzzle = model.random_puzzle(seed)
  rules = Rules.new(puzzle)
  symmetry = Symmetry.new(puzzle)
  large = rules.all - rules.smallest_disks(Int(small) % (puzzle.disks + 1))
  for layer in model.layers(puzzle) {
    words = Set.of(layer.map(position => rules.packing.pack(position)))
    leading = Set.of(words.map(word => symmetry.put_in_order(rules, word, large, _ => {})))
    expect words.has_all(leading)
    expect leading.keys().sum(word => Int(symmetry.copies(rules, word, large))) == layer.size
  }
}
