import sim

fn links_of(lines: Str) -> List<(Int, Int)> {
  parse("pegs A B C\ndisks 1\n{lines}").links.map(link => (Int(link.from), Int(link.to))).sorted()
}

// Returns the mistake in a puzzle of three pegs and three disks, whose third line is `line`.
fn mistake_in(line: Str) -> Text {
  _ = parse("pegs A B C\ndisks 3\n{line}") catch e { return "{e.line_number else 0}: {e.message}" }
  "no mistake"
}

test "by default the disks start on the first peg, and follow the classic rule" {
  puzzle =
    parse("\u{feff}".repeat(each(1, 2)) + "# Hanoi\r\ndisks 3\r\n\r\n  pegs A B  # two of them\r\n")
  expect puzzle.start == [[3, 2, 1], []]
  expect puzzle.refusal(1, 1, [3]) is none
  expect puzzle.refusal(2, 1, [1]) == :too_large(1)
}

test "links go one way, unless they say otherwise" {
  expect links_of("") == []
  expect links_of("link A -> B <-> C\nlink A -> B") == [(0, 1), (1, 2), (2, 1)]
  expect links_of("link all") == [(0, 1), (0, 2), (1, 0), (1, 2), (2, 0), (2, 1)]
}

// Lists each link with the disks that it carries, in a puzzle of four disks.
fn carried_by(lines: Str) -> Text {
  puzzle = parse("pegs A for all\ndisks 4\n{lines}")
  puzzle.links
    .map(link => {
      disks = [1, 2, 3, 4].filter(disk => not puzzle.bars(link, disk)).map(disk => "{disk}")
      "{puzzle.pegs[link.from].name}>{puzzle.pegs[link.to].name}:{disks.join("")}"
    })
    .sorted()
    .join(" ")
}

test carried_by {
  "link A -> for"                             => "A>for:1234"
  "link A -> all for 2..1 4 # 3"              => "A>all:124"
  "link A -> all\tfor\todd\r\n"               => "A>all:13"
  "link A -> for <-> all for even"            => "A>for:24 all>for:24 for>all:24"
  "link for -> A for 3..64"                   => "for>A:34"
  "link all -> for for 1"                     => "all>for:1"
  "link all for 2"                            => "A>all:2 A>for:2 all>A:2 all>for:2 for>A:2 for>all:2"
  "link all for 5..64"                        => ""
  "link A <-> all for 1\nlink A -> all for 3" => "A>all:13 all>A:1"
  "link A -> all\nlink A <-> all for 3"       => "A>all:1234 all>A:3"
  "link A <-> all for 3\nlink A -> all"       => "A>all:1234 all>A:3"
}

test "a link may be for the largest of 64 disks, or for all the others" {
  (list, barred) = each(("64", 63), ("1..63", 1), ("1..64", 0))
  puzzle = parse("pegs A B\ndisks 64\nlink A -> B for {list}")
  link = Link { from: 0, to: 1 }
  expect puzzle.links.has(link) and puzzle.bars(link, 64) == (list == "1..63")
  expect List.filled_by(64, i => i + 1).count(disk => puzzle.bars(link, disk)) == barred
}

type ChainNumber = Int where 0 <= it < 4
type ListNumber = Int where 0 <= it < 7

// Each has the links or the disks that it names, in a puzzle of three pegs and three disks.
const chains: List<(Text, List<Text>)> = [
  ("A -> B", ["A -> B"]),
  ("B <-> A", ["A -> B", "B -> A"]),
  ("C -> A <-> B", ["C -> A", "A -> B", "B -> A"]),
  ("all", ["A -> B", "A -> C", "B -> A", "B -> C", "C -> A", "C -> B"]),
]

const lists: List<(Text, List<Int>)> = [
  ("", [1, 2, 3]),
  ("for 1", [1]),
  ("for odd", [1, 3]),
  ("for even 64", [2]),
  ("for 9..3", [3]),
  ("for 2 1..2", [1, 2]),
  ("for 4", []),
]

// Also returns each link and disk that the lines allow.
fn written(lines: [(ChainNumber, ListNumber)]) -> (Puzzle, Set<(Text, Int)>) {
  var text = "pegs A B C\ndisks 3\n", allowed = Set<(Text, Int)>()
  for (chain, list) in lines {
    text.add("link {chains[chain].0} {lists[list].0}\n")
    for link in chains[chain].1 { allowed.extend(lists[list].1.map(disk => (link, disk))) }
  }

  (parse(text), allowed)
}

test "two files are the same puzzle just when they let the same disks along the same links" (
  lines: List<(ChainNumber, ListNumber)>,
) {
  (puzzle, allowed) = written(lines)
  one_by_one = allowed.map(((link, disk)) => "link {link} for {disk}\n").reversed().join("")
  expect parse("pegs A B C\ndisks 3\n{one_by_one}") == puzzle
  for count in 0..lines.size {
    (shorter, fewer) = written(lines[..count])
    expect (shorter == puzzle) == (fewer == allowed)
  }
}

test "every kind of line is read" {
  puzzle = parse("""
    pegs left right
    disks 6
    link left -> right
    overhang 9
    gaps odd 4
    peg right holds 1..2 even
    start left 5 4..3
    start right 6 2 1
    """)
  expect puzzle.overhang == 5 and puzzle.gaps == Set.of([1, 3, 4, 5])
  expect puzzle.pegs[1].holds == Set.of([1, 2, 4, 6])
  expect puzzle.start == [[5, 4, 3], [6, 2, 1]]
}

test "a goal is written as a start is, and `all` is every disk" {
  pegs = "pegs A B all\ndisks 3\n"
  expect parse(pegs).goal is none
  expect parse(pegs + "goal all 3 1\ngoal A even").goal == [[2], [], [3, 1]]
  puzzle = parse(pegs + "start B all # of them\ngoal all all\r\n")
  expect puzzle.start == [[], [3, 2, 1], []] and puzzle.goal == [[], [], [3, 2, 1]]
  expect parse(pegs + "start A all") == parse(pegs)
}

test "a goal is checked by the rules of later lines" {
  expect mistake_in("goal C 2 3 1\noverhang 1") == "no mistake"
  expect mistake_in("goal C all\npeg C holds odd")
    == "0: the goal breaks the rules: peg C doesn't hold disk 2"
}

const stack_words: List<Text> = ["A", "B", "C", "D", "all", "odd", "1", "2", "3", "3..2", "4", "0"]

type Word = Int where 0 <= it < 12
type Words = List<Word> where it.size <= 4
type StackLines = List<Words> where 1 <= it.size <= 3

test "a goal is refused just when that start would be, and the message says so" (
  lines: StackLines,
) {
  texts = lines.map(words => words.map(word => stack_words[word]).join(" "))
  as_start = mistake_in(texts.map(text => "start {text}").join("\n"))
  as_goal = mistake_in(texts.map(text => "goal {text}").join("\n"))
  expect as_goal.replace("in the goal, ", "") == as_start.replace("start", "goal")
  expect as_goal == "no mistake" or as_goal.contains("goal")
}

test "the pegs and the disks have to be given" {
  expect parse("") fails Mistake { message: "there's no `pegs` line", .. }
  expect parse("pegs A") fails Mistake { message: "there's no `disks` line", .. }
  expect parse("pegs\ndisks 1") fails Mistake { line_number: some(1), .. }
  expect parse("pegs A A\ndisks 1") fails Mistake { message: "two pegs are called `A`", .. }
  expect parse("pegs A -> B\ndisks 1") fails Mistake { message: "a peg can't be called `->`", .. }
  expect parse(
    "pegs A\ndisks {each("0", "65", "-1", "x", "", "1 2", "99999999999999999999")}"
  ) fails Mistake { line_number: some(2), .. }
}

test mistake_in {
  "ring A"                 => "3: unknown keyword `ring`"
  "disks 3"                => "3: there's already a line for `disks`"
  "start A 3\nstart A 2"   => "4: there's already a line for `start A`"
  "link A -> D"            => "3: no peg is called `D`"
  "link A -> A"            => "3: a link has to join two different pegs"
  "link A->B"              => "3: expected `link all`, or pegs with ` -> ` or ` <-> ` between them"
  "link A B C"             => "3: expected `link all`, or pegs with ` -> ` or ` <-> ` between them"
  "link all A"             => "3: expected `link all`, or pegs with ` -> ` or ` <-> ` between them"
  "link A for 1"           => "3: expected `link all`, or pegs with ` -> ` or ` <-> ` between them"
  "link for 1"             => "3: expected `link all`, or pegs with ` -> ` or ` <-> ` between them"
  "link A -> for 1"        => "3: expected `link all`, or pegs with ` -> ` or ` <-> ` between them"
  "link A -> B -> for 1"   => "3: expected `link all`, or pegs with ` -> ` or ` <-> ` between them"
  "link A -> for"          => "3: no peg is called `for`"
  "link A -> B for # 1"    => "3: expected some sizes"
  "\nlink all for"         => "4: expected some sizes"
  "link A -> B for 0"      => "3: expected a number from 1 to 64, and not `0`"
  "link all for 1..65"     => "3: expected a number from 1 to 64, and not `65`"
  "link all for all"       => "3: expected a number from 1 to 64, and not `all`"
  "link all for 1 for 2"   => "3: expected a number from 1 to 64, and not `for`"
  "link A -> B for 1 -> C" => "3: expected a number from 1 to 64, and not `->`"
  "link A -> A for 9"      => "3: a link has to join two different pegs"
  "\n# 4\n\toverhang 1 2"  => "5: expected one number"
  "overhang"               => "3: expected one number"
  "gaps"                   => "3: expected some sizes"
  "gaps 0..2"              => "3: expected a number from 1 to 64, and not `0`"
  "peg A 1"                => "3: expected `peg NAME holds SIZES`"
  "start"                  => "3: expected `start NAME SIZES`"
  "start A 4..1"           => "3: there are only 3 disks"
  "start A odd odd"        => "0: the start has disk 1 2 times"
  "start A 3 2"            => "0: the start has disk 1 0 times"
  "start A 3 2 2 1"        => "0: the start has disk 2 2 times"
  "start A 3 1 2"          => "0: the start breaks the rules: disk 2 is too large to be above disk 1"
  "gaps 2"                 => "0: the start breaks the rules: disk 2 may not touch disk 3"
  "peg A holds odd"        => "0: the start breaks the rules: peg A doesn't hold disk 2"
  "start A all 1"          => "3: expected a number from 1 to 64, and not `all`"
  "gaps all"               => "3: expected a number from 1 to 64, and not `all`"
  "goal"                   => "3: in the goal, expected `goal NAME SIZES`"
  "goal D all"             => "3: in the goal, no peg is called `D`"
  "goal C 4..1"            => "3: in the goal, there are only 3 disks"
  "goal C 3\ngoal C 2 1"   => "4: in the goal, there's already a line for `goal C`"
  "goal C 3 2"             => "0: the goal has disk 1 0 times"
  "goal B all\ngoal C 2"   => "0: the goal has disk 2 2 times"
  "goal C 2 3 1"           => "0: the goal breaks the rules: disk 3 is too large to be above disk 2"
}

test "only ASCII spaces separate words" {
  expect mistake_in(each("gaps ", "start A ") + "\u{a0}").contains("expected a number")
}

test "a stack is refused once it's taller than any puzzle's" {
  expect mistake_in("start A" + " 3..1".repeat(22)) == "3: there are only 3 disks"
}

test "a message has only the start of a very long word" {
  (start, long) = ("x".repeat(200), "x".repeat(201))
  expect mistake_in(start) == "3: unknown keyword `{start}`"
  expect mistake_in(each("", "link A -> ", "gaps ") + long).ends_with("`{start}...`")
}

test "comments and blank lines take no memory beyond their text" {
  short = "pegs A B C\ndisks 3\n"
  long = short + "\n# a comment\n".repeat(1000)
  expect sim.bytes_allocated(() => { _ = parse(long) })
    == sim.bytes_allocated(() => { _ = parse(short) })
}

type PegNumber = Int where 0 <= it < 4
type LinkLine = all | comment | one_way(PegNumber, PegNumber) | both_ways(PegNumber, PegNumber)

test "a puzzle is no larger than it was measured to be" (lines: List<LinkLine>) {
  names: List<Text> = ["A", "all", "pegs", "é"]
  var text = "disks 1\n"
  for line in lines {
    text.add(match line {
      :one_way(a, b) if a != b => "link {names[a]} -> {names[b]}\r\n"
      :both_ways(a, b) if a != b => "link {names[a]} <-> {names[b]} -> {names[a]}\n"
      :all => " link\tall# of them\n"
      else => "# pegs B C\n"
    })
  }

  text.add("pegs {names.join(" ")}")
  (size, puzzle) = (measure(text), parse(text))
  expect size.pegs == 4 and size.name_bytes == 10 and puzzle.links.size <= size.links <= 12
}

fn links_counted(lines: Str) -> i128 { measure("pegs A B C\n{lines}").links }

test links_counted {
  "link all\nlink all"             => 6
  "link A -> B <-> C # -> A"       => 3
  "link A -> B\nlink A -> B"       => 2
  "link A <-> B <-> C <-> A <-> B" => 6
  "link all for 1"                 => 6
  "link A <-> B for 1 3"           => 2
  "start all"                      => 0
}
