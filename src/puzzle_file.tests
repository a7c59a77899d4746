import sim

fn links_of(lines: Str) -> List<(Int, Int)> {
  parse("pegs A B C\ndisks 1\n{lines}").links.map(link => (Int(link.from), Int(link.to))).sorted()
}

// Returns the mistake in a puzzle of three pegs and three disks, whose third line is `line`.
fn mistake_in(line: Str) -> Text {
  _ = parse("pegs A B C\ndisks 3\n{line}") catch e { return "{e.line_number else 0}: {e.message}" }
  "no mistake"
}

test "by default the disks start on the first peg, and follow the classic rule" {
  puzzle =
    parse("\u{feff}".repeat(each(1, 2)) + "# Hanoi\r\ndisks 3\r\n\r\n  pegs A B  # two of them\r\n")
  expect puzzle.start == [[3, 2, 1], []]
  expect puzzle.refusal(1, 1, [3]) is none
  expect puzzle.refusal(2, 1, [1]) == :too_large(1)
}

test "links go one way, unless they say otherwise" {
  expect links_of("") == []
  expect links_of("link A -> B <-> C\nlink A -> B") == [(0, 1), (1, 2), (2, 1)]
  expect links_of("link all") == [(0, 1), (0, 2), (1, 0), (1, 2), (2, 0), (2, 1)]
}

test "every kind of line" {
  puzzle = parse("""
    pegs left right
    disks 6
    link left -> right
    overhang 9
    gaps odd 4
    peg right holds 1..2 even
    start left 5 4..3
    start right 6 2 1
    """)
  expect puzzle.overhang == 5 and puzzle.gaps == Set.of([1, 3, 4, 5])
  expect puzzle.pegs[1].holds == Set.of([1, 2, 4, 6])
  expect puzzle.start == [[5, 4, 3], [6, 2, 1]]
}

test "a goal is written as a start is, and `all` is every disk" {
  pegs = "pegs A B all\ndisks 3\n"
  expect parse(pegs).goal is none
  expect parse(pegs + "goal all 3 1\ngoal A even").goal == [[2], [], [3, 1]]
  puzzle = parse(pegs + "start B all # of them\ngoal all all\r\n")
  expect puzzle.start == [[], [3, 2, 1], []] and puzzle.goal == [[], [], [3, 2, 1]]
  expect parse(pegs + "start A all") == parse(pegs)
}

test "a goal is checked by the rules of later lines" {
  expect mistake_in("goal C 2 3 1\noverhang 1") == "no mistake"
  expect mistake_in("goal C all\npeg C holds odd")
    == "0: the goal breaks the rules: peg C doesn't hold disk 2"
}

const stack_words: List<Text> = ["A", "B", "C", "D", "all", "odd", "1", "2", "3", "3..2", "4", "0"]

type Word = Int where 0 <= it < 12
type Words = List<Word> where it.size <= 4
type StackLines = List<Words> where 1 <= it.size <= 3

test "a goal is refused just when that start would be, and the message says so" (
  lines: StackLines,
) {
  texts = lines.map(words => words.map(word => stack_words[word]).join(" "))
  as_start = mistake_in(texts.map(text => "start {text}").join("\n"))
  as_goal = mistake_in(texts.map(text => "goal {text}").join("\n"))
  expect as_goal.replace("in the goal, ", "") == as_start.replace("start", "goal")
  expect as_goal == "no mistake" or as_goal.contains("goal")
}

test "the pegs and the disks have to be given" {
  expect parse("") fails Mistake { message: "there's no `pegs` line", .. }
  expect parse("pegs A") fails Mistake { message: "there's no `disks` line", .. }
  expect parse("pegs\ndisks 1") fails Mistake { line_number: some(1), .. }
  expect parse("pegs A A\ndisks 1") fails Mistake { message: "two pegs are called `A`", .. }
  expect parse("pegs A -> B\ndisks 1") fails Mistake { message: "a peg can't be called `->`", .. }
  expect parse(
    "pegs A\ndisks {each("0", "65", "-1", "x", "", "1 2", "99999999999999999999")}"
  ) fails Mistake { line_number: some(2), .. }
}

test mistake_in {
  "ring A"                => "3: unknown keyword `ring`"
  "disks 3"               => "3: there's already a line for `disks`"
  "start A 3\nstart A 2"  => "4: there's already a line for `start A`"
  "link A -> D"           => "3: no peg is called `D`"
  "link A -> A"           => "3: a link has to join two different pegs"
  "link A->B"             => "3: expected `link all`, or pegs with ` -> ` or ` <-> ` between them"
  "link A B C"            => "3: expected `link all`, or pegs with ` -> ` or ` <-> ` between them"
  "link all A"            => "3: expected `link all`, or pegs with ` -> ` or ` <-> ` between them"
  "\n# 4\n\toverhang 1 2" => "5: expected one number"
  "overhang"              => "3: expected one number"
  "gaps"                  => "3: expected some sizes"
  "gaps 0..2"             => "3: expected a number from 1 to 64, and not `0`"
  "peg A 1"               => "3: expected `peg NAME holds SIZES`"
  "start"                 => "3: expected `start NAME SIZES`"
  "start A 4..1"          => "3: there are only 3 disks"
  "start A odd odd"       => "0: the start has disk 1 2 times"
  "start A 3 2"           => "0: the start has disk 1 0 times"
  "start A 3 2 2 1"       => "0: the start has disk 2 2 times"
  "start A 3 1 2"         => "0: the start breaks the rules: disk 2 is too large to be above disk 1"
  "gaps 2"                => "0: the start breaks the rules: disk 2 may not touch disk 3"
  "peg A holds odd"       => "0: the start breaks the rules: peg A doesn't hold disk 2"
  "start A all 1"         => "3: expected a number from 1 to 64, and not `all`"
  "gaps all"              => "3: expected a number from 1 to 64, and not `all`"
  "goal"                  => "3: in the goal, expected `goal NAME SIZES`"
  "goal D all"            => "3: in the goal, no peg is called `D`"
  "goal C 4..1"           => "3: in the goal, there are only 3 disks"
  "goal C 3\ngoal C 2 1"  => "4: in the goal, there's already a line for `goal C`"
  "goal C 3 2"            => "0: the goal has disk 1 0 times"
  "goal B all\ngoal C 2"  => "0: the goal has disk 2 2 times"
  "goal C 2 3 1"          => "0: the goal breaks the rules: disk 3 is too large to be above disk 2"
}

test "only ASCII spaces separate words" {
  expect mistake_in(each("gaps ", "start A ") + "\u{a0}").contains("expected a number")
}

test "a stack is refused once it's taller than any puzzle's" {
  expect mistake_in("start A" + " 3..1".repeat(22)) == "3: there are only 3 disks"
}

test "a message has only the start of a very long word" {
  (start, long) = ("x".repeat(200), "x".repeat(201))
  expect mistake_in(start) == "3: unknown keyword `{start}`"
  expect mistake_in(each("", "link A -> ", "gaps ") + long).ends_with("`{start}...`")
}

test "comments and blank lines take no memory beyond their text" {
  short = "pegs A B C\ndisks 3\n"
  long = short + "\n# a comment\n".repeat(1000)
  expect sim.bytes_allocated(() => { _ = parse(long) })
    == sim.bytes_allocated(() => { _ = parse(short) })
}

type PegNumber = Int where 0 <= it < 4
type LinkLine = all | comment | one_way(PegNumber, PegNumber) | both_ways(PegNumber, PegNumber)

test "a puzzle is no larger than it was measured to be" (lines: List<LinkLine>) {
  names: List<Text> = ["A", "all", "pegs", "é"]
  var text = "disks 1\n"
  for line in lines {
    text.add(match line {
      :one_way(a, b) if a != b => "link {names[a]} -> {names[b]}\r\n"
      :both_ways(a, b) if a != b => "link {names[a]} <-> {names[b]} -> {names[a]}\n"
      :all => " link\tall# of them\n"
      else => "# pegs B C\n"
    })
  }

  text.add("pegs {names.join(" ")}")
  (size, puzzle) = (measure(text), parse(text))
  expect size.pegs == 4 and size.name_bytes == 10 and puzzle.links.size <= size.links <= 12
}

fn links_counted(lines: Str) -> i128 { measure("pegs A B C\n{lines}").links }

test links_counted {
  "link all\nlink all"             => 6
  "link A -> B <-> C # -> A"       => 3
  "link A -> B\nlink A -> B"       => 2
  "link A <-> B <-> C <-> A <-> B" => 6
  "start all"                      => 0
}
