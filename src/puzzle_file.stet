// Reads the text that describes a puzzle. README.md gives the format.
part proofs/puzzle_file

import ./distance { Board, fits, has_every_disk, has_no_repeats, is_legal, start_of }
import ./puzzle { DiskCount, Link, Peg, Position, Puzzle, max_disks }

// `line_number` is none if no single line is at fault.
pub data Mistake { message: Text, line_number: Int? = none }

type Line { number: Int, keyword: Str, arguments: List<Str> }

pub fn parse(text: Str) -> Puzzle {
  claim if succeeds {
    is_legal(result, start_of(result)) and has_every_disk(result, start_of(result))
  }

  lines = split_lines(text)
  names = read_peg_names(required_line(lines, "pegs"))
  disks = read_disk_count(required_line(lines, "disks"))
  sizes = List.filled_by(disks, i => disks - i)
  var puzzle = Puzzle {
    pegs: names.map(name => Peg { name, holds: Set.of(sizes) }),
    disks,
    links: Set(),
    overhang: 0,
    gaps: Set.of(sizes),
    start: List.filled(names.size, List<Int>()),
  }

  var subjects = Set<Text>()
  for line in lines {
    invariant puzzle.disks == disks and starts_in_range(puzzle)

    apply(edit puzzle, line)
    subject = line.subject() else continue
    if subjects.has(subject) { fail line.mistake("there's already a line for `{subject}`") }
    subjects.add(subject)
  }

  if not lines.any(line => line.keyword == "start") { puzzle.start[0] = sizes }
  check_start(puzzle)
  puzzle
}

// Leaves out comments and blank lines.
fn split_lines(text: Str) -> List<Line> {
  var lines = List<Line>()
  for index, line in text.trim_prefix("\u{feff}").lines() {
    words = line.cut('#').0.words().list()
    keyword = words.first() else continue
    lines.push(Line { number: index + 1, keyword, arguments: copy words[1..] })
  }

  lines
}

fn required_line(lines: [Line], keyword: Str) -> read Line {
  lines.first_where(line => line.keyword == keyword)
    else fail Mistake { message: "there's no `{keyword}` line" }
}

fn Line.mistake(self, message: Str) -> Mistake { Mistake { message, line_number: @number } }

// Returns what this line settles, or none if any number of such lines add up.
fn Line.subject(self) -> Text? {
  match @keyword {
    "link" => none
    "peg" | "start" => "{@keyword} {try @arguments.first()}"
    else => @keyword
  }
}

fn read_peg_names(line: Line) -> List<Str> {
  if line.arguments.is_empty() { fail line.mistake("expected the names of the pegs") }
  var seen = Set<Text>()
  for name in line.arguments {
    if name is "->" | "<->" or name.chars.any(c => c.is_unsafe_to_print()) {
      fail line.mistake("a peg can't be called `{name}`")
    }

    if seen.has(name) { fail line.mistake("two pegs are called `{name}`") }
    seen.add(name)
  }

  line.arguments
}

fn read_disk_count(line: Line) -> DiskCount {
  [word] = line.arguments else fail line.mistake("expected one number")
  DiskCount(line.number_in(word, 1, max_disks))
}

// Whether the start has a stack for each peg, of disks that the puzzle has.
spec fn starts_in_range(puzzle: Puzzle) -> Bool {
  puzzle.start.size == puzzle.pegs.size and every stack in puzzle.start {
    every disk in stack { 1 <= disk <= puzzle.disks }
  }
}

fn apply(edit puzzle: Puzzle, line: Line) {
  claim puzzle.disks == old puzzle.disks
  claim if starts_in_range(old puzzle) { starts_in_range(puzzle) }

  match line.keyword {
    "pegs" | "disks" => {}  // They were read first, since the other lines depend on them.
    "link" => add_links(edit puzzle, line)
    "overhang" => {
      [word] = line.arguments else fail line.mistake("expected one number")
      puzzle.overhang = min(line.number_in(word, 0, max_disks), puzzle.disks - 1)
    }
    "gaps" => puzzle.gaps = Set.of(line.sizes(line.arguments, puzzle.disks))
    "peg" => {
      [name, "holds", ..] = line.arguments else fail line.mistake("expected `peg NAME holds SIZES`")
      peg = line.peg_named(name, puzzle)
      puzzle.pegs[peg].holds = Set.of(line.sizes(line.arguments[2..], puzzle.disks))
    }
    "start" => {
      name = line.arguments.first() else fail line.mistake("expected `start NAME SIZES`")
      peg = line.peg_named(name, puzzle)
      stack = line.sizes(line.arguments[1..], puzzle.disks)
      if stack.any(disk => disk > puzzle.disks) {
        fail line.mistake("there are only {puzzle.disks} disks")
      }

      puzzle.start[peg] = stack
    }
    else => fail line.mistake("unknown keyword `{line.keyword}`")
  }
}

// Reads `link all`, or a chain such as `link A -> B <-> C`.
fn add_links(edit puzzle: Puzzle, line: Line) {
  words = line.arguments
  if words is ["all"] {
    for from in 0..puzzle.pegs.size {
      for to in 0..puzzle.pegs.size {
        if from != to { puzzle.links.add(Link { from, to }) }
      }
    }

    return
  }

  malformed = line.mistake("expected `link all`, or pegs with ` -> ` or ` <-> ` between them")
  if words.size < 3 or words.size % 2 == 0 { fail malformed }
  for at in 1..words.size by 2 {
    if words[at] is not "->" | "<->" { fail malformed }
    from = line.peg_named(words[at - 1], puzzle)
    to = line.peg_named(words[at + 1], puzzle)
    if from == to { fail line.mistake("a link has to join two different pegs") }
    puzzle.links.add(Link { from, to })
    if words[at] == "<->" { puzzle.links.add(Link { from: to, to: from }) }
  }
}

fn Line.peg_named(self, name: Str, puzzle: Puzzle) -> Size {
  puzzle.pegs.find_where(peg => peg.name == name) else fail @mistake("no peg is called `{name}`")
}

fn Line.number_in(self, word: Str, low: Int, high: Int) -> Int {
  if word.parse_digits(10) is some(number) and low <= number <= high { return number }
  fail @mistake("expected a number from {low} to {high}, and not `{word}`")
}

// Reads words such as `3`, `1..5`, `5..1`, `odd` and `even`, and keeps their order.
fn Line.sizes(self, words: [Str], disks: DiskCount) -> List<Int> {
  claim if succeeds {
    every size in result { size >= 1 }
  }

  if words.is_empty() { fail @mistake("expected some sizes") }
  var sizes = List<Int>()
  for word in words {
    if word is "odd" | "even" {
      for size in reverse 1..disks + 1 {
        if (size % 2 == 1) == (word == "odd") { sizes.push(size) }
      }

      continue
    }

    (before, after) = word.cut_text("..")
    first = @number_in(before, 1, max_disks)
    last = @number_in(after else before, 1, max_disks)
    for step in 0..=(last - first).abs() { sizes.push(first + step * (last - first).sign()) }
  }

  sizes
}

// The search relies on this: it's why a disk may always go back to where it just came from.
fn check_start(puzzle: Puzzle) {
  proved require starts_in_range(puzzle)
  claim if succeeds {
    is_legal(puzzle, start_of(puzzle)) and has_every_disk(puzzle, start_of(puzzle))
  }

  for disk in 1..puzzle.disks + 1 {
    invariant every smaller in 1..disk { times_in(puzzle.start, smaller) == 1 }

    times = puzzle.start.sum(stack => stack.count(other => other == disk))
    if times != 1 {
      fail Mistake { message: "the start has disk {disk} {times} times" }
    }
  }

  proof once_each_has_no_repeats(start_of(puzzle))
  for peg, stack in puzzle.start {
    invariant every earlier in 0..peg {
      every height, disk in puzzle.start[earlier] {
        fits(puzzle, disk, earlier, puzzle.start[earlier][..height])
      }
    }

    for height, disk in stack {
      invariant every lower in 0..height { fits(puzzle, stack[lower], peg, stack[..lower]) }

      refusal = puzzle.refusal(disk, peg, stack[..height]) else continue
      reason = match refusal {
        :not_held => "peg {puzzle.pegs[peg].name} doesn't hold disk {disk}"
        :too_large(below) => "disk {disk} is too large to be above disk {below}"
        :wrong_gap(below) => "disk {disk} may not touch disk {below}"
      }

      fail Mistake { message: "the start breaks the rules: {reason}" }
    }
  }
}
