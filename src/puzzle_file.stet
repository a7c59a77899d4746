// Reads the text that describes a puzzle. README.md gives the format.
//
// It makes no list of the lines or of their words, which would take many times the text's memory.
part proofs/puzzle_file

import ./distance { Board, fits, has_every_disk, has_no_repeats, is_legal, start_of }
import ./footprint { Footprint }
import ./puzzle { DiskCount, Link, Peg, Position, Puzzle, SizeBits, max_disks }

// `line_number` is none if no single line is at fault.
pub data Mistake { message: Text, line_number: Int? = none }

type Line { number: Int, keyword: Str, arguments: Str }

// Leaves out comments and blank lines.
type Lines { rest: Str?, number: Int = 0 }

// Some editors add a byte-order mark to a file that has one already.
fn Lines.new(text: Str) -> Lines {
  Lines { rest: text.trim_prefix("\u{feff}").trim_prefix("\u{feff}") }
}

Lines is Iterator {
  fn next(edit self) -> Line? {
    loop {
      (line, rest) = (try @rest).cut('\n')
      @rest = rest
      @number += 1
      (keyword, arguments) = first_word(line.cut('#').0) else continue
      return Line { number: @number, keyword, arguments }
    }
  }
}

// Also returns what follows it.
fn first_word(text: Str) -> (Str, Str)? {
  word = try text.words().first()
  (word, text.trim_start()[word.size..])
}

// Enough of a wrong word to find it by. It may be as long as the file.
const max_quoted_bytes = 200

fn quoted(word: Str) -> Text {
  "`{word.first_bytes(max_quoted_bytes)}{if word.size > max_quoted_bytes { "..." } else { "" }}`"
}

// Sizes up the puzzle that `parse` would build, even from a text with mistakes. A link counts each
// time that it's written, up to as many as the pegs can have.
pub fn measure(text: Str) -> Footprint {
  claim never allocates
  claim result.file_bytes == text.size

  var pegs: Size = 0, name_bytes: Size = 0, links: Size = 0, links_all = false
  for line in Lines.new(text) {
    for word in line.arguments.words() {
      if line.keyword == "pegs" {
        pegs += 1
        name_bytes += word.size
      } else if line.keyword == "link" {
        links += if word == "<->" { 2 } else { Int(word == "->") }
      }
    }

    if line.keyword == "link" and line.links_all() { links_all = true }
  }

  pairs = i128(pegs) * (pegs - 1)
  Footprint {
    file_bytes: text.size,
    pegs,
    name_bytes,
    links: if links_all { pairs } else { min(i128(links), pairs) },
  }
}

pub fn parse(text: Str) -> Puzzle {
  claim if succeeds {
    is_legal(result, start_of(result)) and has_every_disk(result, start_of(result))
  }

  claim if succeeds and result.goal is some(goal) {
    is_legal(result, Board { stacks: goal }) and has_every_disk(result, Board { stacks: goal })
  }

  names = read_peg_names(required_line(text, "pegs"))
  disks = DiskCount(required_line(text, "disks").only_number(1, max_disks))
  sizes = List.filled_by(disks, i => disks - i)
  var puzzle = Puzzle {
    pegs: names.map(name => Peg { name, holds: Set.of(sizes) }),
    disks,
    links: Set(),
    overhang: 0,
    gaps: Set.of(sizes),
    start: List.filled(names.size, List<Int>()),
  }

  var subjects = Set<Text>()
  for line in Lines.new(text) {
    invariant puzzle.disks == disks and positions_in_range(puzzle)

    apply(edit puzzle, line)
    subject = line.subject() else continue
    if subjects.has(subject) { fail line.mistake("there's already a line for `{subject}`") }
    subjects.add(subject)
  }

  if not Lines.new(text).any(line => line.keyword == "start") { puzzle.start[0] = sizes }
  check_position(puzzle, puzzle.start, "start")
  if puzzle.goal is some(goal) { check_position(puzzle, goal, "goal") }
  puzzle
}

fn required_line(text: Str, keyword: Str) -> Line {
  from text

  Lines.new(text).first_where(line => line.keyword == keyword)
    else fail Mistake { message: "there's no `{keyword}` line" }
}

fn Line.mistake(self, message: Str) -> Mistake {
  prefix = if @keyword == "goal" { "in the goal, " } else { "" }
  Mistake { message: prefix + message, line_number: @number }
}

// Returns what this line settles, or none if any number of such lines add up.
fn Line.subject(self) -> Text? {
  match @keyword {
    "link" => none
    "peg" | "start" | "goal" => "{@keyword} {try @arguments.words().first()}"
    else => @keyword
  }
}

fn read_peg_names(line: Line) -> List<Str> {
  names = line.arguments.words().list()
  if names.is_empty() { fail line.mistake("expected the names of the pegs") }
  var seen = Set<Text>()
  for name in names {
    if name is "->" | "<->" or name.chars.any(c => c.is_unsafe_to_print()) {
      fail line.mistake("a peg can't be called `{name}`")
    }

    if seen.has(name) { fail line.mistake("two pegs are called `{name}`") }
    seen.add(name)
  }

  names
}

// Whether a position has a stack for each peg, of disks that the puzzle has.
spec fn is_in_range(puzzle: Puzzle, position: Position) -> Bool {
  position.size == puzzle.pegs.size and every stack in position {
    every disk in stack { 1 <= disk <= puzzle.disks }
  }
}

spec fn positions_in_range(puzzle: Puzzle) -> Bool {
  is_in_range(puzzle, puzzle.start) and if puzzle.goal is some(goal) { is_in_range(puzzle, goal) }
}

fn apply(edit puzzle: Puzzle, line: Line) {
  claim puzzle.disks == old puzzle.disks
  claim if positions_in_range(old puzzle) { positions_in_range(puzzle) }

  match line.keyword {
    "pegs" | "disks" => {}  // They were read first, since the other lines depend on them.
    "link" => add_links(edit puzzle, line)
    "overhang" => puzzle.overhang = min(line.only_number(0, max_disks), puzzle.disks - 1)
    "gaps" => puzzle.gaps = line.size_set(line.arguments, puzzle.disks)
    "peg" => {
      malformed = line.mistake("expected `peg NAME holds SIZES`")
      (name, rest) = first_word(line.arguments) else fail malformed
      ("holds", sizes) = first_word(rest) else fail malformed
      peg = line.peg_named(name, puzzle)
      puzzle.pegs[peg].holds = line.size_set(sizes, puzzle.disks)
    }
    "start" => {
      (peg, stack) = line.peg_and_stack(puzzle)
      puzzle.start[peg] = stack
    }
    "goal" => {
      (peg, stack) = line.peg_and_stack(puzzle)
      var goal = puzzle.goal.take() else List.filled(puzzle.pegs.size, List<Int>())
      goal[peg] = stack
      puzzle.goal = goal
    }
    else => fail line.mistake("unknown keyword {quoted(line.keyword)}")
  }
}

// Reads `link all`, or a chain such as `link A -> B <-> C`. Either may end as in `for 1..2`.
fn add_links(edit puzzle: Puzzle, line: Line) {
  (chain, list) = line.cut_at_for()
  if line.links_all() {
    sizes = line.carried(list, puzzle.disks)
    for from in 0..puzzle.pegs.size {
      for to in 0..puzzle.pegs.size {
        if from != to { puzzle.add_link(Link { from, to }, sizes) }
      }
    }

    return
  }

  malformed = line.mistake("expected `link all`, or pegs with ` -> ` or ` <-> ` between them")
  word_count = chain.words().count()
  if word_count < 3 or word_count % 2 == 0 { fail malformed }
  sizes = line.carried(list, puzzle.disks)
  var words = chain.words()
  var from_name = words.next() else fail malformed
  while words.next() is some(arrow) and words.next() is some(to_name) {
    if arrow is not "->" | "<->" { fail malformed }
    from = line.peg_named(from_name, puzzle)
    to = line.peg_named(to_name, puzzle)
    if from == to { fail line.mistake("a link has to join two different pegs") }
    puzzle.add_link(Link { from, to }, sizes)
    if arrow == "<->" { puzzle.add_link(Link { from: to, to: from }, sizes) }
    from_name = to_name
  }
}

fn Line.links_all(self) -> Bool { @cut_at_for().0.trim() == "all" }

// Returns the parts of a `link` line before and after its `for`. That word only counts in an
// arrow's place, since a peg may be called `for` too.
fn Line.cut_at_for(self) -> (Str, Str?) {
  var rest = @arguments
  while first_word(rest) is some((_, after_peg)) and first_word(after_peg) is some((word, after)) {
    if word == "for" {
      return (@arguments[..@arguments.size - after_peg.size], after)
    }

    rest = after
  }

  (@arguments, none)
}

// With no list, a link carries every disk.
fn Line.carried(self, list: Str?, disks: DiskCount) -> SizeBits {
  words = list else return u64.max_value()
  var sizes: SizeBits = 0
  for size in @size_set(words, disks) { sizes |= u64(1) << (size - 1) }
  sizes
}

fn Line.peg_named(self, name: Str, puzzle: Puzzle) -> Size {
  puzzle.pegs.find_where(peg => peg.name == name)
    else fail @mistake("no peg is called {quoted(name)}")
}

fn Line.only_number(self, low: Int, high: Int) -> Int {
  if @arguments.words().count() != 1 { fail @mistake("expected one number") }
  @number_in(@arguments.trim(), low, high)
}

fn Line.number_in(self, word: Str, low: Int, high: Int) -> Int {
  if word.parse_digits(10) is some(number) and low <= number <= high { return number }
  fail @mistake("expected a number from {low} to {high}, and not {quoted(word)}")
}

fn Line.size_set(self, words: Str, disks: DiskCount) -> Set<Int> {
  if first_word(words) is none { fail @mistake("expected some sizes") }
  var sizes = Set<Int>()
  for word in words.words() { sizes.extend(@sizes(word, disks)) }
  sizes
}

fn Line.peg_and_stack(self, puzzle: Puzzle) -> (Size, List<Int>) {
  (name, sizes) = first_word(@arguments) else fail @mistake("expected `{@keyword} NAME SIZES`")
  (@peg_named(name, puzzle), @stack(sizes, puzzle.disks))
}

fn Line.stack(self, words: Str, disks: DiskCount) -> List<Int> {
  claim if succeeds {
    every disk in result { 1 <= disk <= disks }
  }

  if first_word(words) is none { fail @mistake("expected some sizes") }
  if words.trim() == "all" { return List.filled_by(disks, i => disks - i) }
  var stack = List<Int>()
  for word in words.words() {
    stack.append(@sizes(word, disks))
    if stack.size > max_disks { break }
  }

  if stack.size > max_disks or stack.any(disk => disk > disks) {
    fail @mistake("there are only {disks} disks")
  }

  stack
}

// Reads a word such as `3`, `1..5`, `5..1`, `odd` or `even`, and keeps its order.
fn Line.sizes(self, word: Str, disks: DiskCount) -> List<Int> {
  claim if succeeds {
    every size in result { size >= 1 }
  }

  var sizes = List<Int>()
  if word is "odd" | "even" {
    for size in reverse 1..disks + 1 {
      if (size % 2 == 1) == (word == "odd") { sizes.push(size) }
    }

    return sizes
  }

  (before, after) = word.cut_text("..")
  first = @number_in(before, 1, max_disks)
  last = @number_in(after else before, 1, max_disks)
  for step in 0..=(last - first).abs() { sizes.push(first + step * (last - first).sign()) }
  sizes
}

// The search relies on a legal start: it's why a disk may always go back to where it just came
// from.
fn check_position(puzzle: Puzzle, position: Position, name: Str) {
  proved require is_in_range(puzzle, position)
  claim if succeeds {
    is_legal(puzzle, Board { stacks: position })
      and has_every_disk(puzzle, Board { stacks: position })
  }

  for disk in 1..puzzle.disks + 1 {
    invariant every smaller in 1..disk { times_in(position, smaller) == 1 }

    times = position.sum(stack => stack.count(other => other == disk))
    if times != 1 {
      fail Mistake { message: "the {name} has disk {disk} {times} times" }
    }
  }

  proof once_each_has_no_repeats(Board { stacks: position })
  for peg, stack in position {
    // The earlier pegs' stacks obey the rules.
    invariant every earlier in 0..peg {
      every height, disk in position[earlier] {
        fits(puzzle, disk, earlier, position[earlier][..height])
      }
    }

    for height, disk in stack {
      invariant every lower in 0..height { fits(puzzle, stack[lower], peg, stack[..lower]) }

      refusal = puzzle.refusal(disk, peg, stack[..height]) else continue
      reason = match refusal {
        :not_held => "peg {puzzle.pegs[peg].name} doesn't hold disk {disk}"
        :too_large(below) => "disk {disk} is too large to be above disk {below}"
        :wrong_gap(below) => "disk {disk} may not touch disk {below}"
      }

      fail Mistake { message: "the {name} breaks the rules: {reason}" }
    }
  }
}
