// Answers a MoveTable's questions about the large disks, for one window after another. It tries
// each question on just one of the positions that ask it.
import ./bit_moves
import ./layout { Cell }
import ./move_table { MoveTable }
import ./questions { Question }
import ./rules { Lane }
import ./symmetry { Swap }

// With more exits than this in a cell, it pays to look up just those from the large disks' pegs.
const few_questions = 24

// A check's answer holds only in the window with this first key.
type Answer { window: u64, is_legal: Bool }

pub type Explorer {
  askers: List<List<Cell>>,  // for each exit, the current window's cells that ask about it
  asked: List<Int> = [],     // the exits that have any
  swaps: List<Swap> = [],
  members: List<u64> = [],  // room to swap pegs in
  checks: List<Answer?>,
}

pub fn Explorer.new(table: MoveTable) -> Explorer {
  Explorer {
    askers: List.filled(table.exits.subjects.size, []),
    checks: List.filled(table.checks.subjects.size, none),
  }
}

// Adds the positions that the cells of one window lead to when a large disk moves, as they are in
// leading windows. There can be hundreds for each cell, so it leaves out the rest once `out` has
// more than `max_size`.
pub inline fn Explorer.add_exits(
  edit self,
  table: MoveTable,
  cells: [Cell],
  edit out: List<Cell>,
  max_size: Size,
) {
  claim out.size <= max(old out.size, max_size + 1)

  askers = table.exits.askers[..]
  offset_mask = table.layout.offset_mask
  for cell in cells {
    if cell.members & askers[Int(cell.key & offset_mask)] != 0 { @ask_about_exits(table, cell) }
  }

  while @asked.pop() is some(number) { @follow_exit(table, number, edit out, max_size) }
}

fn Explorer.ask_about_exits(edit self, table: MoveTable, cell: Cell) {
  questions = table.exits.of_cell(table.layout.offset(cell.key))
  if questions.size <= few_questions {
    for question in questions { @ask(question, cell) }
    return
  }

  word = table.layout.large_part(cell.key)
  table.rules.each_peg_with(word, table.layout.large, peg => {
    for question in questions[questions.partition_point(question => Int(question.peg) < peg)..] {
      if Int(question.peg) != peg { break }
      @ask(question, cell)
    }
  })
}

inline fn Explorer.ask(edit self, question: Question, cell: Cell) {
  members = cell.members & question.askers
  if members == 0 { return }
  edit askers = @askers[Int(question.number)]
  if askers.is_empty() { @asked.push(Int(question.number)) }
  askers.push(Cell { key: cell.key, members })
}

simd fn Explorer.follow_exit(
  edit self,
  table: MoveTable,
  number: Int,
  edit out: List<Cell>,
  max_size: Size,
) {
  claim out.size <= max(old out.size, max_size + 1)

  sample = @askers[number][0]
  link = table.exits.subjects[number]
  word = table.layout.word(sample.key, sample.members.trailing_zeros())
  if destination(table, word, link) is some(moved) {
    @swaps.clear()
    @land(table, number, moved, edit out, max_size)

    // If the last large disk has left a peg, then in windows that aren't kept, it has left each of
    // that peg's unused twins. Those moves all land here too.
    if table.rules.stack(moved, link.from, table.layout.large) == 0 {
      table.symmetry.each_unused_twin(table.rules, moved, link.from, table.layout.large, twin => {
        @swaps.clear()
        @swaps.push(Swap.of(link.from, twin))
        @land(table, number, moved, edit out, max_size)
      })
    }
  }

  @askers[number].clear()
}

fn destination(table: MoveTable, word: u64, link: Lane) -> u64? {
  rules = table.rules

  // The window also has this position with the two twins swapped, and its move has the same result.
  if table.symmetry.unused_before(rules, word, link.to, table.layout.large) is not none {
    return none
  }

  move = try rules.follow(word, link, rules.all)
  if move.disk & table.layout.large == 0 { return none }
  if rules.has_gaps and not rules.is_legal(move.word, link.to) { return none }
  move.word
}

// Adds an exit's askers, as they are in the leading window that stands for that of `word`. It makes
// any `swaps` before those that take them there.
simd fn Explorer.land(
  edit self,
  table: MoveTable,
  number: Int,
  word: u64,
  edit out: List<Cell>,
  max_size: Size,
) {
  claim out.size <= max(old out.size, max_size + 1)

  if out.size > max_size { return }
  layout = table.layout
  leading = table.symmetry.put_in_order(table.rules, word, layout.large, swap => @swaps.push(swap))
  window = layout.window_of(leading)
  start = out.size
  out.extend(@askers[number].first_items(max_size + 1 - start))
  edit landed = out[start..]
  for edit cell in landed { cell.key = window | (cell.key & layout.offset_mask) }
  if @swaps.is_empty() or layout.shape.window_disks == 0 { return }

  bit_moves.make_room(edit @members, landed.size)
  for i, cell in landed { @members[i] = cell.members }
  for swap in @swaps {
    swapped = table.swapped(swap)
    swapped.bits.apply(edit @members, landed.size)
    for edit cell in landed {
      cell.key = window | u64(swapped.offsets[layout.offset(cell.key)])
    }
  }

  for i, edit cell in landed { cell.members = @members[i] }
}

// Takes the cells that moves within one window have reached, and leaves out the positions that
// break a rule. Returns how many cells still have members, which it puts first.
pub inline fn Explorer.keep_legal(edit self, table: MoveTable, edit cells: [Cell]) -> Size {
  if table.rules.is_classic() or cells.is_empty() { cells.size } else { @screen(table, edit cells) }
}

simd fn Explorer.screen(edit self, table: MoveTable, edit cells: [Cell]) -> Size {
  possible = table.layout.possible[..]
  offset_mask = table.layout.offset_mask
  var count = keep_members(edit cells, cell => cell.members & possible[Int(cell.key & offset_mask)])
  if table.needs_checks(cells[0].key) {
    count = keep_members(edit cells[..count], cell => @checked_members(table, cell))
  }

  count
}

inline fn keep_members(edit cells: [Cell], kept: fn(Cell) -> u64) -> Size {
  var count: Size = 0
  for i in 0..cells.size {
    members = kept(cells[i])
    cells[count] = Cell { key: cells[i].key, members }
    count += Int(members != 0)
  }

  count
}

inline fn Explorer.checked_members(edit self, table: MoveTable, cell: Cell) -> u64 {
  offset = table.layout.offset(cell.key)
  window = table.layout.first_key(cell.key)
  var members = cell.members
  for question in table.checks.of_cell(offset) {
    edit answer = @checks[Int(question.number)]
    is_legal = if answer is some(known) and known.window == window {
      known.is_legal
    } else {
      if members & question.askers == 0 { continue }
      word = table.layout.word(cell.key, (members & question.askers).trailing_zeros())
      found = table.rules.is_legal(word, Int(question.peg))
      answer = Answer { window, is_legal: found }
      found
    }

    members &= ~(question.askers & (u64(is_legal) -% 1))
  }

  members
}
