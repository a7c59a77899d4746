// Answers a MoveTable's questions about the large disks, for one window after another. It tries
// each question on the first position that asks it, and remembers the answer for the rest.
import ./layout { Cell }
import ./move_table { MoveTable }
import ./puzzle { Link }

// An answer holds only in the window that has this first key.
type Answer<T> { window: u64, value: T }

pub type Explorer {
  exits: List<Answer<u64?>?>,  // the first key of the window that an exit leads to
  checks: List<Answer<Bool>?>,
}

pub fn Explorer.new(table: MoveTable) -> Explorer {
  Explorer {
    exits: List.filled(table.exits.subjects.size, none),
    checks: List.filled(table.checks.subjects.size, none),
  }
}

// Visits the positions that a cell's members lead to when a large disk moves.
pub inline fn Explorer.each_exit<E>(
  edit self,
  table: MoveTable,
  cell: Cell,
  visit: fn(Cell) fails E,
) {
  offset = table.layout.offset(cell.key)
  if cell.members & table.exits.askers[offset] == 0 { return }
  for question in table.exits.of_cell(offset) {
    members = cell.members & question.askers
    if members == 0 { continue }
    target = answer(edit @exits[question.number], table.layout.first_key(cell.key), () => {
      word = table.layout.word(cell.key, members.trailing_zeros())
      destination(table, word, table.exits.subjects[question.number])
    })

    if target is some(window) { visit(Cell { key: window | u64(offset), members }) }
  }
}

fn destination(table: MoveTable, word: u64, link: Link) -> u64? {
  move = try table.rules.follow(word, link, table.rules.all)
  if move.disk & table.layout.large == 0 { return none }
  if table.rules.has_gaps and not table.rules.is_legal(move.word, link.to) { return none }
  table.layout.window_of(move.word)
}

// Takes cells that moves within a window have reached, and leaves out the positions that break a
// rule. Returns how many cells still have members, which it puts first.
pub simd fn Explorer.keep_legal(edit self, table: MoveTable, edit cells: [Cell]) -> Size {
  if not table.rules.has_gaps and table.rules.overhang == 0 { return cells.size }
  var count: Size = 0
  for i in 0..cells.size {
    members = @legal_members(table, cells[i])
    cells[count] = Cell { key: cells[i].key, members }
    count += Int(members != 0)
  }

  count
}

inline fn Explorer.legal_members(edit self, table: MoveTable, cell: Cell) -> u64 {
  offset = table.layout.offset(cell.key)
  var members = cell.members & table.layout.possible[offset]
  if members & table.checks.askers[offset] == 0 { return members }
  for question in table.checks.of_cell(offset) {
    askers = members & question.askers
    if askers == 0 { continue }
    is_legal = answer(edit @checks[question.number], table.layout.first_key(cell.key), () => {
      word = table.layout.word(cell.key, askers.trailing_zeros())
      table.rules.is_legal(word, table.checks.subjects[question.number])
    })

    members &= if is_legal { members } else { ~askers }
  }

  members
}

inline fn answer<T: Plain>(edit known: Answer<T>?, window: u64, work_out: fn() -> T) -> T {
  if known is some(earlier) and earlier.window == window { return earlier.value }
  value = work_out()
  known = Answer { window, value }
  value
}
