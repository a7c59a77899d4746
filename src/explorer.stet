// Answers a MoveTable's questions about the large disks, for one window after another. It tries
// each question on the first position that asks it, and remembers the answer for the rest.
import ./layout { Cell, each_bit }
import ./move_table { MoveTable }
import ./puzzle { Link }
import ./symmetry { Swap }

// An answer holds only during one visit to a window, which the Explorer counts.
type Answer<T> { visit: u64, value: T }

// Some consecutive items of a list.
type Range { start: Size, end: Size }

// An exit leads to the window with this first key, once these twins have been swapped.
type Landing { window: u64, swaps: Range }

pub type Explorer {
  exits: List<Answer<Range>?>,  // each exit's landings
  checks: List<Answer<Bool>?>,
  landings: List<Landing> = [],
  swaps: List<Swap> = [],
  visits: u64 = 0,
}

pub fn Explorer.new(table: MoveTable) -> Explorer {
  Explorer {
    exits: List.filled(table.exits.subjects.size, none),
    checks: List.filled(table.checks.subjects.size, none),
  }
}

// Adds the positions that the cells of one window lead to when a large disk moves, as they are in
// leading windows. It stops early once `out` has `max_size` cells, and returns how many of `cells`
// it has dealt with.
pub simd fn Explorer.add_exits(
  edit self,
  table: MoveTable,
  cells: [Cell],
  edit out: List<Cell>,
  max_size: Size,
) -> Size {
  @visits += 1
  @landings.clear()
  @swaps.clear()
  askers = table.exits.askers[..]
  offset_mask = table.layout.offset_mask
  for i, cell in cells {
    if cell.members & askers[Int(cell.key & offset_mask)] == 0 { continue }
    if out.size >= max_size { return i }
    @add_exits_of(table, cell, edit out)
  }

  cells.size
}

inline fn Explorer.add_exits_of(edit self, table: MoveTable, cell: Cell, edit out: List<Cell>) {
  offset = table.layout.offset(cell.key)
  for question in table.exits.of_cell(offset) {
    members = cell.members & question.askers
    if members == 0 { continue }
    landings = if @exits[question.number] is some(known) and known.visit == @visits {
      known.value
    } else {
      @try_exit(table, question.number, table.layout.word(cell.key, members.trailing_zeros()))
    }

    for landing in @landings[landings.start..landings.end] {
      swaps = @swaps[landing.swaps.start..landing.swaps.end]
      arrival = Cell { key: u64(offset), members }
      moved = if swaps.is_empty() { arrival } else { swapped(table, arrival, swaps) }
      out.push(Cell { key: landing.window | moved.key, members: moved.members })
    }
  }
}

fn Explorer.try_exit(edit self, table: MoveTable, number: Size, word: u64) -> Range {
  start = @landings.size
  @add_landings(table, word, table.exits.subjects[number])
  landings = Range { start, end: @landings.size }
  @exits[number] = Answer { visit: @visits, value: landings }
  landings
}

fn Explorer.add_landings(edit self, table: MoveTable, word: u64, link: Link) {
  rules = table.rules
  large = table.layout.large

  // The window also has this position with the two twins swapped, and its move has the same result.
  if table.symmetry.unused_before(rules, word, link.to, large) is not none { return }
  move = rules.follow(word, link, rules.all) else return
  if move.disk & large == 0 or (rules.has_gaps and not rules.is_legal(move.word, link.to)) {
    return
  }

  @add_landing(table, move.word, @swaps.size)

  // If the last large disk has left a peg, then in windows that aren't kept, it has left each of
  // that peg's unused twins. Those moves all land here too.
  if rules.stack(move.word, link.from, large) != 0 { return }
  table.symmetry.each_unused_twin(rules, move.word, link.from, large, twin => {
    @swaps.push(Swap { a: link.from, b: twin })
    @add_landing(table, move.word, @swaps.size - 1)
  })
}

fn Explorer.add_landing(edit self, table: MoveTable, word: u64, first_swap: Size) {
  leading =
    table.symmetry.put_in_order(table.rules, word, table.layout.large, swap => @swaps.push(swap))
  swaps = Range { start: first_swap, end: @swaps.size }
  @landings.push(Landing { window: table.layout.window_of(leading), swaps })
}

// Swaps pegs in a cell whose key is just its offset.
fn swapped(table: MoveTable, cell: Cell, swaps: [Swap]) -> Cell {
  layout = table.layout
  var middle = layout.middle_part(layout.offset(cell.key)), members: u64 = 0
  for swap in swaps { middle = swap.apply(table.rules, middle, layout.middle) }
  each_bit(cell.members, bit => {
    var small = layout.small_part(bit)
    for swap in swaps { small = swap.apply(table.rules, small, layout.small) }
    members |= u64(1) << (layout.bit_of(small) else panic("twins have the same rules"))
  })

  Cell { key: u64(layout.offset_of(middle) else panic("twins have the same rules")), members }
}

// Takes the cells that moves within one window have reached, and leaves out the positions that
// break a rule. Returns how many cells still have members, which it puts first.
pub simd fn Explorer.keep_legal(edit self, table: MoveTable, edit cells: [Cell]) -> Size {
  if not table.rules.has_gaps and table.rules.overhang == 0 { return cells.size }
  @visits += 1
  var count: Size = 0
  for i in 0..cells.size {
    members = @legal_members(table, cells[i])
    cells[count] = Cell { key: cells[i].key, members }
    count += Int(members != 0)
  }

  count
}

inline fn Explorer.legal_members(edit self, table: MoveTable, cell: Cell) -> u64 {
  offset = table.layout.offset(cell.key)
  var members = cell.members & table.layout.possible[offset]
  if members & table.checks.askers[offset] == 0 { return members }
  for question in table.checks.of_cell(offset) {
    askers = members & question.askers
    if askers == 0 { continue }
    is_legal = answer(edit @checks[question.number], @visits, () => {
      word = table.layout.word(cell.key, askers.trailing_zeros())
      table.rules.is_legal(word, table.checks.subjects[question.number])
    })

    members &= if is_legal { members } else { ~askers }
  }

  members
}

inline fn answer<T: Plain>(edit known: Answer<T>?, visit: u64, work_out: fn() -> T) -> T {
  if known is some(earlier) and earlier.visit == visit { return earlier.value }
  value = work_out()
  known = Answer { visit, value }
  value
}
