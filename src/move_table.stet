// The moves of every cell of a window. They're worked out once, since all windows have the same.
//
// A move of a small disk stays in its cell, and changes a position's bit. A move of a middle disk
// is a *step* to the same bit of another cell. Both are found without looking at the large disks,
// so a *check* may rule out the result. A move of a large disk is an *exit*, to the same cell and
// bit of another window. explorer.stet works out the checks and the exits for each window.
import ./layout { Cell, Layout, Shape, each_sample, max_window_cells }
import ./puzzle { Link, Puzzle }
import ./symmetry { Symmetry }
import ./rules { Disks, Rules }

// With many links, windows are made smaller until the table is within this size.
const max_bytes = 1 << 20

pub type Offset = u16 where it < max_window_cells

// The positions in `masks[mask]` can step to the cell at `target`.
type Step { target: Offset, mask: MaskNumber }

const max_masks = 1024
type MaskNumber = u16 where it < max_masks

// A small disk's move takes each position in `movers` this many bits to the left.
type Rotation { movers: u64, by: u64 where it < 64 }

// How many cells' small disks are moved at once, in vectors.
const long_row = 32
const short_row = 8

// In any one window, all the positions that ask the same question get the same answer.
pub data Question { askers: u64, number: Size }

// Each cell's questions. A question is about a link or a peg, which is its subject.
pub type Questions<T> {
  pub readonly askers: List<u64>,  // for each cell, the positions that ask anything
  pub readonly subjects: List<T>,  // by the question's number
  starts: List<u32>,
  questions: List<Question>,
}

pub type MoveTable {
  pub readonly rules: Rules,
  pub readonly layout: Layout,
  pub readonly symmetry: Symmetry,
  pub readonly exits: Questions<Link>,
  pub readonly checks: Questions<Int>,
  pub readonly steps_per_cell: Size,
  pub readonly groups_reached: List<u64>,  // for each cell, a bit for each 64 that it may lead to
  rotations: List<Rotation>,
  steps: List<Step>,
  masks: Box<[u64; max_masks]>,
}

pub fn MoveTable.new(puzzle: Puzzle, rules: Rules, limit: Shape) -> MoveTable {
  symmetry = Symmetry.new(puzzle)
  var shape = limit
  loop {
    layout = Layout.new(rules, shape)
    if MoveTable.of(rules, layout, symmetry) is some(table) { return table }
    window_disks = layout.shape.window_disks - 1
    shape = Shape { cell_disks: min(layout.shape.cell_disks, window_disks), window_disks }
  }
}

// Returns none if the table would be too large, unless the windows have only one position.
fn MoveTable.of(rules: Rules, layout: Layout, symmetry: Symmetry) -> MoveTable? {
  footings = layout.footings(rules)
  groups = rules.links.map(link => link_groups(rules, layout, link))
  var exits = Asking<Link>.new(), checks = Asking<Int>.new()
  var masks = Set.of([u64(0)]), steps = List<Step>(), ends = List<Int>(), steps_per_cell = 0
  var groups_reached = List<u64>()
  for offset in 0..layout.possible.size {
    start = steps.size
    for i, link in rules.links {
      add_link(rules, layout, offset, link, groups[i], edit steps, edit masks, edit exits)
    }

    for peg, alike in footings { add_checks(rules, layout, offset, peg, alike, edit checks) }
    exits.end_cell()
    checks.end_cell()
    ends.push(steps.size)
    groups_reached.push(groups_of(offset, steps[start..]))
    steps_per_cell = max(steps_per_cell, steps.size - start)
    bytes = 4 * steps_per_cell * layout.possible.size + exits.bytes() + checks.bytes()
    if masks.size > max_masks or (bytes > max_bytes and layout.shape.window_disks > 0) {
      return none
    }
  }

  var mask_table = Box.of([u64(0); max_masks])
  mask_table[..masks.size].copy_from(masks.keys())
  MoveTable {
    rules,
    layout,
    symmetry,
    exits: exits.finish(),
    checks: checks.finish(),
    steps_per_cell,
    groups_reached,
    rotations: rotations(rules, layout),
    steps: padded(steps, ends, steps_per_cell),
    masks: mask_table,
  }
}

// Groups a cell's bits by the small disks that are on a link's two pegs. It leaves out those where
// one of these disks keeps any larger disk from using the link.
fn link_groups(rules: Rules, layout: Layout, link: Link) -> List<u64> {
  var groups = Map<(u64, u64), u64>()
  for bit in 0..layout.cell_size() {
    stacks = open_stacks(rules, layout.small_part(bit), link, layout.shape.cell_disks) else continue
    groups.get_or_insert(stacks, 0) |= u64(1) << bit
  }

  groups.values()
}

// Describes how the smallest `disks` are stacked on a link's two pegs, if larger ones may cover
// them.
inline fn open_stacks(rules: Rules, word: u64, link: Link, disks: Size) -> (u64, u64)? {
  source = rules.stack(word, link.from, rules.smallest_disks(disks))
  target = rules.stack(word, link.to, rules.smallest_disks(disks))
  if (source | target) & rules.uncoverable(disks) != 0 { return none }
  (source | rules.heights(word, source), target | rules.heights(word, target))
}

fn add_link(
  rules: Rules,
  layout: Layout,
  offset: Int,
  link: Link,
  groups: [u64],
  edit steps: List<Step>,
  edit masks: Set<u64>,
  edit exits: Asking<Link>,
) {
  each_sample(groups, layout.possible[offset], (group, bit) => {
    word = layout.word(u64(offset), bit)
    if rules.follow(word, link, layout.small | layout.middle) is some(move)
        and move.disk & layout.middle != 0
        and layout.offset_of(move.word) is some(target) {
      masks.add(group)
      if masks.size > max_masks { return }
      mask = masks.position(group) else panic("it was just added")
      steps.push(Step { target: Offset(target), mask: MaskNumber(mask) })
    }

    if layout.large != 0
        and open_stacks(rules, word, link, layout.shape.window_disks) is some(stacks) {
      exits.ask(group, link, stacks)
    }
  })
}

// A step or a small disk's move goes wrong if it takes a disk from under a large one, which leaves
// too few there, or if it puts a disk on a large one that it may not touch.
fn add_checks(
  rules: Rules,
  layout: Layout,
  offset: Int,
  peg: Int,
  groups: [u64],
  edit checks: Asking<Int>,
) {
  if layout.large == 0 or (rules.overhang == 0 and not rules.has_gaps) { return }
  uncoverable = rules.uncoverable(layout.shape.window_disks)
  each_sample(groups, layout.possible[offset], (group, bit) => {
    word = layout.word(u64(offset), bit)
    stack = rules.stack(word, peg, layout.small | layout.middle)
    if stack.count_ones() < rules.overhang or (rules.has_gaps and stack != 0) {
      checks.ask(group, peg, (rules.footing(word, stack, uncoverable), 0))
    }
  })
}

fn groups_of(offset: Int, steps: [Step]) -> u64 {
  var groups = u64(1) << (offset / 64)
  for step in steps { groups |= u64(1) << (Int(step.target) / 64) }
  groups
}

// Gives every cell as many steps, so that the loop over them is predictable.
fn padded(steps: [Step], ends: [Int], steps_per_cell: Size) -> List<Step> {
  var all = List<Step>(), start = 0
  all.reserve_exact(ends.size * steps_per_cell)
  for offset, end in ends {
    all.extend(steps[start..end])
    all.grow_to((offset + 1) * steps_per_cell, Step { target: Offset(offset), mask: 0 })
    start = end
  }

  all
}

fn rotations(rules: Rules, layout: Layout) -> List<Rotation> {
  var movers = [u64(0); 64]
  for bit in 0..layout.cell_size() {
    for link in rules.links {
      move = rules.follow(layout.small_part(bit), link, layout.small) else continue
      target = layout.bit_of(move.word) else continue
      movers[(target - bit).floor_mod(64)] |= u64(1) << bit
    }
  }

  List
    .filled_by(64, by => Rotation { movers: movers[by], by: u64(by) })
    .filter(rotation => rotation.movers != 0)
}

// Returns how many windows the one with this key stands for.
pub fn MoveTable.copies(self, key: u64) -> u64 {
  @symmetry.copies(@rules, @layout.large_part(key), @layout.large)
}

// Whether a position's window is one that the search keeps.
pub fn MoveTable.is_leading(self, word: u64) -> Bool {
  @symmetry.put_in_order(@rules, word, @layout.large, _ => {}) == word
}

// Makes a list long enough to pass to `move_small_disks` with this count.
pub inline fn make_room(edit members: List<u64>, count: Size) {
  if members.size < count + long_row { members.grow_to(count + long_row, 0) }
}

// Replaces each of the first `count` cells' members with the positions that they lead to when a
// small disk moves. It may overwrite some after those.
pub inline fn MoveTable.move_small_disks(self, edit members: [u64], count: Size) {
  var at = 0
  while count - at > short_row {
    rotate<long_row>(@rotations, edit members[at..at + long_row])
    at += long_row
  }

  if at < count {
    rotate<short_row>(@rotations, edit members[at..at + short_row])
  }
}

inline fn rotate<n>(rotations: [Rotation], edit members: [u64]) {
  require members.size == n

  var row = [u64(0); n], reached = [u64(0); n]
  for k in 0..n { row[k] = members[k] }
  for rotation in rotations {
    for k in 0..n {
      reached[k] |= (row[k] & rotation.movers).rotate_left(Int(rotation.by))
    }
  }

  for k in 0..n { members[k] = reached[k] }
}

// Calls `begin` with each cell's index, offset and members. Then it visits the cells that a middle
// disk's move may lead to from there, each with the members that arrive. Often there are none.
pub inline fn MoveTable.each_step(
  self,
  cells: [Cell],
  begin: fn(Int, Int, u64),
  visit: fn(Offset, u64),
) {
  // With a constant count, the inner loop is unrolled.
  match @steps_per_cell {
    2 => @each_of_steps(2, cells, begin, visit)
    3 => @each_of_steps(3, cells, begin, visit)
    4 => @each_of_steps(4, cells, begin, visit)
    6 => @each_of_steps(6, cells, begin, visit)
    8 => @each_of_steps(8, cells, begin, visit)
    10 => @each_of_steps(10, cells, begin, visit)
    12 => @each_of_steps(12, cells, begin, visit)
    else => @each_of_steps(@steps_per_cell, cells, begin, visit)
  }
}

inline fn MoveTable.each_of_steps(
  self,
  count: Size,
  cells: [Cell],
  begin: fn(Int, Int, u64),
  visit: fn(Offset, u64),
) {
  offset_mask = @layout.offset_mask
  steps = @steps[..]
  masks = @masks[..]
  for i, cell in cells {
    offset = Int(cell.key & offset_mask)
    members = cell.members
    begin(i, offset, members)
    row = steps[offset * count..offset * count + count]
    for k in 0..count { visit(row[k].target, members & masks[Int(row[k].mask)]) }
  }
}

pub inline fn Questions.of_cell<T>(self, offset: Int) -> [Question] {
  @questions[Int(@starts[offset])..Int(@starts[offset + 1])]
}

// Collects each cell's questions in turn. Two are the same if they have the same subject, and the
// window's disks are stacked there in the same way.
type Asking<T: Key> { all: Questions<T>, numbers: Map<(T, (u64, u64)), Size>, askers: u64 = 0 }

fn Asking.new<T: Key + Plain>() -> Asking<T> {
  Asking { all: Questions { askers: [], subjects: [], starts: [0], questions: [] }, numbers: Map() }
}

fn Asking.ask<T: Key + Plain>(edit self, askers: u64, subject: T, stacks: (u64, u64)) {
  number = @numbers.get_or_insert((subject, stacks), @all.subjects.size)
  if number == @all.subjects.size { @all.subjects.push(subject) }
  if @askers != 0 and @all.questions[@all.questions.size - 1].number == number {
    @all.questions[@all.questions.size - 1].askers |= askers
  } else {
    @all.questions.push(Question { askers, number })
  }

  @askers |= askers
}

fn Asking.end_cell<T: Key + Plain>(edit self) {
  @all.askers.push(replace(edit @askers, 0))
  @all.starts.push(u32(@all.questions.size))
}

// Each different question also takes room in the Map here, and for its answer on every core.
fn Asking.bytes<T: Key + Plain>(self) -> Int { 16 * @all.questions.size + 64 * @numbers.size }

fn Asking.finish<T: Key + Plain>(take self) -> Questions<T> { @all }
