// The moves of every cell of a window. They're worked out once, since all windows have the same.
//
// A move of a small disk stays in its cell, and changes a position's bit. A move of a middle disk
// is a *step* to the same bit of another cell. Both are found without looking at the large disks,
// so a *check* may rule out the result. A move of a large disk is an *exit*, to the same cell and
// bit of another window. explorer.stet works out the checks and the exits for each window.
import ./bit_moves { BitMoves }
import ./layout { Cell, Layout, Shape, each_sample, max_window_cells }
import ./puzzle { Puzzle }
import ./questions { Asking, Questions, Stacks }
import ./rules { Disks, Lane, Rules }
import ./symmetry { Swap, Symmetry }

// With many links, windows are made smaller until the table is within this size.
const max_bytes = 1 << 20

pub type Offset = u16 where it < max_window_cells

// The positions in `masks[mask]` can step to the cell at `target`.
type Step { target: Offset, mask: MaskNumber }

const max_masks = 1024
type MaskNumber = u16 where it < max_masks

// Where a window's cells and a cell's bits go when two twins are swapped.
pub data Swapped { offsets: List<Offset>, bits: BitMoves }

pub type MoveTable {
  pub readonly rules: Rules,
  pub readonly layout: Layout,
  pub readonly symmetry: Symmetry,
  pub readonly exits: Questions<Lane>,
  pub readonly checks: Questions<Int>,
  pub readonly steps_per_cell: Size,
  pub readonly groups_reached: List<u64>,  // for each cell, a bit for each 64 that it may lead to
  pub readonly small_moves: BitMoves,
  swaps: Map<Swap, Swapped>,
  coverers: Disks,  // the large disks that may be above one of a window's own
  steps: List<Step>,
  masks: Box<[u64; max_masks]>,
}

pub fn MoveTable.new(puzzle: Puzzle, rules: Rules, limit: Shape) -> MoveTable {
  symmetry = Symmetry.new(puzzle)
  var shape = limit
  loop {
    layout = Layout.new(rules, shape)
    if MoveTable.of(rules, layout, symmetry) is some(table) { return table }
    window_disks = layout.shape.window_disks - 1
    shape = Shape { cell_disks: min(layout.shape.cell_disks, window_disks), window_disks }
  }
}

// Returns none if the table would be too large, unless the windows have only one position.
fn MoveTable.of(rules: Rules, layout: Layout, symmetry: Symmetry) -> MoveTable? {
  window_disks = layout.shape.window_disks
  needs_swaps = window_disks > 0 and layout.large != 0
  swap_bytes = if needs_swaps {
    symmetry.swap_count() * (2 * layout.possible.size + 256)
  } else {
    0
  }

  footings = layout.footings(rules)
  groups = rules.links.map(link => link_groups(rules, layout, link))
  var exits = Asking<Lane>.new(), checks = Asking<Int>.new()
  var masks = Set.of([u64(0)]), steps = List<Step>(), ends = List<Int>(), steps_per_cell = 0
  var groups_reached = List<u64>()
  for offset in 0..layout.possible.size {
    start = steps.size
    for i, link in rules.links {
      add_link(rules, layout, offset, link, groups[i], edit steps, edit masks, edit exits)

      // With thousands of links, a single cell's exits can take several times the table's size.
      if exits.bytes() > max_bytes and window_disks > 0 { return none }
    }

    for peg, alike in footings { add_checks(rules, layout, offset, peg, alike, edit checks) }
    exits.end_cell()
    checks.end_cell()
    ends.push(steps.size)
    groups_reached.push(groups_of(offset, steps[start..]))
    steps_per_cell = max(steps_per_cell, steps.size - start)
    bytes = 4 * steps_per_cell * layout.possible.size + exits.bytes() + checks.bytes() + swap_bytes
    if masks.size > max_masks or (bytes > max_bytes and window_disks > 0) { return none }
  }

  swaps = if needs_swaps { symmetry.swaps() } else { [] }
  var mask_table = Box.of([u64(0); max_masks])
  mask_table[..masks.size].copy_from(masks.keys())
  MoveTable {
    rules,
    layout,
    symmetry,
    exits: exits.finish(),
    checks: checks.finish(),
    steps_per_cell,
    groups_reached,
    small_moves: small_moves(rules, layout),
    swaps: Map.of(swaps, swap => (swap, Swapped.new(rules, layout, swap))),
    coverers: rules.smallest_disks(min(window_disks + rules.overhang, rules.packing.disks))
      & layout.large,
    steps: padded(steps, ends, steps_per_cell),
    masks: mask_table,
  }
}

// Groups a cell's bits by the small disks that are on a link's two pegs. It leaves out those where
// one of these disks keeps any larger disk from using the link.
fn link_groups(rules: Rules, layout: Layout, link: Lane) -> List<u64> {
  var groups = Map<(Stacks, Bool), u64>()
  for bit in 0..layout.cell_size() {
    word = layout.small_part(bit)
    stacks = open_stacks(rules, word, link, layout.shape.cell_disks) else continue

    // A disk that a middle one may cover can still be too small for the large ones.
    may_exit = open_stacks(rules, word, link, layout.shape.window_disks) is not none
    groups.get_or_insert((stacks, may_exit), 0) |= u64(1) << bit
  }

  groups.values()
}

// Describes the smallest `disks` on a link's two pegs, if larger ones may cover them all.
inline fn open_stacks(rules: Rules, word: u64, link: Lane, disks: Size) -> Stacks? {
  source = rules.stack(word, link.from, rules.smallest_disks(disks))
  target = rules.stack(word, link.to, rules.smallest_disks(disks))
  if (source | target) & rules.uncoverable(disks) != 0 { return none }
  Stacks {
    source_size: source.count_ones(),
    target_size: target.count_ones(),
    target: if rules.has_gaps {
      target | rules.heights(word, target)
    } else {
      rules.may_be_above(target) & rules.all
    },
  }
}

fn add_link(
  rules: Rules,
  layout: Layout,
  offset: Int,
  link: Lane,
  groups: [u64],
  edit steps: List<Step>,
  edit masks: Set<u64>,
  edit exits: Asking<Lane>,
) {
  each_sample(groups, layout.possible[offset], (group, bit) => {
    word = layout.word(u64(offset), bit)
    if rules.follow(word, link, layout.small | layout.middle) is some(move)
        and move.disk & layout.middle != 0
        and layout.offset_of(move.word) is some(target) {
      masks.add(group)
      if masks.size > max_masks { return }
      mask = masks.position(group) else panic("it was just added")
      steps.push(Step { target: Offset(target), mask: MaskNumber(mask) })
    }

    if layout.large != 0
        and open_stacks(rules, word, link, layout.shape.window_disks) is some(stacks) {
      exits.ask(group, link.from, link, stacks)
    }
  })
}

// A step or a small disk's move goes wrong if it takes a disk from under a large one, which leaves
// too few there, or if it puts a disk on a large one that it may not touch.
fn add_checks(
  rules: Rules,
  layout: Layout,
  offset: Int,
  peg: Int,
  groups: [u64],
  edit checks: Asking<Int>,
) {
  if layout.large == 0 or rules.is_classic() { return }
  uncoverable = rules.uncoverable(layout.shape.window_disks)
  each_sample(groups, layout.possible[offset], (group, bit) => {
    word = layout.word(u64(offset), bit)
    stack = rules.stack(word, peg, layout.small | layout.middle)
    if rules.has_gaps and (stack != 0 or rules.overhang > 0) {
      checks.ask(group, peg, peg, Stacks { target: rules.footing(word, stack, uncoverable) })
    } else if stack.count_ones() < rules.overhang {
      checks.ask(group, peg, peg, Stacks { source_size: stack.count_ones() })
    }
  })
}

fn groups_of(offset: Int, steps: [Step]) -> u64 {
  var groups = u64(1) << (offset / 64)
  for step in steps { groups |= u64(1) << (Int(step.target) / 64) }
  groups
}

// Gives every cell as many steps, so that the loop over them is predictable.
fn padded(steps: [Step], ends: [Int], steps_per_cell: Size) -> List<Step> {
  var all = List<Step>(), start = 0
  all.reserve_exact(ends.size * steps_per_cell)
  for offset, end in ends {
    all.extend(steps[start..end])
    all.grow_to((offset + 1) * steps_per_cell, Step { target: Offset(offset), mask: 0 })
    start = end
  }

  all
}

fn small_moves(rules: Rules, layout: Layout) -> BitMoves {
  BitMoves.new(layout.cell_size(), bit => {
    var targets: u64 = 0
    for link in rules.links {
      move = rules.follow(layout.small_part(bit), link, layout.small) else continue
      targets |= u64(1) << (layout.bit_of(move.word) else continue)
    }

    targets
  })
}

fn Swapped.new(rules: Rules, layout: Layout, swap: Swap) -> Swapped {
  offsets = List.filled_by(layout.possible.size, offset => {
    word = swap.apply(rules, layout.middle_part(offset), layout.middle)
    Offset(layout.offset_of(word) else panic("twins have the same rules"))
  })

  bits = BitMoves.new(layout.cell_size(), bit => {
    word = swap.apply(rules, layout.small_part(bit), layout.small)
    u64(1) << (layout.bit_of(word) else panic("twins have the same rules"))
  })

  Swapped { offsets, bits }
}

// There has to be a disk in the windows, and one outside them.
pub fn MoveTable.swapped(self, swap: Swap) -> read Swapped { @swaps[swap] }

// Whether a check can fail in the window with this key. Without gaps, that takes a large disk on
// top of a smaller one.
pub fn MoveTable.needs_checks(self, key: u64) -> Bool {
  @rules.has_gaps or @rules.heights(@layout.large_part(key), @coverers) != 0
}

// Returns how many windows the one with this key stands for.
pub fn MoveTable.copies(self, key: u64) -> u64 {
  @symmetry.copies(@rules, @layout.large_part(key), @layout.large)
}

// Whether a position's window is one that the search keeps.
pub fn MoveTable.is_leading(self, word: u64) -> Bool {
  @symmetry.put_in_order(@rules, word, @layout.large, _ => {}) == word
}

// Returns the bit of a leading window that stands for a legal position, and so has its distance.
pub fn MoveTable.cell_for(self, word: u64) -> Cell {
  @layout.cell_of(@symmetry.put_in_order(@rules, word, @layout.large, _ => {}))
}

// Calls `begin` with each cell's index, offset and members. Then it visits the cells that a middle
// disk's move may lead to from there, each with the members that arrive. Often there are none.
pub inline fn MoveTable.each_step(
  self,
  cells: [Cell],
  begin: fn(Int, Int, u64),
  visit: fn(Offset, u64),
) {
  // With a constant count, the inner loop is unrolled.
  match @steps_per_cell {
    2 => @each_of_steps(2, cells, begin, visit)
    3 => @each_of_steps(3, cells, begin, visit)
    4 => @each_of_steps(4, cells, begin, visit)
    6 => @each_of_steps(6, cells, begin, visit)
    8 => @each_of_steps(8, cells, begin, visit)
    10 => @each_of_steps(10, cells, begin, visit)
    12 => @each_of_steps(12, cells, begin, visit)
    else => @each_of_steps(@steps_per_cell, cells, begin, visit)
  }
}

inline fn MoveTable.each_of_steps(
  self,
  count: Size,
  cells: [Cell],
  begin: fn(Int, Int, u64),
  visit: fn(Offset, u64),
) {
  offset_mask = @layout.offset_mask
  steps = @steps[..]
  masks = @masks[..]
  for i, cell in cells {
    offset = Int(cell.key & offset_mask)
    members = cell.members
    begin(i, offset, members)
    row = steps[offset * count..offset * count + count]
    for k in 0..count { visit(row[k].target, members & masks[Int(row[k].mask)]) }
  }
}
