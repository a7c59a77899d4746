// Groups positions into cells, and cells into windows, so that many can be handled at once.
//
// The positions of a *cell* differ only in the smallest few disks. There are at most 64 of them, so
// any set of them is a word with a bit for each. Those of a *window* differ only in several more
// disks, the middle ones. A cell's key has the large disks' fields, and below those the number of
// the middle disks' arrangement. Arrangements that can never obey the rules get no number.
import ./rules { Disks, Rules }

pub const max_cell_size = 64
pub const max_window_cells = 4096

// Some of a cell's positions.
pub data Cell { key: u64, members: u64 }

pub spec fn has_position(cells: [Cell], key: u64, bit: Int) -> Bool {
  any cell in cells { cell.key == key and has_bit(cell.members, bit) }
}

// Whether the keys are in order, and none is repeated.
pub spec fn is_ascending(cells: [Cell]) -> Bool {
  every j in 0..cells.size {
    every i in 0..j { cells[i].key < cells[j].key }
  }
}

// How many of the smallest disks vary within a cell, and within a window.
pub data Shape { cell_disks: Size, window_disks: Size } where cell_disks <= window_disks

pub const any_shape = Shape { cell_disks: 64, window_disks: 64 }

// The bits of a key that number a cell within its window.
pub type OffsetMask = u64 where it < max_window_cells and it & (it + 1) == 0

// These return the keys at the ends of the window that a key belongs to.
pub inline fn OffsetMask.first_key(self, key: u64) -> u64 { key & ~self }
pub inline fn OffsetMask.last_key(self, key: u64) -> u64 { key | self }

pub type Layout {
  pub readonly shape: Shape,
  pub readonly small: Disks,
  pub readonly middle: Disks,
  pub readonly large: Disks,
  pub readonly offset_mask: OffsetMask,
  pub readonly possible: List<u64>,  // the members that each cell of a window can have
  smalls: Numbers,
  middles: Numbers,
  small_fields: u64,
  window_fields: u64,
  saved_bits: Int where 0 <= it < 64,  // how much shorter a key is than a word
}

// Numbers the arrangements of some disks, in the order in which they were added.
type Numbers = Map<u64, Int>

// An arrangement of the middle disks, and the arrangements of the small ones that it fits with.
type Arrangement { fields: u64, members: u64 }

// Takes as many disks into a cell and a window as will fit, up to those of `limit`.
pub fn Layout.new(rules: Rules, limit: Shape) -> Layout {
  (cell_disks, small) = arrange(rules, [0], 0, limit.cell_disks, max_cell_size)
  smalls = small.map(arrangement => arrangement.fields)
  (window_disks, middle) = arrange(rules, smalls, cell_disks, limit.window_disks, max_window_cells)
  offset_bits = u64(middle.size - 1).bit_width()
  window_fields = rules.packing.fields_of_smallest(window_disks)
  Layout {
    shape: Shape { cell_disks, window_disks },
    small: rules.smallest_disks(cell_disks),
    middle: rules.smallest_disks(window_disks) - rules.smallest_disks(cell_disks),
    large: rules.all - rules.smallest_disks(window_disks),
    offset_mask: (u64(1) << offset_bits) - 1,
    possible: middle.map(arrangement => arrangement.members),
    smalls: numbered(smalls),
    middles: numbered(middle.map(arrangement => arrangement.fields)),
    small_fields: rules.packing.fields_of_smallest(cell_disks),
    window_fields,

    // If a window has all 64 bits, there are no large disks to shift.
    saved_bits: (window_fields.bit_width() - offset_bits) % 64,
  }
}

fn numbered(words: [u64]) -> Numbers {
  var numbers = Numbers()
  for number, word in words { numbers[word] = number }
  numbers
}

// Adds one disk after another to `smalls`, which arrange the `placed` smallest. It stops at
// `last_disk`, or before there would be more than `max_count` ways to arrange the added disks.
// Returns the last disk that it added, and those ways.
fn arrange(
  rules: Rules,
  smalls: [u64],
  placed: Size,
  last_disk: Size,
  max_count: Size,
) -> (Size, List<Arrangement>) {
  footings = footings_of(rules, smalls, placed)
  members = u64.max_value() >> (64 - smalls.size)
  var disk = placed, ways: List<Arrangement> = [Arrangement { fields: 0, members }]
  while disk < min(last_disk, rules.packing.disks) {
    ways = with_disk(rules, smalls, footings, ways, disk + 1, max_count) else break
    disk += 1
  }

  (disk, ways)
}

fn with_disk(
  rules: Rules,
  smalls: [u64],
  footings: [List<u64>],
  ways: [Arrangement],
  disk: Int,
  max_count: Size,
) -> List<Arrangement>? {
  placed = rules.smallest_disks(disk)
  uncoverable = rules.uncoverable(disk)
  var longer = List<Arrangement>()
  for height in 0..=min(rules.overhang, disk - 1) {
    for peg in 0..footings.size {
      if (rules.held_by(peg) >> rules.packing.shift(disk)) & 1 == 0 { continue }

      // Without gaps, the other pegs are as they were, and a disk can always go at the bottom.
      (first, end) = if rules.has_gaps { (0, footings.size) } else { (peg, peg + min(height, 1)) }
      for way in ways {
        fields = way.fields | rules.packing.field(disk, peg, height)
        var members = way.members
        for other in first..end {
          each_sample(footings[other], members, (group, bit) => {
            word = fields | smalls[bit]
            stack = rules.stack(word, other, placed)
            if not rules.may_stand(word, stack, uncoverable) { members &= ~group }
          })
        }

        if members == 0 { continue }
        if longer.size == max_count { return none }
        longer.push(Arrangement { fields, members })
      }
    }
  }

  longer
}

// Visits each group that has some of the members, with the bit of one of those.
pub inline fn each_sample(groups: [u64], members: u64, visit: fn(u64, Int)) {
  for group in groups {
    if group & members != 0 { visit(group, (group & members).trailing_zeros()) }
  }
}

fn footings_of(rules: Rules, smalls: [u64], disks: Size) -> List<List<u64>> {
  List.filled_by(rules.packing.peg_count, peg => {
    var groups = Map<u64, u64>()
    for bit, word in smalls {
      stack = rules.stack(word, peg, rules.smallest_disks(disks))
      footing = rules.footing(word, stack, rules.uncoverable(disks))
      groups.get_or_insert(footing, 0) |= u64(1) << bit
    }

    groups.values()
  })
}

// For each peg, this divides a cell's bits into groups that are alike to any larger disks there.
pub fn Layout.footings(self, rules: Rules) -> List<List<u64>> {
  footings_of(rules, @smalls.keys(), @shape.cell_disks)
}

pub fn Layout.cell_size(self) -> Size { @smalls.size }

// Returns how many positions a window can have.
pub fn Layout.window_size(self) -> u64 { u64(@possible.sum(members => members.count_ones())) }

pub inline fn Layout.offset(self, key: u64) -> Int { Int(key & @offset_mask) }

pub inline fn Layout.first_key(self, key: u64) -> u64 { @offset_mask.first_key(key) }
pub inline fn Layout.last_key(self, key: u64) -> u64 { @offset_mask.last_key(key) }

// These return the fields of the small, middle and large disks, at their places in the word.
pub inline fn Layout.small_part(self, bit: Int) -> u64 { @smalls.key_at(bit) }
pub inline fn Layout.middle_part(self, offset: Int) -> u64 { @middles.key_at(offset) }
pub inline fn Layout.large_part(self, key: u64) -> u64 { @first_key(key) << @saved_bits }

// These go the other way. They return none for an arrangement that can't obey the rules.
pub inline fn Layout.bit_of(self, word: u64) -> Int? { @smalls.get(word & @small_fields) }

pub inline fn Layout.offset_of(self, word: u64) -> Int? {
  @middles.get(word & (@window_fields - @small_fields))
}

pub inline fn Layout.window_of(self, word: u64) -> u64 { (word & ~@window_fields) >> @saved_bits }

// Returns the position that a bit of a cell stands for.
pub inline fn Layout.word(self, key: u64, bit: Int) -> u64 {
  @large_part(key) | @middle_part(@offset(key)) | @small_part(bit)
}

pub inline fn Layout.each_word(self, cell: Cell, visit: fn(u64)) {
  each_bit(cell.members, bit => visit(@word(cell.key, bit)))
}

// Returns a cell that has just this position, which has to obey the rules.
pub fn Layout.cell_of(self, word: u64) -> Cell {
  offset = @offset_of(word) else panic("every legal position has a cell")
  bit = @bit_of(word) else panic("every legal position has a bit")
  Cell { key: @window_of(word) | u64(offset), members: u64(1) << bit }
}

pub inline fn count_members(cells: [Cell]) -> u64 {
  var count = 0
  for cell in cells { count += cell.members.count_ones() }
  u64(count)
}

pub inline fn each_bit<E>(bits: u64, visit: fn(Int) fails E) {
  var rest = bits
  while rest != 0 {
    visit(rest.trailing_zeros())
    rest &= rest - 1
  }
}
