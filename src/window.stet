// A set of words that differ only in their low bits, kept as a bitmap that fits in the fastest
// cache. Adding words and then draining them sorts them and drops the duplicates.

pub const bits = 18

const offset_mask: u64 = (1 << bits) - 1
const cell_count = 1 << (bits - 6)
const line_cells = 8
const line_count = cell_count / line_cells

// A cell has a bit for each of 64 words. `used` is 1 for each line of cells that has been added to,
// so that a nearly empty window is quick to drain.
pub type Window { cells: Box<[u64; cell_count]>, used: [u8; line_count] }

// These return the ends of the window that a word belongs to.
pub fn first_word(word: u64) -> u64 { word & ~offset_mask }
pub fn last_word(word: u64) -> u64 { word | offset_mask }

pub fn Window.new() -> Window {
  Window { cells: Box.of([u64(0); cell_count]), used: [u8(0); line_count] }
}

pub inline fn Window.add(edit self, word: u64) {
  cell = cell_of(word)
  @cells[cell] |= bit_of(word)
  @used[cell / line_cells] = 1
}

pub inline fn Window.remove(edit self, word: u64) { @cells[cell_of(word)] &= ~bit_of(word) }

// Returns the first member that's at least `word`, which has to belong to this window.
pub fn Window.first_from(self, word: u64) -> u64? {
  var cell = cell_of(word), members = @cells[cell] & ~(bit_of(word) - 1)
  while members == 0 {
    cell += 1
    if cell % line_cells == 0 { cell = line_cells * (try @used_line_from(cell / line_cells)) }
    members = @cells[cell]
  }

  first_word(word) | u64(64 * cell + members.trailing_zeros())
}

// Empties the window, and visits its members in ascending order. `base` is its `first_word`.
pub inline fn Window.drain<E>(edit self, base: u64, visit: fn(u64) fails E) {
  var next_line = 0
  while @used_line_from(next_line) is some(line) {
    @used[line] = 0
    for cell in line * line_cells..(line + 1) * line_cells {
      var members = replace(edit @cells[cell], 0)
      while members != 0 {
        visit(base | u64(64 * cell + members.trailing_zeros()))
        members &= members - 1
      }
    }

    next_line = line + 1
  }
}

inline fn Window.used_line_from(self, line: Int) -> Int? { line + (try @used[line..].find(1)) }

inline fn cell_of(word: u64) -> Int { Int((word & offset_mask) >> 6) }
inline fn bit_of(word: u64) -> u64 { u64(1) << Int(word & 63) }
