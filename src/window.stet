// A set of positions from one window, kept as a bitmap that fits in the fastest cache. Adding cells
// and then draining them sorts them and drops the duplicates.
import masks
import ./bit_moves
import ./layout { Cell, OffsetMask, each_bit, max_window_cells }
import ./move_table { MoveTable }

// `groups` has a bit for each 64 cells that may have members, so that a nearly empty window is
// quick to drain.
pub type Window {
  pub readonly offset_mask: OffsetMask,
  cells: Box<[u64; max_window_cells]>,
  groups: u64 = 0,
  nearby: List<u64> = [],  // room to move the small disks in
}

pub fn Window.new(offset_mask: OffsetMask) -> Window {
  Window { offset_mask, cells: Box.of([u64(0); max_window_cells]) }
}

// These return the keys at the ends of the window that a key belongs to.
pub inline fn Window.first_key(self, key: u64) -> u64 { key & ~@offset_mask }
pub inline fn Window.last_key(self, key: u64) -> u64 { key | @offset_mask }

pub inline fn Window.add(edit self, cell: Cell) {
  offset = Int(cell.key & @offset_mask)
  @cells[offset] |= cell.members
  @groups |= u64(1) << (offset / 64)
}

pub inline fn Window.remove(edit self, cell: Cell) {
  @cells[Int(cell.key & @offset_mask)] &= ~cell.members
}

// Adds the positions that these cells lead to when a small or a middle disk moves, and then removes
// the cells' own.
pub simd fn Window.replace_by_moves(edit self, table: MoveTable, cells: [Cell]) {
  bit_moves.make_room(edit @nearby, cells.size)
  edit bitmap = @cells[..]
  edit nearby = @nearby[..cells.size]
  offset_mask = @offset_mask
  groups_reached = table.groups_reached[..]
  var groups = @groups
  table.each_step(
    cells,
    (i, offset, members) => {
      nearby[i] = members
      groups |= groups_reached[offset]
    },
    (target, members) => { bitmap[Int(target)] |= members },
  )

  @groups = groups
  table.small_moves.apply(edit @nearby, cells.size)
  for i, reached in @nearby[..cells.size] {
    edit members = @cells[Int(cells[i].key & offset_mask)]
    members = (members | reached) & ~cells[i].members
  }
}

// Returns the key of the first cell with members, from `key` to the end of its window.
pub simd fn Window.first_from(self, key: u64) -> u64? {
  offset = Int(key & @offset_mask)
  var groups = @groups & (u64.max_value() <<% (offset / 64))
  while groups != 0 {
    group = groups.trailing_zeros()
    occupied = @occupied(group) & (u64.max_value() <<% max(offset - 64 * group, 0))
    if occupied != 0 {
      return @first_key(key) | u64(64 * group + occupied.trailing_zeros())
    }

    groups &= groups - 1
  }

  none
}

// Moves the cells that have members to `out`, in ascending order, and returns how many there are.
// `base` is the window's `first_key`.
pub simd fn Window.drain(edit self, base: u64, edit out: [Cell]) -> Size {
  var count: Size = 0
  each_bit(replace(edit @groups, 0), group => {
    each_bit(@occupied(group), bit => {
      offset = 64 * group + bit
      out[count] = Cell { key: base | u64(offset), members: replace(edit @cells[offset], 0) }
      count += 1
    })
  })

  count
}

inline fn Window.occupied(self, group: Int) -> u64 {
  require 0 <= group < 64

  masks.bitmask_x64(k => @cells[64 * group + k] != 0)
}

// Returns room for all the cells of a window.
pub fn Window.room(self) -> List<Cell> {
  List.filled(Int(@offset_mask) + 1, Cell { key: 0, members: 0 })
}
