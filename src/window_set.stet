// A set of positions from one window, kept as a bitmap that fits in the fastest cache. Adding cells
// and then draining them sorts them and drops the duplicates.
part proofs/window_set

import masks
import ./bit_moves
import ./bitmaps { Bitmap }
import ./layout { Cell, OffsetMask, max_window_cells }
import ./move_table { MoveTable }

// `groups` has a bit for each 64 cells that may have members, so that a nearly empty window is
// quick to drain.
pub type WindowSet {
  pub readonly offset_mask: OffsetMask,
  bitmap: Bitmap,
  groups: u64 = 0,
  nearby: List<u64> = [],  // room to move the small disks in
}

pub spec fn WindowSet.all_members(self) -> [u64] { @bitmap[..] }
pub spec fn WindowSet.members_at(self, offset: Int) -> u64 { @bitmap.get(offset) else 0 }

pub spec fn WindowSet.is_empty(self) -> Bool {
  every offset in 0..max_window_cells { @members_at(offset) == 0 }
}

// Whether every cell that has members is within the window, and in one of `groups`.
pub spec fn WindowSet.is_tidy(self) -> Bool {
  every offset in 0..max_window_cells {
    @members_at(offset) == 0 or (u64(offset) & ~@offset_mask == 0 and has_bit(@groups, offset / 64))
  }
}

pub fn WindowSet.new(offset_mask: OffsetMask) -> WindowSet {
  claim result.is_empty() and result.offset_mask == offset_mask

  WindowSet { offset_mask, bitmap: bitmaps.empty() }
}

pub inline fn WindowSet.add(edit self, cell: Cell) {
  claim @offset_mask == old @offset_mask
  claim if (old self).is_tidy() { @is_tidy() }
  claim every other in 0..max_window_cells {
    @members_at(other)
      == (old self).members_at(other)
        | if other == cell.key & @offset_mask { cell.members } else { 0 }
  }

  offset = Int(cell.key & @offset_mask)
  @bitmap[offset] |= cell.members
  @groups |= u64(1) << (offset / 64)
}

pub inline fn WindowSet.remove(edit self, cell: Cell) {
  claim if (old self).is_tidy() { @is_tidy() }
  claim every other in 0..max_window_cells {
    @members_at(other)
      == (old self).members_at(other)
        & ~if other == cell.key & @offset_mask { cell.members } else { u64(0) }
  }

  @bitmap[Int(cell.key & @offset_mask)] &= ~cell.members
}

// Adds the positions that these cells lead to when a small or a middle disk moves, and then removes
// the cells' own.
pub simd fn WindowSet.replace_by_moves(edit self, table: MoveTable, cells: [Cell]) {
  bit_moves.make_room(edit @nearby, cells.size)
  edit bitmap = @bitmap[..]
  edit nearby = @nearby[..cells.size]
  offset_mask = @offset_mask
  groups_reached = table.groups_reached[..]
  var groups = @groups
  table.each_step(
    cells,
    (i, offset, members) => {
      nearby[i] = members
      groups |= groups_reached[offset]
    },
    (target, members) => { bitmap[Int(target)] |= members },
  )

  @groups = groups
  table.small_moves.apply(edit @nearby, cells.size)
  for i, reached in @nearby[..cells.size] {
    edit members = @bitmap[Int(cells[i].key & offset_mask)]
    members = (members | reached) & ~cells[i].members
  }
}

// Returns the key of the first cell with members, from `key` to the end of its window.
pub simd fn WindowSet.first_from(self, key: u64) -> u64? {
  // It never passes over a member.
  claim every later in Int(key & @offset_mask)..max_window_cells {
    if @is_tidy() and @members_at(later) != 0 {
      result is some(found) and found <= @offset_mask.first_key(key) | u64(later)
    }
  }

  offset = Int(key & @offset_mask)
  var groups = @groups & (u64.max_value() <<% (offset / 64))
  while groups != 0 {
    invariant every later in offset..max_window_cells {
      if @is_tidy() and @members_at(later) != 0 { has_bit(groups, later / 64) }
    }

    group = groups.trailing_zeros()
    proof lowest_bit(groups)
    occupied = @occupied(group) & (u64.max_value() <<% max(offset - 64 * group, 0))
    prove every later in offset..max_window_cells {
      if @members_at(later) != 0 and later / 64 == group { has_bit(occupied, later - 64 * group) }
    }

    if occupied != 0 {
      proof lowest_bit(occupied)
      spec first = 64 * group + occupied.trailing_zeros()
      prove every later in offset..max_window_cells {
        if @is_tidy() and @members_at(later) != 0 {
          first <= later
            and @offset_mask.first_key(key) | u64(first) <= @offset_mask.first_key(key) | u64(later)
        }
      } by {
        keys_follow_offsets(@offset_mask.first_key(key), @offset_mask, u64(first), u64(later))
      }

      return @offset_mask.first_key(key) | u64(64 * group + occupied.trailing_zeros())
    }

    groups &= groups - 1
  }

  none
}

// Moves the cells that have members to `out`, in ascending order, and returns how many there are.
// `base` is the window's `first_key`.
pub simd fn WindowSet.drain(edit self, base: u64, edit out: [Cell]) -> Size {
  claim @offset_mask == old @offset_mask and result <= out.size
  claim if (old self).is_tidy() {
    @is_empty() and out[..result] == listed((old self).all_members(), base, max_window_cells)
  }

  spec was_tidy = @is_tidy()
  spec before = @bitmap[..]
  var count: Size = 0, groups = replace(edit @groups, 0)
  spec all_groups = groups
  spec var done = 0
  while groups != 0 {
    invariant every k in 0..64 { has_bit(groups, k) == (k >= done and has_bit(all_groups, k)) }
    invariant if was_tidy {
      is_drained(before, @bitmap[..], base, 64 * done, out[..count])
    }

    group = groups.trailing_zeros()
    prove if was_tidy {
      is_drained(before, @bitmap[..], base, 64 * group, out[..count])
    } by {
      nothing_between(before, base, 64 * done, 64 * group)
    }

    var occupied = @occupied(group)
    spec var next = 64 * group
    while occupied != 0 {
      invariant 64 * group <= next <= 64 * group + 64
        and count <= out.size
        and @offset_mask == old @offset_mask
      invariant if was_tidy {
        every k in 0..64 {
          has_bit(occupied, k) == (64 * group + k >= next and before[64 * group + k] != 0)
        }
      }

      invariant if was_tidy { is_drained(before, @bitmap[..], base, next, out[..count]) }

      offset = 64 * group + occupied.trailing_zeros()
      proof lowest_bit(occupied)

      prove if was_tidy { listed(before, base, offset) == listed(before, base, next) } by {
        nothing_between(before, base, next, offset)
      }

      out[count] = Cell { key: base | u64(offset), members: replace(edit @bitmap[offset], 0) }
      count += 1
      occupied &= occupied - 1
      spec next = offset + 1
    }

    prove if was_tidy {
      is_drained(before, @bitmap[..], base, 64 * group + 64, out[..count])
    } by {
      nothing_between(before, base, next, 64 * group + 64)
    }

    groups &= groups - 1
    spec done = group + 1
  }

  prove if was_tidy {
    is_drained(before, @bitmap[..], base, max_window_cells, out[..count])
  } by {
    nothing_between(before, base, 64 * done, max_window_cells)
  }

  count
}

// The cells before offset `end` that have members, in order.
pub spec fn listed(members: [u64], base: u64, end: Int) -> [Cell] {
  if not 0 < end <= min(members.size, max_window_cells) { return [] }
  earlier = listed(members, base, end - 1)
  if members[end - 1] == 0 {
    earlier
  } else {
    earlier + [Cell { key: base | u64(end - 1), members: members[end - 1] }]
  }
}

inline fn WindowSet.occupied(self, group: Int) -> u64 {
  require 0 <= group < 64

  claim every k in 0..64 { has_bit(result, k) == (@bitmap[64 * group + k] != 0) }

  masks.bitmask_x64(k => @bitmap[64 * group + k] != 0)
}

// Returns room to drain into, with a cell for every offset that the mask allows.
pub fn WindowSet.room_to_drain(self) -> List<Cell> {
  List.filled(Int(@offset_mask) + 1, Cell { key: 0, members: 0 })
}
