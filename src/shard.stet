// One core's share of a stretch of thin layers: some windows, and their part of the frontier.
import ./bit_moves
import ./bitmaps { Bitmap }
import ./explorer { Explorer }
import ./layout { Cell, max_window_cells }
import ./move_table { MoveTable, Offset }

// A window keeps the room for this many arrivals from one layer to the next.
pub const kept_arrivals = 128

// A window whose earlier layers are unpacked, in `seen`. That has the frontier too. Once the
// frontier has been through all its positions and has left, it's finished, and needs no bitmap.
pub data Resident {
  first: u64,
  copies: u64,
  seen: Bitmap?,
  unseen: u64,                // how many of its possible positions aren't known to be seen
  arrivals: List<Cell> = [],  // the exits of other windows that lead here
  is_listed: Bool = false,    // whether the shard's frontier has a Visit for it
  has_news: Bool = false,     // whether it has seen more than the older runs have
}

// Gives up the bitmap if the window has nothing left to see. Every move into it is then ignored, so
// this looks at the bitmap itself, and takes `unseen` only as a hint.
inline fn Resident.finish(edit self, possible: [u64]) -> Bitmap? {
  claim if result is some(seen) {
    every offset, members in possible { members & ~seen[offset] == 0 }
  }

  claim if result is none { @seen == old @seen } else { result == old @seen }

  if @unseen == 0 and @seen is some(seen) and has_all(seen[..], possible) {
    @seen.take()
  } else {
    none
  }
}

fn has_all(seen: [u64], possible: [u64]) -> Bool {
  every offset, members in possible { members & ~seen[offset] == 0 }
}

// A window, and how many cells it has in a layer. They're in the order of the Visits.
type Visit { resident: Size, size: Size }

// Only the first `size` cells count. The rest is room to write in.
type Layer { visits: List<Visit> = [], cells: List<Cell> = [], size: Size = 0 }

pub type Shard {
  pub readonly residents: List<Resident> = [],
  pub readonly positions: u64 = 0,      // how many the frontier stands for
  pub readonly exits: List<Cell> = [],  // the frontier's, unless there are too many
  max_exits: Size,
  frontier: Layer = Layer {},
  previous: Layer = Layer {},
  explorer: Explorer,
  scratch: Scratch,
  spare: List<Bitmap> = [],  // from finished windows
}

// Room to expand one window in.
type Scratch {
  stepped: Bitmap,             // where the middle disks' moves and the arrivals lead
  targets: List<Offset> = [],  // the cells that they lead to
  nearby: List<u64> = [],      // for each cell, where the small disks' moves lead
}

// How many bitmaps it has for windows, in use or spare.
pub spec fn Shard.bitmaps(self) -> Int {
  @residents.count(resident => resident.seen is not none) + @spare.size
}

pub fn Shard.new(table: MoveTable, max_exits: Size) -> Shard {
  claim result.bitmaps() == 0 and result.residents.size == 0

  Shard { max_exits, explorer: Explorer.new(table), scratch: Scratch { stepped: bitmaps.empty() } }
}

pub fn Shard.frontier_size(self) -> Size { @frontier.size }

pub fn Shard.frontier_windows(self) -> Size { @frontier.visits.size }

// Returns how many cells its two layers have room for.
pub fn Shard.listed_cells(self) -> Int { @frontier.cells.size + @previous.cells.size }

pub fn Shard.frontier_cells(self) -> [Cell] { @frontier.cells[..@frontier.size] }

pub fn Shard.previous_cells(self) -> [Cell] { @previous.cells[..@previous.size] }

pub fn Shard.has_too_many_exits(self) -> Bool { @exits.size > @max_exits }

// Whether a window has seen a position, in the frontier or before it.
pub inline fn Shard.has_seen(self, number: Size, offset: Int, member: u64) -> Bool {
  if @residents[number].seen is some(seen) { seen[offset] & member != 0 } else { true }
}

// The allocator wouldn't reuse a bitmap that another core had freed.
pub fn Shard.take_spare(edit self) -> Bitmap? {
  claim @bitmaps() + Int(result is not none) == (old self).bitmaps()
    and @residents.size == old @residents.size

  @spare.pop()
}

pub fn Shard.into_bitmaps(take self) -> List<Bitmap> {
  var bitmaps = @spare.take()
  for edit resident in @residents {
    if take resident.seen.take() is some(bitmap) { bitmaps.push(bitmap) }
  }

  bitmaps
}

// Returns the window's number in this shard.
pub fn Shard.adopt(edit self, take resident: Resident) -> Size {
  claim @bitmaps() == (old self).bitmaps() + Int(old resident.seen is not none)
  claim @residents.size == old @residents.size + 1

  @residents.push(resident)
  @residents.size - 1
}

// Hands over the window that does most to even out the two frontiers, if any would help. Returns
// its first key and its new number.
pub fn Shard.share_with(edit self, edit other: Shard) -> (u64, Size)? {
  claim @bitmaps() + other.bitmaps() == (old self).bitmaps() + (old other).bitmaps()
  claim @residents.size == old @residents.size
  claim other.residents.size == old other.residents.size + Int(result is not none)

  excess = @frontier.size - other.frontier.size
  index = try @frontier.visits.find_min_by(visit => (excess - 2 * visit.size).abs())
  if not 0 < 4 * @frontier.visits[index].size < 3 * excess { return none }

  visit = @frontier.visits.remove(index)
  start = @frontier.visits[..index].sum(earlier => earlier.size)
  other.frontier.cells.truncate(other.frontier.size)
  other.frontier.cells.extend(@frontier.cells[start..start + visit.size])
  other.frontier.size += visit.size
  @frontier.cells.remove_range(start, start + visit.size)
  @frontier.size -= visit.size

  // An empty window is left in its place, so that the others keep their numbers.
  first = @residents[visit.resident].first
  empty = Resident { first, copies: 0, seen: none, unseen: 0 }
  number = other.adopt(replace(edit @residents[visit.resident], empty))
  other.frontier.visits.push(Visit { resident: number, size: visit.size })
  (first, number)
}

// Has a cell join the next layer, apart from the positions that its window has seen.
pub fn Shard.receive(edit self, number: Size, cell: Cell) {
  claim @bitmaps() == (old self).bitmaps() and @residents.size == old @residents.size

  edit resident = @residents[number]
  if resident.seen is none { return }
  resident.arrivals.push(cell)
  if not replace(edit resident.is_listed, true) {
    @frontier.visits.push(Visit { resident: number, size: 0 })
  }
}

// Moves on by one layer, and finds the new frontier's exits.
pub simd fn Shard.advance(edit self, table: MoveTable) {
  claim @bitmaps() == (old self).bitmaps()

  // Only `finish` lets a window forget what it has seen.
  claim @residents.size == old @residents.size and every i, resident in @residents {
    resident.seen is not none
      or (old @residents)[i].seen is none
      or is_finished(resident.first, table)
  }

  swap(edit @frontier, edit @previous)
  @frontier.visits.clear()
  @frontier.size = 0
  @positions = 0
  @exits.clear()
  var start: Size = 0
  for visit in @previous.visits {
    edit resident = @residents[visit.resident]
    cells = @previous.cells[start..start + visit.size]
    start += visit.size

    most_targets = cells.size * table.steps_per_cell + resident.arrivals.size
    most_cells = @frontier.size + min(cells.size + most_targets, max_window_cells) + 1
    if @frontier.cells.size < most_cells {
      @frontier.cells.grow_to(most_cells, Cell { key: 0, members: 0 })
    }

    @scratch.make_room(cells.size, most_targets)
    edit room = @frontier.cells[@frontier.size..]
    reached = @scratch.expand(table, cells, edit resident, edit room)
    count = @explorer.keep_legal(table, edit room[..reached])
    if count == 0 {
      resident.is_listed = false
      if resident.finish(table.layout.possible) is some(bitmap) {
        @spare.push(bitmap)
        resident.arrivals = []
      }

      continue
    }

    found = layout.count_members(room[..count])
    resident.unseen -= found
    resident.has_news = true
    @positions += found * resident.copies
    if @exits.size <= @max_exits {
      @explorer.add_exits(table, room[..count], edit @exits, @max_exits)
    }

    @frontier.size += count
    @frontier.visits.push(Visit { resident: visit.resident, size: count })
  }
}

spec fn is_finished(first: u64, table: MoveTable) -> Bool {
  any Resident.finish(resident, possible) returned some(_) {
    resident.first == first and possible == table.layout.possible
  }
}

// Takes back an advance that found nothing, so that the last layer can be read.
pub fn Shard.go_back(edit self) { swap(edit @frontier, edit @previous) }

inline fn Scratch.make_room(edit self, cells: Size, targets: Size) {
  bit_moves.make_room(edit @nearby, cells)
  if @targets.size < targets { @targets.grow_to(targets, 0) }
}

// Writes the cells that a window reaches next to `out`, and returns how many there are. Its loops
// write every item and count only those that are wanted, since a branch would be unpredictable.
inline fn Scratch.expand(
  edit self,
  table: MoveTable,
  cells: [Cell],
  edit resident: Resident,
  edit out: [Cell],
) -> Size {
  edit stepped = @stepped[..]
  edit targets = @targets[..]
  edit nearby = @nearby[..]
  var target_count: Size = 0, count: Size = 0
  table.each_step(
    cells,
    (i, _, members) => { nearby[i] = members },
    (target, members) => {
      stepped[Int(target)] |= members
      targets[target_count] = target
      target_count += Int(members != 0)
    },
  )

  for cell in resident.arrivals {
    offset = table.layout.offset(cell.key)
    stepped[offset] |= cell.members
    targets[target_count] = Offset(offset)
    target_count += 1
  }

  if resident.arrivals.size > kept_arrivals { resident.arrivals = [] }
  resident.arrivals.clear()
  table.small_moves.apply(edit nearby, cells.size)
  first = resident.first
  edit seen = resident.seen else panic("a finished window isn't visited")
  for i, cell in cells {
    offset = table.layout.offset(cell.key)
    members = take_unseen(edit seen[offset], nearby[i] | replace(edit stepped[offset], 0))
    out[count] = Cell { key: cell.key, members }
    count += Int(members != 0)
  }

  // A cell's second turn, here or after the loop above, finds nothing left in `stepped`.
  for target in targets[..target_count] {
    members = take_unseen(edit seen[Int(target)], replace(edit stepped[Int(target)], 0))
    out[count] = Cell { key: first | u64(target), members }
    count += Int(members != 0)
  }

  count
}

inline fn take_unseen(edit seen: u64, reached: u64) -> u64 {
  // Each position that's reached is new just once, and none that was seen is forgotten.
  claim result & old seen == 0 and result & ~reached == 0
  claim seen == old seen | result and reached & ~seen == 0

  unseen = reached & ~seen
  seen |= reached
  unseen
}
