// One core's share of a stretch of thin layers: some windows, and their part of the frontier.
import ./bit_moves
import ./explorer { Explorer }
import ./layout { Cell, max_window_cells }
import ./move_table { MoveTable, Offset }

pub type Bitmap = Box<[u64; max_window_cells]>

// A window whose earlier layers are unpacked, in `seen`. That has the frontier too.
pub data Resident {
  first: u64,
  copies: u64,
  seen: Bitmap,
  arrivals: List<Cell> = [],  // the exits of other windows that lead here
  is_listed: Bool = false,    // whether the shard's frontier has a Visit for it
  has_news: Bool = false,     // whether it has seen more than the older runs have
}

// A window's cells are in its layer's list, from the end of the Visit before up to `end`.
type Visit { resident: Size, end: Size }

// Only the first `size` cells count. The rest is room to write in.
type Layer { visits: List<Visit> = [], cells: List<Cell> = [], size: Size = 0 }

pub type Shard {
  pub readonly residents: List<Resident> = [],
  pub readonly positions: u64 = 0,      // how many the frontier stands for
  pub readonly exits: List<Cell> = [],  // the frontier's, unless there are too many
  max_exits: Size,
  frontier: Layer = Layer {},
  previous: Layer = Layer {},
  explorer: Explorer,
  stepped: Bitmap,  // where the middle disks' moves have led, in the current window
  targets: List<Offset> = [],
  nearby: List<u64> = [],
}

pub fn Shard.new(table: MoveTable, max_exits: Size) -> Shard {
  Shard { max_exits, explorer: Explorer.new(table), stepped: Box.of([u64(0); max_window_cells]) }
}

pub fn Shard.frontier_cells(self) -> [Cell] { @frontier.cells[..@frontier.size] }

pub fn Shard.has_too_many_exits(self) -> Bool { @exits.size > @max_exits }

pub fn Shard.busy_windows(self) -> Size { @frontier.visits.size }

// Returns the window's number in this shard.
pub fn Shard.adopt(edit self, take resident: Resident) -> Size {
  @residents.push(resident)
  @residents.size - 1
}

// Has a cell join the next layer, apart from the positions that its window has seen.
pub fn Shard.receive(edit self, number: Size, cell: Cell) {
  edit resident = @residents[number]
  resident.arrivals.push(cell)
  if not replace(edit resident.is_listed, true) {
    @frontier.visits.push(Visit { resident: number, end: @frontier.size })
  }
}

// Moves on by one layer, and finds the new frontier's exits.
pub simd fn Shard.advance(edit self, table: MoveTable) {
  swap(edit @frontier, edit @previous)
  @frontier.visits.clear()
  @frontier.size = 0
  @positions = 0
  @exits.clear()
  var start: Size = 0
  for visit in @previous.visits {
    edit resident = @residents[visit.resident]
    cells = @previous.cells[start..visit.end]
    start = visit.end

    most_targets = cells.size * table.steps_per_cell + resident.arrivals.size
    bit_moves.make_room(edit @nearby, cells.size)
    @targets.grow_to(most_targets, 0)
    @frontier.cells.grow_to(
      @frontier.size + min(cells.size + most_targets, max_window_cells) + 1,
      Cell { key: 0, members: 0 },
    )

    edit room = @frontier.cells[@frontier.size..]
    reached =
      expand(table, cells, edit resident, edit @stepped, edit @targets, edit @nearby, edit room)
    count = @explorer.keep_legal(table, edit room[..reached])
    resident.is_listed = count > 0
    if count == 0 { continue }

    resident.has_news = true
    @positions += layout.count_members(room[..count]) * resident.copies
    if @exits.size <= @max_exits { @explorer.add_exits(table, room[..count], edit @exits) }
    @frontier.size += count
    @frontier.visits.push(Visit { resident: visit.resident, end: @frontier.size })
  }
}

// Takes back an advance that found nothing, so that the last layer can be read.
pub fn Shard.go_back(edit self) { swap(edit @frontier, edit @previous) }

// Writes the cells that a window reaches next to `out`, and returns how many there are. Its loops
// write every item and count only those that are wanted, since a branch would be unpredictable.
inline fn expand(
  table: MoveTable,
  cells: [Cell],
  edit resident: Resident,
  edit stepped: Bitmap,
  edit targets: [Offset],
  edit nearby: [u64],
  edit out: [Cell],
) -> Size {
  var target_count: Size = 0, count: Size = 0
  edit cells_nearby = nearby[..cells.size]
  table.each_step(
    cells,
    (i, _, members) => { cells_nearby[i] = members },
    (target, members) => {
      stepped[Int(target)] |= members
      targets[target_count] = target
      target_count += Int(members != 0)
    },
  )

  for cell in resident.arrivals {
    offset = table.layout.offset(cell.key)
    stepped[offset] |= cell.members
    targets[target_count] = Offset(offset)
    target_count += 1
  }

  resident.arrivals.clear()
  table.small_moves.apply(edit nearby, cells.size)
  for i, cell in cells {
    offset = table.layout.offset(cell.key)
    reached = nearby[i] | replace(edit stepped[offset], 0)
    members = take_unseen(edit resident.seen[offset], reached)
    out[count] = Cell { key: cell.key, members }
    count += Int(members != 0)
  }

  // A cell's second turn, here or after the loop above, finds nothing left in `stepped`.
  for target in targets[..target_count] {
    members = take_unseen(edit resident.seen[Int(target)], replace(edit stepped[Int(target)], 0))
    out[count] = Cell { key: resident.first | u64(target), members }
    count += Int(members != 0)
  }

  count
}

inline fn take_unseen(edit seen: u64, reached: u64) -> u64 {
  unseen = reached & ~seen
  seen |= reached
  unseen
}
