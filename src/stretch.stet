// Searches a stretch of thin layers, whose runs would take longer to open than their moves to find.
//
// A thin frontier stays in the same few windows for many layers. So when it enters one, that
// window's part of the earlier layers is read once, and kept unpacked. The stretch ends when memory
// is full or it's time to save, and what it has seen is then written as one run.
import ./bitmaps { Bitmap, bytes_per_bitmap }
import ./layout { Cell }
import ./lookout { Lookout }
import ./move_table { MoveTable }
import ./plan { Plan }
import ./radix
import ./run_cursor { Cursor }
import ./runs { Run, Writer }
import ./series { Effort, Ending, Series, cells_per_clock_reading }
import ./shard { Resident, Shard }
import ./window_set { WindowSet }

// A window has a bitmap and a list of arrivals until it's finished.
const bytes_per_open_window = bytes_per_bitmap + bytes_per_cell * shard.kept_arrivals
const bytes_per_window = 256
const bytes_per_cell = 16

// The frontier changes slowly, and a window that changes cores leaves its cache behind.
const layers_between_moves = 4

// Unpacking this many windows takes too little time to be worth giving up over.
const windows_on_trust = 256

// The frontier's windows are unpacked with those that their exits lead to, about this many in all.
const windows_per_visit = 4

type NoRoom {}

type Address { shard: Size, number: Size }

// Where a position is, in a window that's unpacked.
type Spot { address: Address, offset: Int, member: u64 }

pub type Stretch {
  layers: Size = 0,  // how many it has moved on by
  cells: Size = 0,   // how many those layers have had
  folder: Path,
  table: read MoveTable,
  older: [read Run],
  free_bytes: Int,  // what the windows leave for the cells
  plan: Plan,
  window_size: u64,  // how many positions a window can have
  shards: List<Shard>,
  addresses: Map<u64, Address> = Map(),  // by a window's first key
  inherited: List<Bitmap>,  // unused bitmaps from the last series, in the room that's free
}
  // The windows and their bitmaps never take more than the stretch's share of memory.
  claim 0 <= @free_bytes <= @plan.series_bytes() - window_bytes(@shards)

spec fn window_bytes(shards: [Shard]) -> Int { shards.sum(shard => bytes_of(shard)) }

spec fn bytes_of(shard: Shard) -> Int {
  bytes_per_open_window * shard.bitmaps() + bytes_per_window * shard.residents.size
}

// It takes the `bitmaps` that the last series has left. If the frontier doesn't fit in the
// plan's memory, it leaves its own there and returns none.
pub fn Stretch.start(
  folder: Path,
  table: MoveTable,
  plan: Plan,
  frontier: Run,
  older: [read Run],
  edit bitmaps: List<Bitmap>,
) -> Stretch? {
  from table, older

  // The frontier is listed twice, since it enters as though each of its cells were an exit.
  most_cells = 2 * frontier.count()
  if most_cells > plan.series_bytes() / bytes_per_cell { return none }
  var stretch = Stretch {
    folder,
    table,
    older,
    free_bytes: plan.series_bytes(),
    plan,
    window_size: table.layout.window_size(),
    shards: [Shard.new(table, plan.batch_cells)],
    inherited: bitmaps.take(),
  }

  stretch.make_room(most_cells)
  var cursor = Cursor.new(folder, frontier, 0)
  cursor.visit_windows(table.layout, u64.max_value(), cells => {
    for cell in cells {
      if not stretch.send(cell, most_cells) { fail NoRoom {} }
    }
  }) catch NoRoom {} {
    bitmaps = stretch.into_bitmaps()
    return none
  }

  stretch.advance_shards(frontier.count())
  stretch
}

pub Stretch is Series {
  fn run<E>(
    edit self,
    first_distance: Size,
    edit lookout: Lookout,
    is_due: fn() -> Bool,
    report: fn([u64]) fails E,
  ) -> Ending {
    var counts = List<u64>(), max_cells = 0, round = 0
    loop {
      cells = @frontier_size()
      round += 1
      if @is_shared(cells) and round % layers_between_moves == 0 { @even_out() }
      if not @send_exits(cells) {
        @make_room(0)
        return :gave_up
      }

      // No earlier layer has the goal, so if it has been seen, it's in the frontier.
      var goal = @spot_of(lookout.sought)
      if @has_seen(goal) {
        lookout.find_goal_at(first_distance + @layers)
        goal = none
      }

      counts.clear()
      has_more = @advance_to_an_exit(max_cells, goal, edit counts)
      @make_room(0)
      report(counts)
      if not has_more { return :last_layer }
      lookout.leave((edit trail) => {
        for shard in @shards { trail.add_all(shard.previous_cells()) }
      })

      if is_due() { return :paused }
      if @is_wasteful() { return :gave_up }

      // The shards have only the layer that they've just left, so to keep each, it takes one at a
      // time.
      max_cells = if lookout.keeps_layers() { 0 } else { cells_per_clock_reading }
    }
  }

  fn effort(self) -> Effort {
    Effort {
      layers: @layers,
      cells: @cells,
      waste: @addresses.size * @plan.unpacking_work - @cells,
    }
  }

  fn take_frontier(edit self) -> List<Cell> {
    var cells = @shards.flat_map(shard => copy shard.frontier_cells()), spare = copy cells
    var set = WindowSet.new(@table.layout.offset_mask)
    cells.truncate(radix.sort_distinct(edit cells, edit spare, edit set))
    cells
  }

  fn write_earlier(self, frontier: [Cell], edit writer: Writer) {
    var set = WindowSet.new(@table.layout.offset_mask), room = set.room_to_drain(), next = 0
    for first in @addresses.keys().sorted() {
      address = @addresses[first]
      resident = @shards[address.shard].residents[address.number]
      if not resident.has_news { continue }
      for offset, possible in @table.layout.possible {
        members = if resident.seen is some(seen) { seen[offset] & possible } else { possible }
        set.add(Cell { key: u64(offset), members })
      }

      while next < frontier.size and frontier[next].key <= @table.layout.last_key(first) {
        set.remove(frontier[next])
        next += 1
      }

      count = set.drain(first, edit room)
      writer.add_all(room[..count])
    }
  }

  fn into_bitmaps(take self) -> List<Bitmap> {
    var bitmaps = @inherited.take()
    for shard in take @shards { bitmaps.append(shard.into_bitmaps()) }
    bitmaps
  }
}

// Moves on by one layer, and then by more while they have no exits and don't have the goal, up to
// about `max_cells` in all. Adds the count of each that it leaves. If it gets to the last layer, it
// adds that too and returns false.
simd fn Stretch.advance_to_an_exit(
  edit self,
  max_cells: Int,
  goal: Spot?,
  edit counts: List<u64>,
) -> Bool {
  var cells = @frontier_size(), total = 0
  loop {
    var positions: u64 = 0
    for shard in @shards { positions += shard.positions }
    counts.push(positions)
    @advance_shards(cells)
    cells = @frontier_size()
    if cells == 0 {
      for edit shard in @shards { shard.go_back() }
      return false
    }

    @layers += 1
    @cells += cells
    total += cells
    if total > max_cells
        or @shards.any(shard => not shard.exits.is_empty())
        or @has_seen(goal)
        or @spare_bytes(@most_successors(cells)) < 0 {
      return true
    }
  }
}

// Whether the windows that the frontier has left had too few cells to repay unpacking them.
fn Stretch.is_wasteful(self) -> Bool {
  var left = @addresses.size
  for shard in @shards { left -= windows_per_visit * shard.frontier_windows() }
  (left - windows_on_trust) * @plan.unpacking_work > @cells
}

// A stretch that can't start may have filled its memory with windows before it found that out.
pub fn failed_start(plan: Plan, frontier: Run) -> Effort {
  Effort {
    waste: min(frontier.count(), plan.series_bytes() / bytes_per_open_window) * plan.unpacking_work,
  }
}

// Returns none unless the position's window is unpacked.
fn Stretch.spot_of(self, position: Cell?) -> Spot? {
  cell = try position
  address = try @addresses.get(@table.layout.first_key(cell.key))
  Spot { address, offset: @table.layout.offset(cell.key), member: cell.members }
}

inline fn Stretch.has_seen(self, position: Spot?) -> Bool {
  position is some(spot)
    and @shards[spot.address.shard].has_seen(spot.address.number, spot.offset, spot.member)
}

// Returns how many cells this many can lead to, apart from their exits.
inline fn Stretch.most_successors(self, cells: Int) -> Int { cells * (1 + @table.steps_per_cell) }

inline fn Stretch.frontier_size(self) -> Int {
  var cells = 0
  for shard in @shards { cells += shard.frontier_size() }
  cells
}

inline fn Stretch.advance_shards(edit self, cells: Int) {
  table = @table
  if @is_shared(cells) {
    @shards.parallel_each((_, edit shard) => shard.advance(table))
  } else {
    for edit shard in @shards { shard.advance(table) }
  }
}

fn Stretch.is_shared(self, cells: Int) -> Bool { cells >= @plan.min_shard_cells * @plan.workers }

// Moves a window from the shard that has most to do to the one that has least. There's only one
// shard until the frontier is worth sharing.
fn Stretch.even_out(edit self) {
  while @shards.size < @plan.workers { @shards.push(Shard.new(@table, @plan.batch_cells)) }
  most = @shards.find_max_by(shard => shard.frontier_size()) else return
  least = @least_busy()
  if most == least or @free_bytes < bytes_per_window { return }
  (first, number) =
    @shards.edit_two(most, least, (edit busy, edit idle) => busy.share_with(edit idle)) else return
  @free_bytes -= bytes_per_window
  @addresses[first] = Address { shard: least, number }
}

fn Stretch.least_busy(self) -> Size {
  @shards.find_min_by(shard => shard.frontier_size()) else panic("there's always a shard")
}

// Returns false if the next layer mightn't fit.
fn Stretch.send_exits(edit self, cells: Int) -> Bool {
  var most_cells = @most_successors(cells)
  for shard in @shards {
    if shard.has_too_many_exits() { return false }
    most_cells += shard.exits.size
  }

  for from in 0..@shards.size {
    for i in 0..@shards[from].exits.size {
      if not @send(@shards[from].exits[i], most_cells) { return false }
    }
  }

  @spare_bytes(most_cells) >= 0
}

// Returns how much memory would be left if this many more cells were listed.
inline fn Stretch.spare_bytes(self, more_cells: Int) -> Int {
  claim result <= @free_bytes - more_cells * bytes_per_cell

  var cells = more_cells
  for shard in @shards { cells += shard.listed_cells() }
  @free_bytes - cells * bytes_per_cell
}

// Frees the inherited bitmaps whose room has been taken, or would be by this many more cells.
fn Stretch.make_room(edit self, more_cells: Int) {
  @inherited.truncate(max(@spare_bytes(more_cells), 0) / bytes_per_open_window)
}

// Passes a cell to its window. Returns false if there's no room for that beside `most_cells`.
fn Stretch.send(edit self, cell: Cell, most_cells: Size) -> Bool {
  first = @table.layout.first_key(cell.key)
  address = @addresses.get(first) else {
    if @spare_bytes(most_cells) < bytes_per_open_window + bytes_per_window { return false }
    @unpack(first)
  }

  @shards[address.shard].receive(address.number, cell)
  true
}

// Reads a window from the older runs, and gives it to the shard that has least to do.
fn Stretch.unpack(edit self, first: u64) -> Address {
  proved require @free_bytes >= bytes_per_open_window + bytes_per_window

  layout = @table.layout
  var seen = @empty_bitmap(), unseen = @window_size
  for run in @older {
    var cursor = Cursor.new(@folder, run, first)
    cursor.visit_through(layout.last_key(first), cell => {
      offset = layout.offset(cell.key)
      unseen -= u64((cell.members & layout.possible[offset] & ~seen[offset]).count_ones())
      seen[offset] |= cell.members
    })
  }

  owner = @least_busy()
  @free_bytes -= bytes_per_window
  number = @shards[owner].adopt(Resident { first, copies: @table.copies(first), seen, unseen })
  @addresses[first] = Address { shard: owner, number }
  Address { shard: owner, number }
}

// A finished window's bitmap has been paid for already, and any other comes out of `free_bytes`.
fn Stretch.empty_bitmap(edit self) -> Bitmap {
  proved require @free_bytes >= bytes_per_open_window
  claim old @free_bytes - bytes_per_open_window
    <= @free_bytes
    <= @plan.series_bytes() - window_bytes(@shards) - bytes_per_open_window

  for edit shard in @shards {
    spare = shard.take_spare() else continue
    return bitmaps.recycle(spare)
  }

  @free_bytes -= bytes_per_open_window
  bitmaps.recycle(@inherited.pop())
}
