// Searches a series of thin layers that are too scattered for a stretch: they're in more windows
// than fit, or each window has too few positions to repay unpacking it.
//
// It keeps just the cells that it comes to, and looks up each move by itself. So it's several times
// as slow as a stretch that fits, but takes no memory or time for the rest of a window.
import ./bit_moves
import ./bitmaps { Bitmap }
import ./cell_set { CellSet, bytes_per_table }
import ./explorer { Explorer }
import ./layout { Cell, Layout }
import ./lookout { Lookout }
import ./move_table { MoveTable }
import ./pace { Pace }
import ./plan { Plan }
import ./radix
import ./run_cursor { Cursor }
import ./runs { Run, Writer }
import ./seen { Seen }
import ./series { Effort, Ending, Series, cells_per_clock_reading }
import ./window_set { WindowSet }

// Each cell that a layer may have takes room in three lists and a span, which may have just
// doubled. At the end, two layers are copied and sorted.
const bytes_per_cell = 192

// The older cells around the frontier's are to take a third of the memory, half on either side.
const sides_per_capacity = 6

// Moves are looked up, and cells are written, about this many at a time.
const batch_size = 64

pub type Trickle {
  frontier: List<Cell> = [],  // in ascending order
  layers: Size = 0,           // how many it has moved on by
  cells: Size = 0,            // how many those have had
  saving: Int = 0,            // the work that it has saved on them
  table: read MoveTable,
  pace: Pace,
  seen: Seen,
  max_cells: Size,        // in any one list
  reached: List<Cell>,    // where some moves lead, which is yet to be looked up
  next: List<Cell> = [],  // what's been found of the next layer
  explorer: Explorer,
  set: WindowSet,          // room to sort in
  nearby: List<u64> = [],  // room to move the small disks in
}
  claim @set.is_empty()

// It takes the `bitmaps` that the last series has left, and its share of memory. If the frontier
// is too wide for it, it leaves them and returns none.
pub fn Trickle.start(
  folder: Path,
  table: MoveTable,
  plan: Plan,
  pace: Pace,
  frontier: Run,
  older: [read Run],
  edit bitmaps: List<Bitmap>,
) -> Trickle? {
  from table, older

  claim if succeeds and result is some(trickle) {
    bytes_per_table * trickle.seen.cells.max_tables + bytes_per_cell * trickle.max_cells
      <= plan.series_bytes()
  }

  max_cells = min(plan.series_bytes() / 4 / bytes_per_cell, plan.max_trickle_cells)
  max_tables = (plan.series_bytes() - max_cells * bytes_per_cell) / bytes_per_table
  if frontier.count() > max_cells or max_tables == 0 { return none }

  var cursor = Cursor.new(folder, frontier, 0), reached = List<Cell>()
  cursor.visit_through(u64.max_value(), cell => reached.push(cell))
  if saving_on(reached, table.layout, pace) < 0 { return none }

  cells = CellSet.new(table.layout.cell_size(), max_tables, bitmaps.take())
  Trickle {
    table,
    pace,
    seen: Seen.new(folder, older, cells, max_cells),
    max_cells,
    reached,
    explorer: Explorer.new(table),
    set: WindowSet.new(table.layout.offset_mask),
  }
}

pub Trickle is Series {
  // Call this just once.
  fn run<E>(
    edit self,
    first_distance: Size,
    edit lookout: Lookout,
    is_due: fn() -> Bool,
    report: fn([u64]) fails E,
  ) -> Ending {
    // The frontier enters as though moves had reached it.
    if not @keep_new(@reached.size) { return :gave_up }
    var positions = @finish_next(), counts = List<u64>(), next_reading = 0
    @move_on()
    length = @pace.trickle_length(@frontier.size)
    while @saving >= 0 and @cells < length and @find_next() {
      counts.push(replace(edit positions, @finish_next()))
      if lookout.sought is some(goal) and @frontier_has(goal) {
        lookout.find_goal_at(first_distance + @layers)
      }

      if @next.is_empty() {
        report(counts)
        return :last_layer
      }

      lookout.leave((edit trail) => trail.add_all(@frontier))
      @move_on()
      @layers += 1
      @cells += @frontier.size
      @saving += saving_on(@frontier, @table.layout, @pace)
      if @cells < next_reading { continue }

      report(counts)
      if is_due() { return :paused }
      counts.clear()
      next_reading = @cells + cells_per_clock_reading
    }

    report(counts)
    :gave_up
  }

  fn effort(self) -> Effort { Effort { layers: @layers, cells: @cells } }

  fn take_frontier(edit self) -> List<Cell> { @frontier.take() }

  fn write_earlier(self, frontier: [Cell], edit writer: Writer) {
    var later = frontier + @next, at = 0, cells = List<Cell>()
    later.sort_by(cell => cell.key)
    @seen.cells.each_cell(cell => {
      var members = cell.members
      while later.get(at) is some(newer) and newer.key == cell.key {
        members &= ~newer.members
        at += 1
      }

      if members != 0 { cells.push(Cell { key: cell.key, members }) }
      if cells.size == batch_size {
        writer.add_all(cells)
        cells.clear()
      }
    })

    writer.add_all(cells)
  }

  fn into_bitmaps(take self) -> List<Bitmap> { (take @seen).into_cells().into_bitmaps() }
}

inline fn saving_on(layer: [Cell], layout: Layout, pace: Pace) -> Int {
  var windows = 1
  for i in 1..layer.size {
    windows += Int(layer[i].key > layout.last_key(layer[i - 1].key))
  }

  pace.trickle_saving(layer.size, windows)
}

inline fn Trickle.move_on(edit self) {
  swap(edit @frontier, edit @next)
  @next.clear()
}

fn Trickle.frontier_has(self, position: Cell) -> Bool {
  @frontier.get(@frontier.partition_point(cell => cell.key < position.key)) is some(cell)
    and cell.key == position.key
    and cell.members & position.members != 0
}

// Returns false if the next layer doesn't fit.
fn Trickle.find_next(edit self) -> Bool {
  var start = 0
  while start < @frontier.size {
    start = @make_moves(start) else return false
    if not @keep_new(@frontier.size) { return false }
  }

  true
}

// Replaces `reached` by where the moves lead from one or more of the frontier's windows. Returns
// where the next window starts, or none if they don't fit.
simd fn Trickle.make_moves(edit self, first_cell: Size) -> Size? {
  table = @table
  edit reached = @reached
  reached.clear()
  var start = first_cell
  while start < @frontier.size and reached.size < batch_size {
    cells = @frontier[start..window_end(@frontier, start, table.layout)]
    start += cells.size
    if reached.size + cells.size * (1 + table.steps_per_cell) > @max_cells { return none }

    first = table.layout.first_key(cells[0].key)
    bit_moves.make_room(edit @nearby, cells.size)
    edit nearby = @nearby[..]
    table.each_step(
      cells,
      (i, _, members) => { nearby[i] = members },
      (target, members) => {
        if members != 0 { reached.push(Cell { key: first | u64(target), members }) }
      },
    )

    table.small_moves.apply(edit nearby, cells.size)
    for i, cell in cells {
      if nearby[i] != 0 { reached.push(Cell { key: cell.key, members: nearby[i] }) }
    }

    @explorer.add_exits(table, cells, edit reached, @max_cells)
    if reached.size > @max_cells { return none }
  }

  start
}

inline fn window_end(cells: [Cell], start: Size, layout: Layout) -> Size {
  last = layout.last_key(cells[start].key)
  var end = start + 1
  while end < cells.size and cells[end].key <= last { end += 1 }
  end
}

// Adds what's new in `reached` to the next layer, or returns false once that doesn't fit. `width`
// is how many cells the frontier has.
fn Trickle.keep_new(edit self, width: Size) -> Bool {
  reach = @seen.cells.capacity() / sides_per_capacity / width
  for cell in @reached {
    if @next.size == @max_cells { return false }
    members = @seen.add(cell, reach) else return false
    if members != 0 { @next.push(Cell { key: cell.key, members }) }
  }

  true
}

// Sorts the next layer, and leaves out what breaks a rule. Returns how many positions it stands
// for.
simd fn Trickle.finish_next(edit self) -> u64 {
  table = @table
  @reached.grow_to(@next.size, Cell { key: 0, members: 0 })
  @next.truncate(radix.sort_distinct(edit @next, edit @reached[..@next.size], edit @set))
  var start = 0, count = 0, positions: u64 = 0
  while start < @next.size {
    end = window_end(@next, start, table.layout)
    legal = @explorer.keep_legal(table, edit @next[start..end])
    positions += layout.count_members(@next[start..start + legal]) * table.copies(@next[start].key)
    for i in 0..legal { @next[count + i] = @next[start + i] }
    count += legal
    start = end
  }

  @next.truncate(count)
  positions
}
