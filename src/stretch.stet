// Searches a stretch of thin layers, whose runs would take longer to open than their moves to find.
//
// A thin frontier stays in the same few windows for many layers. So when it enters one, that
// window's part of the earlier layers is read once, and kept unpacked. The stretch ends when memory
// is full or it's time to save, and what it has seen is then written as one run.
import ./layout { Cell, max_window_cells }
import ./move_table { MoveTable }
import ./plan { Plan }
import ./radix
import ./run_cursor { Cursor }
import ./runs { Run, Writer }
import ./shard { Resident, Shard }
import ./window { Window }

const bytes_per_window = 8 * max_window_cells + 512

// A cell takes 16 bytes in each of two layers, and a list may have twice the room that it uses.
const bytes_per_cell = 64

// Reading the clock takes as long as a few cells do, so it's read once for this many.
const cells_per_clock_reading = 256

type Address { shard: Size, number: Size }

pub type Stretch {
  pub readonly layers: Size = 0,  // how many it has moved on by
  folder: Path,
  table: read MoveTable,
  older: [read Run],
  max_bytes: Size,
  min_shared_cells: Size,
  shards: List<Shard>,
  addresses: Map<u64, Address> = Map(),  // by a window's first key
}

pub type Ending = no_room | paused | last_layer

// Returns none if the frontier doesn't fit in `max_bytes`.
pub fn Stretch.start(
  folder: Path,
  table: MoveTable,
  plan: Plan,
  frontier: Run,
  older: [read Run],
  max_bytes: Size,
) -> Stretch? {
  from table, older

  if frontier.count() > max_bytes / bytes_per_cell { return none }
  var stretch = Stretch {
    folder,
    table,
    older,
    max_bytes,
    min_shared_cells: plan.min_shard_cells * plan.workers,
    shards: List.filled_by(plan.workers, _ => Shard.new(table, plan.batch_cells)),
  }

  // The frontier enters as though each of its cells were an exit.
  var cursor = Cursor.new(folder, frontier, 0, 16), cells = table.layout.room()
  while cursor.head() is some(head) {
    count = cursor.read_through(table.layout.last_key(head), edit cells)
    for cell in cells[..count] {
      if not stretch.send(cell, frontier.count()) { return none }
    }
  }

  stretch.advance_shards(frontier.count())
  stretch
}

// Moves on by as many layers as it can, and reports the count of each one that it leaves or ends
// at.
pub fn Stretch.run<E>(edit self, is_due: fn() -> Bool, report: fn(u64) fails E) -> Ending {
  var cells = @frontier_size(), until_reading = 0
  loop {
    if not @send_exits(cells) { return :no_room }
    var positions: u64 = 0
    for shard in @shards { positions += shard.positions }
    report(positions)

    @advance_shards(cells)
    cells = @frontier_size()
    if cells == 0 {
      for edit shard in @shards { shard.go_back() }
      return :last_layer
    }

    @layers += 1
    until_reading -= cells
    if until_reading < 0 {
      if is_due() { return :paused }
      until_reading = cells_per_clock_reading
    }
  }
}

fn Stretch.frontier_size(self) -> Int { @shards.sum(shard => shard.frontier_cells().size) }

fn Stretch.advance_shards(edit self, cells: Int) {
  table = @table
  if cells >= @min_shared_cells {
    @shards.parallel_each((_, edit shard) => shard.advance(table))
  } else {
    for edit shard in @shards { shard.advance(table) }
  }
}

// Returns false if the next layer mightn't fit.
fn Stretch.send_exits(edit self, cells: Int) -> Bool {
  var most_cells = cells * (1 + @table.steps_per_cell)
  for shard in @shards {
    if shard.has_too_many_exits() { return false }
    most_cells += shard.exits.size
  }

  for from in 0..@shards.size {
    for i in 0..@shards[from].exits.size {
      if not @send(@shards[from].exits[i], most_cells) { return false }
    }
  }

  @has_room(@addresses.size, most_cells)
}

fn Stretch.has_room(self, windows: Int, cells: Int) -> Bool {
  windows * bytes_per_window + cells * bytes_per_cell <= @max_bytes
}

// Passes a cell to its window. Returns false if there's no room for that beside `most_cells`.
fn Stretch.send(edit self, cell: Cell, most_cells: Int) -> Bool {
  first = @table.layout.first_key(cell.key)
  address = @addresses.get(first) else {
    if not @has_room(@addresses.size + 1, most_cells) { return false }
    @unpack(first)
  }

  @shards[address.shard].receive(address.number, cell)
  true
}

// Reads a window from the older runs, and gives it to the shard that has least to do.
fn Stretch.unpack(edit self, first: u64) -> Address {
  layout = @table.layout
  var seen = Box.of([u64(0); max_window_cells])
  for run in @older {
    var cursor = Cursor.new(@folder, run, first, 16)
    cursor.visit_through(layout.last_key(first), cell => {
      seen[layout.offset(cell.key)] |= cell.members
    })
  }

  shard = @shards.find_min_by(shard => shard.busy_windows()) else panic("there's always a shard")
  number = @shards[shard].adopt(Resident { first, copies: @table.copies(first), seen })
  @addresses[first] = Address { shard, number }
  Address { shard, number }
}

// Writes the frontier, and to `earlier` the layers that the stretch has left behind. Those may come
// with some that are older still.
pub fn Stretch.write(self, edit frontier: Writer, edit earlier: Writer) {
  var bitmap = Window.new(@table.layout.offset_mask), room = bitmap.room()
  var cells = @shards.flat_map(shard => copy shard.frontier_cells()), spare = copy cells
  _ = radix.sort_distinct(edit cells, edit spare, edit bitmap)
  frontier.add_all(cells)

  var next = 0
  for first in @addresses.keys().sorted() {
    address = @addresses[first]
    resident = @shards[address.shard].residents[address.number]
    if not resident.has_news { continue }
    for offset in 0..@table.layout.possible.size {
      bitmap.add(Cell { key: u64(offset), members: resident.seen[offset] })
    }

    while next < cells.size and cells[next].key <= bitmap.last_key(first) {
      bitmap.remove(cells[next])
      next += 1
    }

    count = bitmap.drain(first, edit room)
    earlier.add_all(room[..count])
  }
}
