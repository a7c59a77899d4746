// Counts a layer, and finds its exits, which are the few moves that leave their window. Those are
// sorted in batches, to be merged into the next layer.
import ./batches { Pile }
import ./explorer { Explorer }
import ./layout { Cell }
import ./move_table { MoveTable }
import ./run_cursor { Cursor }
import ./runs { Run }
import ./spans { Span }

// `positions` is how many the layer stands for.
pub data Survey { positions: u64 = 0, exits: List<Run> = [] }

pub fn Survey.add(edit self, take part: Survey) {
  @positions += part.positions
  @exits.append(take part.exits)
}

pub fn Survey.memory_bytes(self) -> Int {
  claim result == @memory()

  @exits.sum(run => run.memory_bytes())
}

pub spec fn Survey.memory(self) -> Int { @exits.sum(run => run.memory()) }

pub fn Survey.remove_files(self, folder: Path) {
  for run in @exits { run.remove_files(folder) }
}

// Surveys one core's part of a layer.
pub type Surveyor { table: read MoveTable, explorer: Explorer, pile: Pile, positions: u64 = 0 }

pub fn Surveyor.new(table: MoveTable, take pile: Pile) -> Surveyor {
  Surveyor { table, explorer: Explorer.new(table), pile }
}

// Takes all that the layer has of one window.
pub fn Surveyor.add_window(edit self, cells: [Cell]) {
  if cells.is_empty() { return }
  @positions += count_members(cells) * @table.copies(cells[0].key)

  // Nearly always, the batch has room for all their exits at once.
  var rest = cells, count = cells.size
  while not rest.is_empty() {
    part = rest.first_items(count)
    var fitted = false
    @pile.fill((edit batch, max_size) => {
      fitted = add_exits_that_fit(@table, part, edit @explorer, edit batch, max_size)
    })

    if fitted { rest = rest[part.size..] } else { count = part.size / 2 }
  }
}

simd fn count_members(cells: [Cell]) -> u64 { layout.count_members(cells) }

// Adds all the exits of some of a window's cells, or adds none and returns false. A single cell's
// are always added.
simd fn add_exits_that_fit(
  table: MoveTable,
  cells: [Cell],
  edit explorer: Explorer,
  edit out: List<Cell>,
  max_size: Size,
) -> Bool {
  claim cells.size == 1 or out.size <= max(old out.size, max_size)

  start = out.size
  limit = if cells.size == 1 { Size.max_items() } else { max_size }
  explorer.add_exits(table, cells, edit out, limit)
  if out.size <= limit { return true }
  out.truncate(start)
  false
}

// Takes a span of a layer that wasn't surveyed as it was written.
pub fn Surveyor.add_span(edit self, folder: Path, layer: Run, span: Span) {
  var cursor = Cursor.new(folder, layer, span.first)
  layout = @table.layout
  cursor.visit_windows(layout, span.last, cells => @add_window(cells))
}

pub fn Surveyor.finish(take self, max_runs: Size, max_held_bytes: Size) -> Survey {
  require max_runs >= 1

  claim if succeeds { result.memory() <= runs.most_memory(max_held_bytes) }

  Survey { positions: @positions, exits: (take @pile).finish(max_runs, max_held_bytes) }
}
