// The positions that a trickle has been through, and those of the older runs that lie near them.
import ./cell_set { CellSet }
import ./layout { Cell }
import ./page
import ./run_cursor
import ./runs { Run }
import ./spans { Span }

const no_keys = Span { first: 1, last: 0 }

// An older run, and the part of it that was last read.
type Source { run: read Run, span: Span = no_keys, cells: List<Cell> = [] }

pub type Seen {
  pub readonly cells: CellSet,
  folder: Path,
  sources: List<Source>,
  max_spans: Size,
  loaded: List<Span> = [],  // the keys for which `cells` has all that the runs have, in order
  recent: Span = no_keys,   // some of those
}

pub fn Seen.new(folder: Path, older: [read Run], take cells: CellSet, max_spans: Size) -> Seen {
  from older

  Seen { cells, folder, sources: older.map(run => Source { run }), max_spans }
}

// Adds a cell's positions, and returns those that neither it nor an older run had. If there's no
// room, it adds none of them. If it has to read the runs, it loads up to `reach` of each one's
// cells on either side.
pub inline fn Seen.add(edit self, cell: Cell, reach: Size) -> u64? {
  if not @recent.has(cell.key) {
    at = @loaded.partition_point(span => span.last < cell.key)
    @recent = if @loaded.get(at) is some(span) and span.has(cell.key) {
      span
    } else {
      try @load(cell.key, at, reach)
    }
  }

  @cells.add(cell)
}

// Loads the keys around one that lies just before the span numbered `at`, and returns them.
fn Seen.load(edit self, key: u64, at: Size, reach: Size) -> Span? {
  if @loaded.size == @max_spans { return none }
  var span = Span {}
  if at > 0 { span.first = @loaded[at - 1].last + 1 }
  if at < @loaded.size { span.last = @loaded[at].first - 1 }
  for edit source in @sources {
    if not source.span.has(key) {
      source.span = run_cursor.read_around(@folder, source.run, key, edit source.cells)
    }

    span.first = max(span.first, source.span.first)
    span.last = min(span.last, source.span.last)
    middle = source.cells.partition_point(cell => cell.key < key)
    if source.cells.get(middle - reach - 1) is some(cell) {
      span.first = max(span.first, cell.key + 1)
    }

    if source.cells.get(middle + reach + 1) is some(cell) {
      span.last = min(span.last, cell.key - 1)
    }
  }

  for source in @sources {
    for cell in source.cells[source.cells.partition_point(cell => cell.key < span.first)..] {
      if cell.key > span.last { break }
      _ = try @cells.add(cell)
    }
  }

  if @loaded.get(at) is some(next) and next.first - 1 == span.last {
    span.last = @loaded.remove(at).last
  }

  if at > 0 and @loaded[at - 1].last + 1 == span.first {
    @loaded[at - 1].last = span.last
  } else {
    @loaded.insert(at, span)
  }

  span
}

pub fn Seen.into_cells(take self) -> CellSet { take @cells }
