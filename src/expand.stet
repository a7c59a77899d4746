// Finds the next layer in two passes over the frontier. Each core makes them over a span of its
// own.
//
// The first pass finds the exits, which are the few moves that leave their window, and sorts them
// in batches. For the other moves, the high digits are in order already, so each window's moves are
// a batch that needs only the radix sort's last step. The second pass does that step, merges in the
// exits, and removes the earlier layers.
import ./batches { Pile }
import ./explorer { Explorer }
import ./layout { Cell }
import ./merge { Sources }
import ./move_table { MoveTable }
import ./run_cursor { Cursor }
import ./runs { Run, Writer }
import ./spans { Span }
import ./window { Window }

const frontier_buffer_pages = 16

// Adds the exits of a span of the frontier to `pile`, and returns how many positions the span
// stands for.
pub fn find_exits(
  folder: Path,
  table: MoveTable,
  frontier: Run,
  span: Span,
  edit pile: Pile,
) -> u64 {
  var explorer = Explorer.new(table), positions: u64 = 0
  var cursor = Cursor.new(folder, frontier, span.first, frontier_buffer_pages)
  var cells = table.layout.room()
  while cursor.head() is some(head) and head <= span.last {
    count = cursor.read_through(table.layout.last_key(head), edit cells)
    pile.fill((edit batch) => {
      positions += survey(table, cells[..count], edit explorer, edit batch)
    })
  }

  positions
}

// Adds one window's exits to `out`, and returns how many positions its cells stand for.
simd fn survey(
  table: MoveTable,
  cells: [Cell],
  edit explorer: Explorer,
  edit out: List<Cell>,
) -> u64 {
  explorer.add_exits(table, cells, edit out)
  layout.count_members(cells) * table.copies(cells[0].key)
}

// Writes the positions of `span` that are one move from the frontier, and are in neither it nor an
// older run. `exits` has to have all the frontier's exits.
pub fn write_next_layer(
  folder: Path,
  table: MoveTable,
  frontier: Run,
  exits: [Run],
  older: [read Run],
  span: Span,
  buffer_bytes: Size,
  edit writer: Writer,
) {
  pages = merge.buffer_pages(buffer_bytes, 1 + exits.size + older.size)
  var cursor = Cursor.new(folder, frontier, span.first, pages)
  var arrivals = Sources.new(folder, exits, span, pages)
  var seen = older.map(run => Cursor.new(folder, run, span.first, pages))
  var explorer = Explorer.new(table)
  var bitmap = Window.new(table.layout.offset_mask), cells = bitmap.room()
  while earlier(cursor.head(), arrivals.head()) is some(head) and head <= span.last {
    (first, last) = (bitmap.first_key(head), bitmap.last_key(head))
    count = cursor.read_through(last, edit cells)
    arrivals.add_to(edit bitmap, last)
    bitmap.replace_by_moves(table, cells[..count])
    for edit run in seen { merge.subtract(edit bitmap, edit run, first) }

    reached = bitmap.drain(first, edit cells)
    legal = explorer.keep_legal(table, edit cells[..reached])
    writer.add_all(cells[..legal])
  }
}

fn earlier(a: u64?, b: u64?) -> u64? {
  if a is some(x) and b is some(y) { min(x, y) } else { a else b }
}
