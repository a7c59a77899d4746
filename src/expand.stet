// Finds the next layer, a window at a time.
//
// The frontier is sorted, and most moves stay in the window that they start from. For those, the
// high digits are in order already, so each window's moves are a batch that needs only the radix
// sort's last step. That is merged with the sorted exits, and against the earlier layers.
import ./explorer { Explorer }
import ./layout { Cell }
import ./merge { Sources }
import ./move_table { MoveTable }
import ./run_cursor { Cursor }
import ./runs { Run }
import ./spans { Span }
import ./window_set { WindowSet }

// Visits the positions of `span` that are one move from the frontier, and are in neither it nor an
// older run. They come in order, a whole window's at once. `exits` has all the frontier's exits.
pub fn each_new_window<E>(
  folder: Path,
  table: MoveTable,
  frontier: Run,
  exits: [Run],
  older: [read Run],
  span: Span,
  buffer_bytes: Size,
  visit: fn([Cell]) fails E,
) {
  pages = merge.buffer_pages(buffer_bytes, 1 + exits.size + older.size)
  var cursor = Cursor.new(folder, frontier, span.first, pages)
  var arrivals = Sources.new(folder, exits, span, pages)
  var seen = older.map(run => Cursor.new(folder, run, span.first, pages))
  var explorer = Explorer.new(table)
  var set = WindowSet.new(table.layout.offset_mask), cells = set.room_to_drain()
  while earlier(cursor.head(), arrivals.head()) is some(head) and head <= span.last {
    (first, last) = (table.layout.first_key(head), table.layout.last_key(head))
    count = cursor.read_through(last, edit cells)
    arrivals.add_to(edit set, last)
    set.replace_by_moves(table, cells[..count])
    for edit run in seen { merge.subtract(edit set, edit run, first) }

    reached = set.drain(first, edit cells)
    legal = explorer.keep_legal(table, edit cells[..reached])
    visit(cells[..legal])
  }
}

fn earlier(a: u64?, b: u64?) -> u64? {
  if a is some(x) and b is some(y) { min(x, y) } else { a else b }
}
