// Reads a run in ascending order, and can skip far ahead without reading what's in between.
import ./layout { Cell, Layout }
import ./page { Place }
import ./runs { Piece, PieceReader, Run }
import ./spans { Span }

// Reading more at once gains nothing.
pub const max_pages = 64

// What a cursor reads at once, unless it shares a merge's buffers.
const usual_pages = 16

pub type BufferPages = Int where 1 <= it <= max_pages

pub type Cursor {
  folder: Path,
  pieces: [Piece],  // the current piece, and those after it
  max_buffer_pages: BufferPages,
  buffer: List<u8> = [],   // consecutive pages of the current piece, unless it's held
  buffer_start: Size = 0,  // the number of the first of them
  page_number: Size = 0,
  place: Place? = none,
}

// Starts at the first key that's at least `start`.
pub fn Cursor.new(
  folder: Path,
  run: Run,
  start: u64,
  max_buffer_pages: BufferPages = usual_pages,
) -> Cursor {
  from run

  var cursor = Cursor { folder, pieces: run.pieces, max_buffer_pages }
  cursor.enter_piece_with(start)
  cursor.skip_to(start)
  cursor
}

// Returns the next key, or none at the end of the run.
pub fn Cursor.head(self) -> u64? { @place?.key }

// Visits and passes the cells through the key `limit`, but stops at the end of the current page.
pub inline fn Cursor.visit_page(edit self, limit: u64, visit: fn(Cell)) {
  place = @place else return
  @place = page.visit_through(@current_page(), place, limit, visit)
  if @place is none { @turn_page() }
}

pub inline fn Cursor.visit_through(edit self, limit: u64, visit: fn(Cell)) {
  while @head() is some(key) and key <= limit { @visit_page(limit, visit) }
}

// Moves the cells through the key `limit` to `out`, and returns how many there are.
pub fn Cursor.read_through(edit self, limit: u64, edit out: [Cell]) -> Size {
  var count: Size = 0
  while @place is some(place) and place.key <= limit {
    @place = page.read_through(@current_page(), place, limit, edit out, edit count)
    if @place is none { @turn_page() }
  }

  count
}

// Visits and passes the windows through the one with the key `limit`, each with all its cells.
pub fn Cursor.visit_windows<E>(edit self, layout: Layout, limit: u64, visit: fn([Cell]) fails E) {
  var cells = List.filled(layout.possible.size, Cell { key: 0, members: 0 })
  while @head() is some(head) and head <= layout.last_key(limit) {
    count = @read_through(layout.last_key(head), edit cells)
    visit(cells[..count])
  }
}

// Passes all the cells whose keys are less than `key`.
pub fn Cursor.skip_to(edit self, key: u64) {
  while @head() is some(head) and head < key {
    if key <= page.last_key(@current_page()) {
      @visit_page(key - 1, _ => {})
    } else if key <= page.last_key(@pages().last_items(page.size)) {
      @turn_page()
    } else if key <= @pieces[0].last {
      @go_to(find_page(@pieces[0].open(@folder), key, @buffer_end(), @pieces[0].page_count, 1))
    } else {
      @enter_piece_with(key)
    }
  }
}

// Returns the pages that are at hand. A held piece's are all there, and aren't copied.
inline fn Cursor.pages(self) -> [u8] {
  if @pieces[0].held is some(held) { held } else { @buffer }
}

inline fn Cursor.current_page(self) -> [u8] {
  @pages().chunk(@page_number - @buffer_start, page.size)
}

fn Cursor.buffer_end(self) -> Size { @buffer_start + @pages().size / page.size }

fn Cursor.turn_page(edit self) {
  if @page_number + 1 < @pieces[0].page_count {
    @go_to(@page_number + 1)
  } else {
    @pieces = @pieces[1..]
    @enter_piece_with(0)
  }
}

// Goes to the first piece that has `key` or a larger one, and in a file, to the first such page.
fn Cursor.enter_piece_with(edit self, key: u64) {
  @pieces = @pieces[@pieces.partition_point(piece => piece.last < key)..]
  @place = none
  @buffer.clear()
  @buffer_start = 0
  piece = @pieces.first() else return
  pages = piece.page_count
  @go_to(
    if key <= piece.first or piece.held is not none {
      0
    } else {
      find_page(piece.open(@folder), key, 0, pages, pages)
    }
  )
}

// The file is opened for each read, so a merge of any number of runs has just one open at a time.
fn Cursor.go_to(edit self, number: Size) {
  if number >= @buffer_end() {
    // It reads further ahead each time, until a skip shows that this may be wasted.
    wanted = if number == @buffer_end() { 2 * @buffer.size / page.size } else { 1 }
    pages = min(wanted.clamp(1, @max_buffer_pages), @pieces[0].page_count - number)
    @buffer.truncate(pages * page.size)
    @buffer.grow_to(pages * page.size, 0)
    @pieces[0].open(@folder).read(number, edit @buffer)
    @buffer_start = number
  }

  @page_number = number
  @place = page.start(@current_page())

  // A held page is far from the cache. Each hint loads half of one.
  ahead = (number + 2 - @buffer_start) * page.size
  @pages().prefetch(ahead)
  @pages().prefetch(ahead + page.size / 2)
}

// Replaces `cells` by those of the page where `key` belongs. Returns the keys that belong there,
// for which the run has no other cells.
pub fn read_around(folder: Path, run: Run, key: u64, edit cells: List<Cell>) -> Span {
  cells.clear()
  at = run.pieces.partition_point(piece => piece.last < key)
  var first = if at == 0 { 0 } else { run.pieces[at - 1].last + 1 }
  piece = run.pieces.get(at) else return Span { first }
  reader = piece.open(folder)
  number = find_page(reader, key, 0, piece.page_count, piece.page_count)
  var bytes = [u8(0); page.size]
  if number > 0 {
    reader.read(number - 1, edit bytes)
    first = page.last_key(bytes) + 1
  }

  reader.read(number, edit bytes)
  _ = page.visit_through(bytes, page.start(bytes), u64.max_value(), cell => cells.push(cell))
  Span { first, last: page.last_key(bytes) }
}

// Returns the first page in `from..to` that ends with `key` or a larger one. There has to be one.
// It's a binary search whose first look is within `first_reach` pages, and which doubles that.
fn find_page(reader: PieceReader, key: u64, from: Size, to: Size, first_reach: Size) -> Size {
  var low = from, high = to - 1, reach = first_reach, bytes = [u8(0); page.size]
  while low < high {
    middle = low + min(reach - 1, (high - low) / 2)
    reader.read(middle, edit bytes)
    if page.last_key(bytes) < key { low = middle + 1 } else { high = middle }
    reach = min(2 * reach, to)
  }

  low
}
