// A run is a sorted set of cells, stored as pages. A layer of the search is a run, and so is a
// sorted batch of the positions that it leads to.
import crc
import io
import ./layout { Cell }
import ./page { Width }

// The pieces are in ascending order, and don't overlap. Each core writes its own.
pub data Run { pieces: List<Piece> = [] }

// A piece is in the file `name`, unless it's small enough that its pages are `held` here. That way
// a puzzle with a million tiny layers doesn't need a million files. It has `count` cells, with keys
// from `first` through `last`.
pub data Piece { name: Text, count: Size, first: u64, last: u64, page_count: Size, held: List<u8>? }

// A file doesn't have what was written to it.
pub data Damaged { name: Text }

const file_suffix = ".census"

pub fn Run.count(self) -> Int { @pieces.sum(piece => piece.count) }

pub fn Run.file_names(self) -> List<Text> {
  @pieces.filter_map(piece => if piece.held is none { piece.name } else { none })
}

pub fn Run.remove_files(self, folder: Path) {
  for name in @file_names() { remove_file(folder, name) }
}

pub fn is_run_file(name: Str) -> Bool { name.ends_with(file_suffix) }

// If a power failure brings the file back, it's removed again when the census resumes.
pub fn remove_file(folder: Path, name: Str) { io.remove("{folder}/{name}", durable: false) }

fn page_salt(name: Str, number: Int) -> u32 { crc.crc32(0, name) +% u32.wrap(number) }

// Reads a piece's pages. Its file is open for as long as this lives.
pub type PieceReader { piece: read Piece, file: io.File? }

pub fn Piece.open(self, folder: Path) -> PieceReader {
  PieceReader { piece: self, file: if @held is none { io.open("{folder}/{@name}") } else { none } }
}

// Fills `pages`, starting with the page numbered `first`, and checks each one that's from a file.
// Held pages have no checksums of their own, since they're only saved inside a checkpoint.
pub fn PieceReader.read(self, first: Size, edit pages: [u8]) {
  at = first * page.size
  if @piece.held is some(held) { pages.copy_from(held[at..at + pages.size]) }
  some(file) = @file else return
  if file.read_at(at, edit pages) < pages.size { fail Damaged { name: @piece.name } }
  for i in 0..pages.size / page.size {
    if not page.is_intact(pages.chunk(i, page.size), page_salt(@piece.name, first + i)) {
      fail Damaged { name: @piece.name }
    }
  }
}

const max_unwritten_bytes = 32 * page.size

// Writes a run of one piece. It doesn't sync, since most runs are gone before the next checkpoint.
pub type Writer {
  folder: Path,
  name: Text,
  width: Width,
  file: io.File? = none,
  unwritten: List<u8> = [],  // pages that aren't in the file yet
  used: Size = page.size,    // how many bytes of the last page are taken
  count: Size = 0,
  first: u64 = 0,
  last: u64 = 0,
  page_count: Size = 0,
}

// No other run in the folder may have this label.
pub fn Writer.new(folder: Path, label: Str, width: Width) -> Writer {
  Writer { folder, name: "{label}{file_suffix}", width }
}

// Each key has to be larger than the one before.
pub fn Writer.add_all(edit self, cells: [Cell]) {
  if cells.is_empty() { return }
  var rest = cells
  if @count == 0 { @first = cells[0].key } else { rest = rest[@extend_page(rest)..] }

  while not rest.is_empty() {
    @begin_page(rest[0])
    rest = rest[1 + @extend_page(rest[1..])..]
  }

  @count += cells.size
  @last = cells[cells.size - 1].key
}

// The run stays in memory if it takes at most `max_held_bytes`.
pub fn Writer.finish(take self, max_held_bytes: Size) -> Run {
  if @count == 0 { return Run {} }
  is_held = @file is none and @unwritten.size <= max_held_bytes
  if not is_held { @write_pages() }
  if @file.take() is some(file) { file.close() }
  held = if is_held { @unwritten.take() } else { none }
  Writer { name, count, first, last, page_count, .. } = take self
  Run { pieces: [Piece { name, count, first, last, page_count, held }] }
}

fn Writer.begin_page(edit self, cell: Cell) {
  if @unwritten.size == max_unwritten_bytes { @write_pages() }
  @unwritten.grow_by(page.size, 0)
  @used = page.begin(edit @unwritten[@unwritten.size - page.size..], @width, cell)
  @page_count += 1
}

fn Writer.extend_page(edit self, cells: [Cell]) -> Size {
  page.extend(edit @unwritten[@unwritten.size - page.size..], edit @used, cells)
}

fn Writer.write_pages(edit self) {
  first = @page_count - @unwritten.size / page.size
  for i in 0..@unwritten.size / page.size {
    page.seal(edit @unwritten.chunk(i, page.size), page_salt(@name, first + i))
  }

  file = @file.take() else io.create_new("{@folder}/{@name}", none)
  file.write_at(first * page.size, @unwritten)
  @file = file
  @unwritten.clear()
}
