// A run is a sorted set of cells, stored as pages. A layer of the search is a run, and so is a
// sorted batch of the positions that it leads to.
import crc
import io
import ./folder_files { Damaged, path_in, remove_file, run_name }
import ./layout { Cell }
import ./page { Width }

// The pieces are in ascending order, and don't overlap. Each core writes its own.
pub data Run { pieces: List<Piece> = [] }

// A piece is in the file `name`, unless there's room for its pages to be `held` here. Consecutive
// held pieces may share a name. It has `count` cells, with keys from `first` through `last`.
pub data Piece {
  name: Text,
  count: Size,
  first: u64,
  last: u64,
  page_count: Size,
  held: List<u8>?,
  stamp: u32 = 0,  // drawn for each file, since every census gives its files the same names
}

// Early versions drew no stamps, so nothing tells one of their files from another census's.
pub fn Piece.is_unstamped_file(self) -> Bool { @held is none and @stamp == 0 }

pub fn Run.count(self) -> Int { @pieces.sum(piece => piece.count) }

pub fn Run.held_bytes(self) -> Int { @pieces.sum(piece => piece.held?.size else 0) }
pub spec fn Run.held(self) -> Int { @pieces.sum(piece => piece.held?.size else 0) }

// A held piece takes a whole block, unless it has only one page.
pub fn Run.memory_bytes(self) -> Int {
  claim result == @memory()

  @pieces.sum(piece => piece.memory_bytes())
}

pub spec fn Run.memory(self) -> Int {
  claim result >= 0

  @pieces.sum(piece => piece.memory_bytes())
}

// The most memory that a run takes if it may hold this much. That's none if it may hold none, and
// otherwise less than a block more.
pub spec fn most_memory(max_held_bytes: Int) -> Int {
  (max_held_bytes + block_size - 1) / block_size * block_size
}

pub fn Piece.memory_bytes(self) -> Size {
  if @held is none { 0 } else if @page_count == 1 { page.size } else { block_size }
}

pub spec fn Run.is_in(self, names: [Text]) -> Bool {
  every piece in @pieces { piece.held is not none or names.has(piece.name) }
}

pub fn Run.file_names(self) -> List<Text> {
  claim @is_in(result)

  @pieces.filter_map(piece => if piece.held is none { piece.name } else { none })
}

// Returns the pieces that have keys up to `last`, and keeps those that have larger ones.
pub fn Run.take_through(edit self, last: u64) -> Run {
  later = @pieces.split_off(@pieces.partition_point(piece => piece.last <= last))
  var taken = replace(edit @pieces, later)
  if @pieces.first() is some(piece) and piece.first <= last { taken.push(piece) }
  Run { pieces: taken }
}

pub fn Run.remove_files(self, folder: Path) {
  for name in @file_names() { remove_file(folder, name) }
}

fn Piece.page_salt(self, number: Int) -> u32 { crc.crc32(0, @name) +% @stamp +% u32.wrap(number) }

// Reads a piece's pages. Its file is open for as long as this lives.
pub type PieceReader { piece: read Piece, file: io.File? }

pub fn Piece.open(self, folder: Path) -> PieceReader {
  require not @is_unstamped_file()

  claim if succeeds { (result.file is none) == (@held is not none) }

  PieceReader {
    piece: self,
    file: if @held is none { io.open(path_in(folder, @name)) } else { none },
  }
}

// Fills `pages`, starting with the page numbered `first`, and checks each one that's from a file.
// Held pages have no checksums of their own, since they're only saved inside a checkpoint.
pub fn PieceReader.read(self, first: Size, edit pages: [u8]) {
  claim if succeeds and @file is not none {
    every i in 0..pages.size / page.size {
      page.is_intact(pages.chunk(i, page.size), @piece.page_salt(first + i))
    }
  }

  at = first * page.size
  if @piece.held is some(held) { pages.copy_from(held[at..at + pages.size]) }
  some(file) = @file else return
  if file.read_at(at, edit pages) < pages.size { fail Damaged { name: @piece.name } }
  for i in 0..pages.size / page.size {
    if not page.is_intact(pages.chunk(i, page.size), @piece.page_salt(first + i)) {
      fail Damaged { name: @piece.name }
    }
  }
}

// Pages are held and written in blocks of this size. So a growing run is never copied, and the
// allocator can reuse one run's memory for the next.
pub const block_size = 32 * page.size

// Writes a run. It doesn't sync, since most runs are gone before the next checkpoint.
pub type Writer {
  folder: Path,
  width: Width,
  pub readonly max_held_bytes: Size,
  pieces: List<Piece> = [],  // a held piece for each earlier block, or one for the file
  file: io.File? = none,
  name: Text,
  block: List<u8> = [],
  count: Size = 0,  // of the block's cells
  used: Size = 0,   // how many bytes of its last page are taken
}
  claim is_within(@pieces, @max_held_bytes)

// Whether the held pieces take no more memory than a limit, apart from the unused end of one block.
spec fn is_within(pieces: [Piece], max_held_bytes: Int) -> Bool {
  held = pieces.count(piece => piece.held is not none)
  held == 0 or (held - 1) * block_size < max_held_bytes
}

// No other run in the folder may have this label. The run stays in memory if it takes at most
// `max_held_bytes`, and otherwise goes in one file.
pub fn Writer.new(folder: Path, label: Str, width: Width, max_held_bytes: Size) -> Writer {
  claim result.max_held_bytes == max_held_bytes

  Writer { folder, name: run_name(label), width, max_held_bytes }
}

// Each key has to be larger than the one before.
pub fn Writer.add_all(edit self, cells: [Cell]) {
  claim @max_held_bytes == old @max_held_bytes

  var rest = if @block.is_empty() { cells } else { cells[@extend_page(cells)..] }
  while not rest.is_empty() {
    @begin_page(rest[0])
    rest = rest[1 + @extend_page(rest[1..])..]
  }
}

pub fn Writer.finish(take self) -> Run {
  claim if succeeds { result.memory() <= most_memory(old @max_held_bytes) }

  if not @block.is_empty() { @end_block() }
  if @file.take() is some(file) { file.close() }
  Run { pieces: @pieces.take() }
}

fn Writer.begin_page(edit self, cell: Cell) {
  if @block.size == block_size { @end_block() }
  if @block.size == page.size or not @pieces.is_empty() {
    @block.reserve_exact(block_size - @block.size)
  }

  @block.grow_by(page.size, 0)
  @used = page.begin(edit @block[@block.size - page.size..], @width, cell)
  @count += 1
}

fn Writer.extend_page(edit self, cells: [Cell]) -> Size {
  taken = page.extend(edit @block[@block.size - page.size..], edit @used, cells)
  @count += taken
  taken
}

fn Writer.end_block(edit self) {
  require not @block.is_empty()

  held_bytes = @pieces.size * block_size + @block.size
  var pieces = @pieces.take()
  pieces.push(Piece {
    name: @name,
    count: replace(edit @count, 0),
    first: page.start(@block).key,
    last: page.last_key(@block.last_items(page.size)),
    page_count: @block.size / page.size,
    held: @block.take(),
  })

  if @file is none and held_bytes <= @max_held_bytes {
    @pieces = pieces
    return
  }

  file = @file.take() else io.create_new(path_in(@folder, @name), none)
  @pieces = [write_out(file, pieces)]
  @file = file
}

// Moves the held pieces to files, if they take more than `max_held_bytes`.
pub fn Run.store(edit self, folder: Path, max_held_bytes: Size) {
  claim if succeeds { @held() <= max_held_bytes }

  if @held_bytes() <= max_held_bytes { return }
  var rest = @pieces.take()
  while not rest.is_empty() {
    later = rest.split_off(rest.find_where(piece => piece.name != rest[0].name) else rest.size)
    if rest.all(piece => piece.held is none) {
      @pieces.append(replace(edit rest, later))
    } else {
      file = io.create_new(path_in(folder, rest[0].name), none)
      @pieces.push(write_out(file, replace(edit rest, later)))
      file.close()
    }
  }
}

// Joins consecutive pieces into one that's in `file`. The first of them may be there already.
fn write_out(file: io.File, take pieces: List<Piece>) -> Piece {
  require pieces.size > 0

  claim if succeeds { result.held is none }
  claim if succeeds and not (old pieces)[0].is_unstamped_file() { not result.is_unstamped_file() }

  var whole = Piece {
    name: pieces[0].name,
    count: 0,
    first: pieces[0].first,
    last: 0,
    page_count: 0,
    held: none,
    stamp: if pieces[0].held is none {
      pieces[0].stamp
    } else {
      1 + u32(Random.below((1 << 32) - 1))
    },
  }

  for edit piece in pieces {
    if edit piece.held is some(pages) {
      for i in 0..piece.page_count {
        page.seal(edit pages.chunk(i, page.size), whole.page_salt(whole.page_count + i))
      }

      file.write_at(whole.page_count * page.size, pages)
    }

    whole.count += piece.count
    whole.last = piece.last
    whole.page_count += piece.page_count
  }

  whole
}
