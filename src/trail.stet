// Keeps every layer before a route's end, so that the route can be traced back through them.
//
// There may be millions of layers of a cell or two, so they share one file, in blocks. Each layer
// begins with a cell that has no members, and its own cells may come in any order. A cell is stored
// as the bits in which its key differs from the one before it (LEB128), and then its members.
import io
import leb128
import ./blocks
import ./folder_files { Damaged, trail_name }
import ./journal { Journal, Mark }
import ./layout { Cell, Layout }
import ./page { Width }
import ./run_cursor { Cursor }
import ./runs { Run }

const block_size = 16 << 10

// There's no file until something is written.
pub type Trail {
  folder: Path,
  width: Width,
  written: Mark,
  journal: Journal? = none,
  block: List<u8> = [],
  last_key: u64 = 0,  // in this block
}

// Goes on from the mark. It checks the last block, and only then cuts off what's left of lost work.
pub fn Trail.open(folder: Path, layout: Layout, mark: Mark) -> Trail {
  claim before Journal.open(place, name, _) { place == folder and name == "older-0.census" }

  var trail = Trail { folder, width: page.width_for(layout.cell_size()), written: mark }
  if mark.size == 0 { return trail }

  journal = Journal.open(folder, trail_name, create: false)
  var earlier = mark
  _ = blocks.read_back(journal.file, trail_name, edit earlier)
  journal.trim_to(mark.size)
  trail.journal = journal
  trail
}

pub fn Trail.begin_layer(edit self) { @add_all([Cell { key: @last_key, members: 0 }]) }

pub fn Trail.add_all(edit self, cells: [Cell]) {
  var rest = cells
  while not rest.is_empty() {
    rest = rest[@fill_block(rest)..]
    if @block.size >= block_size { @end_block() }
  }
}

pub fn Trail.add_run(edit self, run: Run, layout: Layout) {
  var cursor = Cursor.new(@folder, run, 0)
  cursor.visit_windows(layout, u64.max_value(), cells => @add_all(cells))
}

// Writes all that has been added, and returns the mark that covers it. A save syncs the file.
pub fn Trail.flush(edit self) -> Mark {
  if not @block.is_empty() { @end_block() }
  @written
}

// Returns how many of the cells it took.
fn Trail.fill_block(edit self, cells: [Cell]) -> Size {
  for taken, cell in cells {
    if @block.size >= block_size { return taken }
    leb128.put(edit @block, cell.key ^ replace(edit @last_key, cell.key))
    @block.put_le64(cell.members)
    @block.truncate(@block.size - 8 + @width)
  }

  cells.size
}

fn Trail.end_block(edit self) {
  var journal = @journal.take() else Journal.create_new(@folder, trail_name)
  blocks.append(edit journal, edit @written, edit @block)
  @journal = journal
  @last_key = 0
}

// Returns the cells of the block that ends at `mark`, and moves that to its start.
pub fn read_back(file: io.File, layout: Layout, edit mark: Mark) -> List<Cell> {
  var block = blocks.read_back(file, trail_name, edit mark)
  end = block.size
  block.put_le64(0)  // Members are always loaded as 8 bytes.
  width = page.width_for(layout.cell_size())
  mask = u64.max_value() >> (64 - 8 * width)
  var cells = List<Cell>(), at = 0, key: u64 = 0
  while at < end {
    key ^= leb128.read(block, edit at) else fail Damaged { name: trail_name }
    cells.push(Cell { key, members: block.load_le64(at) & mask })
    at += width
  }

  cells
}
