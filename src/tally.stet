// The count at each distance so far, one to a line, so that a resumed census can print them again.
// There may be billions of layers, so they're appended to a file and not kept in memory.
//
// If there's a route, an empty line follows, and then its moves in blocks. They're found from the
// last back, so the block that it begins with comes at the end of the file.
import io
import leb128
import ./blocks
import ./folder_files { Damaged, counts_name }
import ./journal { Journal, Mark, mark_after }
import ./puzzle { Link }

const max_unwritten_bytes = 16 << 10

pub type Tally { journal: Journal, written: Mark, unwritten: Text = "" }

type EndOfCounts {}

// Checks the file against the mark, and only then cuts it there and visits each count.
pub fn Tally.open(folder: Path, mark: Mark, visit: fn(u64)) -> Tally {
  claim before Journal.open(place, name, _) { place == folder and name == "counts" }

  journal = Journal.open(folder, counts_name, create: true)
  file = journal.file
  if file.size() < mark.size { fail Damaged { name: counts_name } }

  var found = Mark {}
  file.read_with(0, mark.size, chunk => { found = mark_after(found, chunk) })
  if found != mark { fail Damaged { name: counts_name } }

  journal.trim_to(mark.size)
  file.reader(0, mark.size).each_line(line => {
    if line.is_empty() { fail EndOfCounts {} }
    visit(line.parse_digits_u64(10) else fail Damaged { name: counts_name })
  }) catch EndOfCounts {} {}

  Tally { journal, written: mark }
}

pub fn Tally.add(edit self, counts: [u64]) {
  for count in counts { @unwritten.add("{count}\n") }
  if @unwritten.size >= max_unwritten_bytes { @write() }
}

// Call this once, before any moves are added.
pub fn Tally.end_counts(edit self) {
  @unwritten.add("\n")
  @write()
}

// Takes the moves that come before those that it has, from the last of them back.
pub fn Tally.add_earlier_moves(edit self, moves: [Link]) {
  var block = List<u8>()
  for link in reverse moves {
    leb128.put(edit block, u64(link.from))
    leb128.put(edit block, u64(link.to))
  }

  blocks.append(edit @journal, edit @written, edit block)
}

// Visits the moves of a whole route, which has this many, from the first on.
pub fn Tally.each_move(self, count: Size, visit: fn(Link)) {
  var unread = @written, visited = 0
  while visited < count {
    block = blocks.read_back(@journal.file, counts_name, edit unread)
    var at = 0
    while leb128.read(block, edit at) is some(from) and leb128.read(block, edit at) is some(to) {
      visit(Link { from: Size(from), to: Size(to) })
      visited += 1
    }
  }
}

// Makes every count and move durable, and returns the mark that covers them.
pub fn Tally.sync(edit self) -> Mark {
  claim if succeeds { io.File.sync returned _ and @unwritten.is_empty() }
  claim if succeeds {
    after io.File.write_at(_, _, _) returned _ { io.File.sync returned _ }
  }

  @write()
  @journal.file.sync()
  @written
}

fn Tally.write(edit self) {
  @journal.add_after(@written.size, @unwritten)
  @written = mark_after(@written, @unwritten)
  @unwritten.clear()
}
