// The count at each distance so far, one to a line, so that a resumed census can print them again.
// There may be billions of layers, so they're appended to a file and not kept in memory.
import crc
import io
import ./runs { Damaged, path_in }

const file_name = "counts"
const max_unwritten_bytes = 16 << 10

// How much of the file a checkpoint vouches for. Anything after that is left from lost work.
pub data Mark { size: Size = 0, checksum: u32 = 0 }

pub type Tally { file: io.File, written: Mark, unwritten: Text = "" }

// Checks the file against the mark, and only then cuts it there and visits each count.
pub fn Tally.open(folder: Path, mark: Mark, visit: fn(u64)) -> Tally {
  claim before io.open_to_write(path) { path == path_in(folder, "counts") }

  file = io.open_to_write(path_in(folder, file_name))
  if file.size() < mark.size { fail Damaged { name: file_name } }

  var checksum: u32 = 0
  file.read_with(0, mark.size, chunk => { checksum = crc.crc32(checksum, chunk) })
  if checksum != mark.checksum { fail Damaged { name: file_name } }

  file.resize(mark.size)
  file.each_line(line => visit(line.parse_digits_u64(10) else fail Damaged { name: file_name }))
  Tally { file, written: mark }
}

pub fn Tally.add(edit self, counts: [u64]) {
  for count in counts { @unwritten.add("{count}\n") }
  if @unwritten.size >= max_unwritten_bytes { @write() }
}

// Makes every count durable, and returns the mark that covers them.
pub fn Tally.sync(edit self) -> Mark {
  claim if succeeds { io.File.sync returned _ and @unwritten.is_empty() }
  claim before io.File.write_at(_, _, _) { io.File.sync never called }

  @write()
  @file.sync()
  @written
}

fn Tally.write(edit self) {
  @file.write_at(@written.size, @unwritten)
  @written.size += @unwritten.size
  @written.checksum = crc.crc32(@written.checksum, @unwritten)
  @unwritten.clear()
}
