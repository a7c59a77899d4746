// Appends blocks of bytes to a file, and reads them back from the last to the first.
//
//     contents | size of the file before the block (8 bytes) | checksum of that much (4)
//
// A Mark for the whole file vouches for its last block, and that has the Mark for the rest. So each
// block is checked as it's read, and none can stand in for another.
import io
import ./folder_files { Damaged }
import ./journal { Journal, Mark, mark_after }

// A damaged size can't make it read more than this.
pub const max_size = 64 << 10

const trailer_size = 12

// Moves `block` to the end of the file, which is at `mark`.
pub fn append(edit journal: Journal, edit mark: Mark, edit block: List<u8>) {
  require block.size <= max_size

  block.put_le64(u64(mark.size))
  block.put_le32(mark.checksum)
  journal.add_after(mark.size, block)
  mark = mark_after(mark, block)
  block.clear()
}

// Returns the block that ends at `mark`, and moves that to its start. `name` is the file's.
pub fn read_back(file: io.File, name: Str, edit mark: Mark) -> List<u8> {
  // What it returns has passed the checksum that it was given.
  claim if succeeds {
    any mark_after(earlier, checked) returned whole {
      whole == old mark and earlier == mark and checked[..checked.size - trailer_size] == result
    }
  }

  damaged = Damaged { name }
  end = Size.of(mark.size - trailer_size) else fail damaged
  trailer = file.read_exact(end, trailer_size) else fail damaged
  start = Size.of(trailer.load_le64(0)) else fail damaged
  if not 0 <= end - start <= max_size { fail damaged }

  earlier = Mark { size: start, checksum: trailer.load_le32(8) }
  var block = file.read_exact(start, mark.size - start) else fail damaged
  if mark_after(earlier, block) != mark { fail damaged }
  block.truncate(end - start)
  mark = earlier
  block
}
