// Says how much memory a puzzle needs, before any is spent on it. README.md gives the same rule.
//
// The rates were measured, on the puzzles that take most. They allow for lists that have just
// doubled, and for what the allocator keeps.
import ./plan { Memory, min_memory }

// A file from a pipe is read into a list that doubles, and the allocator may keep it all.
const bytes_per_file_byte = 4

// Pegs and links are in the puzzle, in the checkpoint and its bytes, and in the tables of moves.
const bytes_per_peg = 8 << 10
const bytes_per_name_byte = 32
const bytes_per_link = 512

// The least limit has room for a file of this length, and for this much by the rates above.
const ordinary_file_bytes = 256 << 10
const ordinary_rules_bytes = 3 << 20

// The sizes that a puzzle's memory depends on. `name_bytes` is for all the pegs' names together.
pub data Footprint { file_bytes: Size, pegs: Size, name_bytes: Size, links: i128 }
  where 0 <= links <= i128(pegs) * (pegs - 1)

// Returns the least limit that it may be counted under, which needn't fit in an Int.
pub fn Footprint.need(self) -> i128 {
  claim result >= min_memory

  // Up to 64 pegs run under any limit, if their file and their names are of ordinary length.
  claim if @pegs <= 64 and @file_bytes <= 256 << 10 and @name_bytes <= 16 << 10 {
    result == min_memory
  }

  rules = bytes_per_peg * i128(@pegs) + bytes_per_name_byte * @name_bytes + bytes_per_link * @links
  min_memory
    + max(rules - ordinary_rules_bytes, 0)
    + bytes_per_file_byte * max(@file_bytes - ordinary_file_bytes, 0)
}

// Returns how much of a file to read before giving up.
pub fn max_file_bytes(memory: Memory) -> Int {
  // Reading that much fits in the limit, and no puzzle with a longer file would have.
  claim plan.process_bytes + bytes_per_file_byte * result <= memory
  claim every puzzle: Footprint {
    if puzzle.file_bytes > result { puzzle.need() > memory }
  }

  ordinary_file_bytes + (memory - min_memory) / bytes_per_file_byte
}
