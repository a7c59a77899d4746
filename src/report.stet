// Prints the census as it's taken.
import ./puzzle { Position, Puzzle }

const row_size = 24
const buffer_size = 2048 * row_size

// Numbers below this fit in `eight_columns`.
const eight_digits = 100_000_000
type Short = u64 where it < eight_digits

const spaces: u64 = 0x2020_2020_2020_2020

// 2^64 positions don't fit in an Int. There may be millions of rows a second, so they're gathered
// in the first `used` bytes of `buffer`.
pub type Report { pub readonly layers: Size = 0, total: i128 = 0, buffer: List<u8>, used: Size = 0 }

pub fn Report.new() -> Report { Report { buffer: List.filled(buffer_size, u8(0)) } }

// Adds the counts at the next distances. They may not be printed until `flush`.
pub fn Report.add_layers(edit self, counts: [u64]) {
  if @layers == 0 { print_row("distance", "positions") }
  for count in counts { @add_layer(count) }
}

inline fn Report.add_layer(edit self, count: u64) {
  if Short.of(u64(@layers)) is some(distance) and Short.of(count) is some(short_count) {
    if @used == buffer_size { @flush() }
    edit row = @buffer[@used..@used + row_size]
    row.store_le64(0, eight_columns(distance))
    row.store_le64(8, spaces)
    row.store_le64(15, eight_columns(short_count))
    row[23] = '\n'
    @used += row_size
  } else {
    @flush()
    print_row("{@layers}", "{count}")
  }

  @layers += 1
  @total += count
}

pub fn Report.flush(edit self) {
  Stdout.write(@buffer[..@used])
  @used = 0
}

pub fn Report.finish(edit self, puzzle: Puzzle, farthest: Position) {
  @flush()
  print_row("total", "{@total}")
  Console.print("")
  Console.print("A farthest position, at distance {@layers - 1}, from the bottom up:")
  for line in puzzle.describe(farthest) { Console.print(line) }
}

pub fn print_goal(distance: Size?) {
  Console.print("")
  Console.print(match distance {
    some(moves) => "The goal is at distance {moves}."
    none => "The goal can't be reached."
  })
}

fn print_row(left: Str, right: Str) { Console.print("{left.pad_start(8)} {right.pad_start(14)}") }

// Returns a number's digits with spaces before them, with the leftmost in the lowest byte. Each
// step divides all the parts so far at once, by multiplying, and puts each remainder after its
// quotient.
inline fn eight_columns(number: Short) -> u64 {
  fours = (number / 10_000) | ((number % 10_000) << 32)
  hundreds = ((fours * 10_486) >> 20) & 0x7f_0000_007f
  twos = hundreds | ((fours - 100 * hundreds) << 16)
  tens = ((twos * 103) >> 10) & 0x000f_000f_000f_000f
  digits = tens | ((twos - 10 * tens) << 8)

  // A digit's character is a space's plus 16 more than its value. The last is never blank.
  blank_bits = (digits | (1 << 56)).trailing_zeros() & ~7
  spaces | digits | (0x1010_1010_1010_1010 <<% blank_bits)
}
