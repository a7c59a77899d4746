// Prints the census as it's taken.
import ./puzzle { Position, Puzzle }

const distance_width = 8
const count_width = 14

// A row has two numbers of up to 20 digits, and `put_number` writes 16 spaces before it knows.
const max_row_bytes = 64
const buffer_size = 32 << 10

// 2^64 positions don't fit in an Int. There may be millions of rows a second, so they're gathered
// in the first `used` bytes of `buffer`.
pub type Report { layers: Size = 0, total: i128 = 0, buffer: List<u8>, used: Size = 0 }

pub fn Report.new() -> Report { Report { buffer: List.filled(buffer_size, u8(0)) } }

// Adds the count at the next distance. It may not be printed until `flush`.
pub inline fn Report.add_layer(edit self, count: u64) {
  if @layers == 0 { print_row("distance", "positions") }
  if @used > buffer_size - max_row_bytes { @flush() }
  edit row = @buffer[@used..@used + max_row_bytes]
  left = put_number(edit row, u64(@layers), distance_width, ' ')
  right = put_number(edit row[left..], count, count_width, '\n')
  @used += left + right
  @layers += 1
  @total += count
}

pub fn Report.flush(edit self) {
  Stdout.write(@buffer[..@used])
  @used = 0
}

pub fn Report.finish(edit self, puzzle: Puzzle, farthest: Position) {
  @flush()
  print_row("total", "{@total}")
  Console.print("")
  Console.print("A farthest position, at distance {@layers - 1}, from the bottom up:")
  for line in puzzle.describe(farthest) { Console.print(line) }
}

fn print_row(left: Str, right: Str) {
  Console.print("{left.pad_start(distance_width)} {right.pad_start(count_width)}")
}

// Writes a number with spaces before it to fill `width`, and then `ending`. Returns how many bytes
// that takes.
inline fn put_number(edit out: [u8], number: u64, width: Int, ending: u8) -> Size {
  require 1 <= width <= 16

  end = if number < u64(10).pow(width) { width } else { number.ilog10() + 1 }
  out[..16].copy_from([u8(' '); 16])
  out[end] = ending
  var rest = number, at = end
  loop {
    at -= 1
    out[at] = '0' + u8(rest % 10)
    rest /= 10
    if rest == 0 { return end + 1 }
  }
}
