// Prints the census as it's taken.
import ./puzzle { Position, Puzzle }

// 2^64 positions don't fit in an Int.
pub type Report { layers: Size = 0, total: i128 = 0 }

pub fn Report.new() -> Report { Report {} }

// Prints the count at the next distance.
pub fn Report.add_layer(edit self, count: u64) {
  if @layers == 0 { print_row("distance", "positions") }
  print_row("{@layers}", "{count}")
  @layers += 1
  @total += count
}

pub fn Report.finish(self, puzzle: Puzzle, farthest: Position) {
  print_row("total", "{@total}")
  Console.print("")
  Console.print("A farthest position, at distance {@layers - 1}, from the bottom up:")
  for line in puzzle.describe(farthest) { Console.print(line) }
}

fn print_row(left: Str, right: Str) { Console.print("{left.pad_start(8)} {right.pad_start(14)}") }
