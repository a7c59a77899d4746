import system { FakeDisk, FakeStdout }
import ./journal { Mark }
import ./puzzle_file

with Fs, Disk, FileInfo, FileControl = FakeDisk.new()
with Stdout, Console = FakeStdout.new()

test "a long route is printed in order, and numbered from 1" {
  puzzle = puzzle_file.parse("pegs left right\ndisks 2\nlink all\ngoal left all")
  length = each(0, 2, 3000)
  var tally = Tally.open(".", Mark {}, _ => {})
  tally.end_counts()
  var expected = "\nA shortest route to the goal:\n"
  for pair in 0..length / 2 {
    tally.add_earlier_moves([Link { from: 1, to: 0 }, Link { from: 0, to: 1 }])
    expected.add("{2 * pair + 1}. disk 1: left -> right\n{2 * pair + 2}. disk 1: right -> left\n")
  }

  print_route(puzzle, tally, puzzle.start, length)
  expect Stdout.out == expected.bytes
}
