// Prints a route. Each move is played first, which also says what disk it takes.
import ./distance { Board, is_within }
import ./puzzle { Link, Position, Puzzle }
import ./replay { Replay }
import ./tally { Tally }

const buffer_size = 32 << 10

// The tally has the route's `length` moves.
pub fn print_route(puzzle: Puzzle, tally: Tally, end: Position, length: Size) {
  // A line is only written for the move that has just been played, and has that move's disk.
  claim before add_line(_, _, disk, link, _) { last Replay.play(_, link) returned some(disk) }

  // It doesn't return unless legal moves lead from the start to exactly that position.
  claim if succeeds { is_within(puzzle, Board { stacks: end }, length) }

  Console.print("")
  Console.print(
    "A shortest route to {if puzzle.goal is none { "that position" } else { "the goal" }}:"
  )

  var replay = Replay.new(puzzle), lines = ""
  tally.each_move(length, link => {
    disk = replay.play(link) else panic("each move of a route is legal")
    add_line(puzzle, replay.moves, disk, link, edit lines)
    if lines.size >= buffer_size {
      Stdout.write(lines)
      lines.clear()
    }
  })

  if replay.position != end or replay.moves != length { panic("a route ends where it says") }
  Stdout.write(lines)
}

fn add_line(puzzle: Puzzle, number: Size, disk: Int, link: Link, edit lines: Text) {
  lines.add("{number}. disk {disk}: {puzzle.pegs[link.from].name} -> {puzzle.pegs[link.to].name}\n")
}
