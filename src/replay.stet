// Plays a route from the start, on plain stacks of disks. It shares nothing with the packed search
// that found the route, so it's a check on that.
import ./distance { Board, carries, is_within, moved, top_of }
import ./puzzle { Link, Position, Puzzle }

pub type Replay {
  pub readonly puzzle: read Puzzle,
  pub readonly position: Position,
  pub readonly moves: Size,
}
  claim is_within(@puzzle, Board { stacks: @position }, @moves)

pub fn Replay.new(puzzle: Puzzle) -> Replay {
  claim identical(result.puzzle, puzzle) and result.position == puzzle.start and result.moves == 0

  proof distance.the_first_layer_is_the_start(puzzle, distance.start_of(puzzle))
  Replay { puzzle, position: puzzle.start, moves: 0 }
}

// Makes a move and returns its disk, or returns none if the links or the size rules don't allow it.
pub fn Replay.play(edit self, link: Link) -> Int? {
  claim identical(@puzzle, old @puzzle)
  spec before = Board { stacks: old @position }
  claim match moved(@puzzle, before, link) {
    some(after) =>
      result == top_of(before, link.from) and @position == after.stacks and @moves == old @moves + 1
    none => result is none and @position == old @position and @moves == old @moves
  }

  // No disk goes along a link that doesn't carry it.
  claim if result is some(disk) { carries(@puzzle, link, disk) }

  if not @puzzle.links.has(link) { return none }
  disk = try @position[link.from].pop()
  if @puzzle.bars(link, disk) or @puzzle.refusal(disk, link.to, @position[link.to]) is not none {
    @position[link.from].push(disk)
    return none
  }

  @position[link.to].push(disk)
  proof distance.a_move_adds_one(@puzzle, before, link, Board { stacks: @position }, @moves)
  @moves += 1
  disk
}
