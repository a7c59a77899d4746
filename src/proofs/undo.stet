// Why a move can be undone within `undo_limit`: its disk is carried back along links that are for
// it and over pegs that can't refuse it, while the other disks stay where they are.
part of undo

// Whether every disk that can use a link can be carried back within the limit, if there is one.
pub spec fn is_undo_limit(puzzle: Puzzle, limit: Size?) -> Bool {
  moves = limit else return true
  every disk in 1..puzzle.disks + 1 {
    every link in puzzle.links { is_undone(puzzle, disk, link, moves) }
  }
}

spec fn is_undone(puzzle: Puzzle, disk: Int, link: Link, moves: Int) -> Bool {
  not carries(puzzle, link, disk)
    or not holds(puzzle, link.from, disk)
    or not holds(puzzle, link.to, disk)
    or can_return(puzzle, disk, link, moves)
}

spec fn holds(puzzle: Puzzle, peg: Int, disk: Int) -> Bool {
  0 <= peg < puzzle.pegs.size and puzzle.pegs[peg].holds.has(disk)
}

spec fn never_refuses(puzzle: Puzzle, peg: Int, disk: Int) -> Bool {
  holds(puzzle, peg, disk) and every other in puzzle.pegs[peg].holds {
    other == disk
      or other > puzzle.disks
      or (disk <= other + puzzle.overhang and puzzle.gaps.has(gap(disk, other)))
  }
}

// Whether this many links, or fewer, carry the disk from `first` to `last` by pegs that never
// refuse it.
spec fn can_carry(puzzle: Puzzle, disk: Int, first: Int, last: Int, moves: Int) -> Bool {
  if moves < 0 { return false }
  first == last
    or (never_refuses(puzzle, last, disk) and any link in puzzle.links {
      link.to == last
        and carries(puzzle, link, disk)
        and can_carry(puzzle, disk, first, link.from, moves - 1)
    })
}

// The last peg needn't accept everything, since the disk was on it before.
spec fn can_return(puzzle: Puzzle, disk: Int, link: Link, moves: Int) -> Bool {
  any last in puzzle.links {
    last.to == link.from
      and carries(puzzle, last, disk)
      and can_carry(puzzle, disk, link.to, last.from, moves - 1)
  }
}

// Whether each peg that's given a number of moves can be returned to from `start` in that many.
spec fn are_ways_back(puzzle: Puzzle, disk: Int, start: Size, moves: [Size?]) -> Bool {
  every peg, found in moves {
    if found is some(count) {
      can_return(puzzle, disk, Link { from: peg, to: start }, count)
    }
  }
}

proof fn more_moves_can_carry(
  puzzle: Puzzle,
  disk: Int,
  first: Int,
  last: Int,
  fewer: Int,
  more: Int,
) {
  about can_carry(puzzle, disk, first, last, fewer), can_carry(puzzle, disk, first, last, more)

  decreases max(fewer + 1, 0)

  claim if can_carry(puzzle, disk, first, last, fewer) and fewer <= more {
    can_carry(puzzle, disk, first, last, more)
  }

  if fewer >= 0 {
    prove every link in puzzle.links {
      if can_carry(puzzle, disk, first, link.from, fewer - 1) and fewer <= more {
        can_carry(puzzle, disk, first, link.from, more - 1)
      }
    } by {
      more_moves_can_carry(puzzle, disk, first, link.from, fewer - 1, more - 1)
    }
  }
}

proof fn it_moves(puzzle: Puzzle, rest: Board, disk: Int, link: Link, moves: Int) {
  require carries(puzzle, link, disk), link.from < rest.stacks.size
  require fits(puzzle, disk, link.to, stack_on(rest, link.to))
  require is_within(puzzle, placed(rest, link.from, disk), moves)

  claim is_within(puzzle, placed(rest, link.to, disk), moves + 1)

  spec board = placed(rest, link.from, disk)
  distance.a_move_adds_one(puzzle, board, link, placed(rest, link.to, disk), moves)
}

proof fn it_is_carried(
  puzzle: Puzzle,
  rest: Board,
  disk: Int,
  first: Int,
  last: Int,
  moves: Int,
  before: Int,
) {
  require is_legal(puzzle, rest), is_in_hand(puzzle, rest, disk), 0 <= first < puzzle.pegs.size
  require can_carry(puzzle, disk, first, last, moves)
  require is_within(puzzle, placed(rest, first, disk), before)

  claim 0 <= last < puzzle.pegs.size
  claim is_within(puzzle, placed(rest, last, disk), before + moves)

  if first != last {
    prove every link in puzzle.links {
      if link.to == last
          and carries(puzzle, link, disk)
          and can_carry(puzzle, disk, first, link.from, moves - 1) {
        is_within(puzzle, placed(rest, last, disk), before + moves)
      }
    } by {
      it_is_carried(puzzle, rest, disk, first, link.from, moves - 1, before)
      it_moves(puzzle, rest, disk, link, before + moves - 1)
    }
  }
}

proof fn a_move_is_undone(
  puzzle: Puzzle,
  board: Board,
  link: Link,
  next: Board,
  before: Int,
  limit: Size,
) {
  require is_legal(puzzle, board), is_undo_limit(puzzle, limit)
  require moved(puzzle, board, link) == next, is_within(puzzle, next, before)

  claim is_within(puzzle, board, before + limit)

  spec disk = top_of(board, link.from)
  spec rest = lifted(board, link.from)
  prove every last in puzzle.links {
    if last.to == link.from
        and carries(puzzle, last, disk)
        and can_carry(puzzle, disk, link.to, last.from, limit - 1) {
      is_within(puzzle, board, before + limit)
    }
  } by {
    it_is_carried(puzzle, rest, disk, link.to, last.from, limit - 1, before)
    it_moves(puzzle, rest, disk, last, before + limit - 1)
  }
}
