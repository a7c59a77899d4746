// What a move is, and how far a position is from the start. It's only for claims, and calls none of
// the program's code.
import ./puzzle { Link, Puzzle }

// The disks on each peg, from the bottom up.
pub spec data Board { stacks: List<List<Int>> }

pub spec fn start_of(puzzle: Puzzle) -> Board { Board { stacks: puzzle.start } }

// Whether the size rules let a disk go on top of a stack that's on this peg.
pub spec fn fits(puzzle: Puzzle, disk: Int, peg: Int, stack: [Int]) -> Bool {
  0 <= peg < puzzle.pegs.size
    and puzzle.pegs[peg].holds.has(disk)
    and (every below in stack { disk <= below + puzzle.overhang })
    and (stack.size == 0 or puzzle.gaps.has(gap(disk, stack[stack.size - 1])))
}

// Whether the puzzle has this link, and it's for this disk.
pub spec fn carries(puzzle: Puzzle, link: Link, disk: Int) -> Bool {
  puzzle.links.has(link)
    and if puzzle.restricted.get(link) is some(sizes) { has_bit(sizes, disk - 1) }
}

pub spec fn gap(one: Int, other: Int) -> Int {
  if one < other { other - one } else { one - other }
}

pub spec fn stack_on(board: Board, peg: Int) -> [Int] {
  if 0 <= peg < board.stacks.size { board.stacks[peg] } else { [] }
}

pub spec fn top_of(board: Board, peg: Int) -> Int { stack_on(board, peg).last() else 0 }

pub spec fn lifted(board: Board, peg: Int) -> Board {
  stack = stack_on(board, peg)
  if stack.size == 0 { return board }
  Board { stacks: board.stacks.with_item_at(peg, stack[..stack.size - 1]) }
}

pub spec fn placed(board: Board, peg: Int, disk: Int) -> Board {
  if not 0 <= peg < board.stacks.size { return board }
  Board { stacks: board.stacks.with_item_at(peg, board.stacks[peg] + [disk]) }
}

// The position after moving the top disk along a link, or none if that isn't allowed.
pub spec fn moved(puzzle: Puzzle, board: Board, link: Link) -> Board? {
  disk = top_of(board, link.from)
  if stack_on(board, link.from).size == 0 or not carries(puzzle, link, disk) { return none }
  rest = lifted(board, link.from)
  if fits(puzzle, disk, link.to, stack_on(rest, link.to)) {
    placed(rest, link.to, disk)
  } else {
    none
  }
}

// The position after these moves from the start, or none if one of them isn't allowed.
pub spec fn end_of(puzzle: Puzzle, links: [Link]) -> Board? {
  last = links.last() else return start_of(puzzle)
  previous = end_of(puzzle, links[..links.size - 1]) else return none
  moved(puzzle, previous, last)
}

pub spec data Route { links: List<Link> }

// Whether a position can be reached from the start in this many moves, or fewer.
pub spec fn is_within(puzzle: Puzzle, board: Board, moves: Int) -> Bool {
  any route: Route {
    route.links.size <= moves and end_of(puzzle, route.links) == board
  }
}

// Whether this is the position's shortest distance from the start.
pub spec fn is_at(puzzle: Puzzle, board: Board, distance: Int) -> Bool {
  is_within(puzzle, board, distance) and not is_within(puzzle, board, distance - 1)
}

pub spec data Arrival { previous: Board, link: Link }

// Whether a position is one move from some position at this distance.
pub spec fn follows_layer(puzzle: Puzzle, distance: Int, board: Board) -> Bool {
  any way: Arrival {
    is_at(puzzle, way.previous, distance) and moved(puzzle, way.previous, way.link) == board
  }
}

// The shortest distance of a position that's within this many moves.
pub spec fn shortest(puzzle: Puzzle, board: Board, moves: Int) -> Int {
  claim if is_within(puzzle, board, moves) { 0 <= result <= moves and is_at(puzzle, board, result) }

  if moves > 0 and is_within(puzzle, board, moves - 1) {
    shortest(puzzle, board, moves - 1)
  } else {
    moves
  }
}

// Whether every disk is one of the puzzle's, appears once at most, and fits where it is.
pub spec fn is_legal(puzzle: Puzzle, board: Board) -> Bool {
  board.stacks.size == puzzle.pegs.size
    and (every peg, stack in board.stacks {
      every height, disk in stack {
        1 <= disk <= puzzle.disks and fits(puzzle, disk, peg, stack[..height])
      }
    })
    and has_no_repeats(board)
}

pub spec fn has_no_repeats(board: Board) -> Bool {
  every peg, stack in board.stacks {
    every height, disk in stack {
      every other_peg, other_stack in board.stacks {
        every other_height, other in other_stack {
          if other == disk { other_peg == peg and other_height == height }
        }
      }
    }
  }
}

pub spec fn has_every_disk(puzzle: Puzzle, board: Board) -> Bool {
  every disk in 1..puzzle.disks + 1 {
    any stack in board.stacks { stack.has(disk) }
  }
}

// Whether a disk is one of the puzzle's, and isn't on the board.
pub spec fn is_in_hand(puzzle: Puzzle, board: Board, disk: Int) -> Bool {
  1 <= disk <= puzzle.disks and every stack in board.stacks { not stack.has(disk) }
}

pub proof fn lifting_is_legal(puzzle: Puzzle, board: Board, peg: Int) {
  require is_legal(puzzle, board), stack_on(board, peg).size > 0

  claim is_legal(puzzle, lifted(board, peg))
  claim is_in_hand(puzzle, lifted(board, peg), top_of(board, peg))
  claim fits(puzzle, top_of(board, peg), peg, stack_on(lifted(board, peg), peg))
  claim placed(lifted(board, peg), peg, top_of(board, peg)) == board
}

pub proof fn placing_is_legal(puzzle: Puzzle, rest: Board, peg: Int, disk: Int) {
  require is_legal(puzzle, rest), is_in_hand(puzzle, rest, disk)
  require fits(puzzle, disk, peg, stack_on(rest, peg))

  claim is_legal(puzzle, placed(rest, peg, disk))
}

proof fn every_end_is_legal(puzzle: Puzzle, links: [Link]) {
  require is_legal(puzzle, start_of(puzzle))

  claim if end_of(puzzle, links) is some(board) { is_legal(puzzle, board) }

  if links.last() is some(link)
      and end_of(puzzle, links[..links.size - 1]) is some(previous)
      and moved(puzzle, previous, link) is not none {
    every_end_is_legal(puzzle, links[..links.size - 1])

    // A move lifts a disk, which keeps to the rules.
    lifting_is_legal(puzzle, previous, link.from)

    // So does placing it.
    placing_is_legal(puzzle, lifted(previous, link.from), link.to, top_of(previous, link.from))
  }
}

pub proof fn what_is_reached_is_legal(puzzle: Puzzle, board: Board, moves: Int) {
  require is_legal(puzzle, start_of(puzzle)), is_within(puzzle, board, moves)

  claim is_legal(puzzle, board)

  prove every route: Route {
    if end_of(puzzle, route.links) == board { is_legal(puzzle, board) }
  } by {
    every_end_is_legal(puzzle, route.links)
  }
}

pub proof fn no_disk_is_lost(puzzle: Puzzle, links: [Link]) {
  require is_legal(puzzle, start_of(puzzle)), has_every_disk(puzzle, start_of(puzzle))

  claim if end_of(puzzle, links) is some(board) { has_every_disk(puzzle, board) }

  if links.last() is some(link)
      and end_of(puzzle, links[..links.size - 1]) is some(previous)
      and moved(puzzle, previous, link) is some(board) {
    no_disk_is_lost(puzzle, links[..links.size - 1])
    every_end_is_legal(puzzle, links[..links.size - 1])
  }
}

pub proof fn a_move_adds_one(puzzle: Puzzle, board: Board, link: Link, next: Board, moves: Int) {
  require is_within(puzzle, board, moves), moved(puzzle, board, link) == next

  claim is_within(puzzle, next, moves + 1)

  prove every route: Route {
    if route.links.size <= moves and end_of(puzzle, route.links) == board {
      is_within(puzzle, next, moves + 1)
    }
  } by {
    spec longer = Route { links: route.links + [link] }
    prove longer.links[..longer.links.size - 1] == route.links
    prove end_of(puzzle, longer.links) == next
    route_is_within(puzzle, longer, next, moves + 1)
  }
}

pub proof fn route_is_within(puzzle: Puzzle, route: Route, board: Board, moves: Int) {
  require route.links.size <= moves, end_of(puzzle, route.links) == board

  claim is_within(puzzle, board, moves)
}

pub proof fn the_first_layer_is_the_start(puzzle: Puzzle, board: Board) {
  claim is_at(puzzle, board, 0) == (board == start_of(puzzle))

  route_is_within(puzzle, Route { links: [] }, start_of(puzzle), 0)
}

pub proof fn a_layer_follows_the_last(puzzle: Puzzle, board: Board, distance: Size) {
  require is_at(puzzle, board, distance + 1)

  claim follows_layer(puzzle, distance, board)

  prove every route: Route {
    if route.links.size <= distance + 1 and end_of(puzzle, route.links) == board {
      follows_layer(puzzle, distance, board)
    }
  } by {
    if route.links.last() is some(link)
        and end_of(puzzle, route.links[..route.links.size - 1]) is some(previous) {
      if is_within(puzzle, previous, distance - 1) {
        a_move_adds_one(puzzle, previous, link, board, distance - 1)
      }
    }
  }
}

// So the search may stop at the first layer that's empty.
pub proof fn nothing_is_beyond_an_empty_layer(
  puzzle: Puzzle,
  empty: Size,
  board: Board,
  distance: Size,
) {
  require every other: Board { not is_at(puzzle, other, empty) }
  require empty <= distance

  claim not is_at(puzzle, board, distance)

  if empty < distance and is_at(puzzle, board, distance) {
    a_layer_follows_the_last(puzzle, board, distance - 1)
    prove every way: Arrival { not is_at(puzzle, way.previous, distance - 1) } by {
      nothing_is_beyond_an_empty_layer(puzzle, empty, way.previous, distance - 1)
    }
  }
}
