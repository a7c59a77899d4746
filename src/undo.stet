// Works out from the rules how far back a move can lead, and so which old layers are still needed.
//
// If any move can be undone in k moves, then a move from distance d leads to distance d - k at the
// least. Otherwise, undoing it would reach its own starting position in fewer than d moves.
part proofs/undo

import ./distance {
  Arrival, follows_layer, Board, carries, fits, gap, is_at, is_in_hand, is_legal, is_within, lifted,
  moved, placed, stack_on, start_of, top_of,
}
import ./puzzle { Link, Puzzle }

// Returns a number of moves that's enough to undo any move, or none if the rules don't show one.
// It only considers taking the same disk back, along links that carry it and by way of pegs that
// can never refuse it.
pub fn undo_limit(puzzle: Puzzle) -> Size? {
  claim is_undo_limit(puzzle, result)

  var limit: Size = 0
  for disk in 1..puzzle.disks + 1 {
    invariant every smaller in 1..disk {
      every link in puzzle.links { is_undone(puzzle, smaller, link, limit) }
    }

    limit = max(limit, try limit_for(puzzle, puzzle.links_by_peg(disk), disk))
  }

  limit
}

fn limit_for(puzzle: Puzzle, touching: [List<Link>], disk: Int) -> Size? {
  proved require puzzle.is_listed_by_peg(touching, disk)
  claim if result is some(moves) {
    every link in puzzle.links { is_undone(puzzle, disk, link, moves) }
  }

  is_held = puzzle.pegs.map(peg => peg.holds.has(disk))
  is_open = List.filled_by(puzzle.pegs.size, peg => always_accepts(puzzle, peg, disk))
  var limit: Size = 0
  for peg, links in touching {
    moves = moves_back(proof_only(puzzle), touching, peg, is_open, proof_only(disk))
    for done, link in links {
      invariant every other in puzzle.links {
        other.to >= peg or is_undone(puzzle, disk, other, limit)
      }

      invariant every other in links[..done] {
        other.to != peg or is_undone(puzzle, disk, other, limit)
      }

      if link.to == peg and is_held[link.from] and is_held[peg] {
        limit = max(limit, try moves[link.from])
      }
    }
  }

  limit
}

// Whether the layer at distance `layer` can be forgotten once the frontier is at `frontier`.
pub fn may_discard(layer: Size, frontier: Size, limit: Size?) -> Bool {
  limit is some(moves) and layer + moves < frontier
}

// A move from the frontier never lands in a layer that may be discarded by then.
pub proof fn no_move_lands_in_a_discarded_layer(
  puzzle: Puzzle,
  limit: Size?,
  board: Board,
  frontier: Size,
  link: Link,
  next: Board,
  layer: Size,
) {
  require is_legal(puzzle, start_of(puzzle)), is_undo_limit(puzzle, limit)
  require is_at(puzzle, board, frontier), moved(puzzle, board, link) == next
  require is_at(puzzle, next, layer)

  claim not may_discard(layer, frontier, limit)

  if limit is some(moves) {
    distance.what_is_reached_is_legal(puzzle, board, frontier)
    a_move_is_undone(puzzle, board, link, next, layer, moves)
  }
}

// Whether `seen` has every position of the layers that can't be discarded yet, up to the frontier.
// It may have older ones too, but no others.
spec fn is_enough_seen(puzzle: Puzzle, limit: Size?, frontier: Size, seen: [Board]) -> Bool {
  (every board in seen { is_within(puzzle, board, frontier) }) and every layer in 0..frontier + 1 {
    every board: Board {
      if is_at(puzzle, board, layer) and not may_discard(layer, frontier, limit) { seen.has(board) }
    }
  }
}

// The search's method is right: the next layer is exactly what's one move from the frontier, and
// isn't among what has been seen and kept. That the packed search follows it is only tested.
pub proof fn the_next_layer_is_what_is_new(
  puzzle: Puzzle,
  limit: Size?,
  frontier: Size,
  seen: [Board],
  next: Board,
) {
  require is_legal(puzzle, start_of(puzzle)), is_undo_limit(puzzle, limit)
  require is_enough_seen(puzzle, limit, frontier, seen)

  claim is_at(puzzle, next, frontier + 1)
    == (follows_layer(puzzle, frontier, next) and not seen.has(next))

  if is_at(puzzle, next, frontier + 1) { distance.a_layer_follows_the_last(puzzle, next, frontier) }
  prove every way: Arrival {
    if is_at(puzzle, way.previous, frontier) and moved(puzzle, way.previous, way.link) == next {
      is_at(puzzle, next, frontier + 1) or seen.has(next)
    }
  } by {
    distance.a_move_adds_one(puzzle, way.previous, way.link, next, frontier)
    if is_within(puzzle, next, frontier) {
      spec layer = distance.shortest(puzzle, next, frontier)
      no_move_lands_in_a_discarded_layer(
        puzzle, limit, way.previous, frontier, way.link, next, layer,
      )
    }
  }
}

claim every layer: Size {
  every frontier: Size { not may_discard(layer, frontier, none) }
}

fn always_accepts(puzzle: Puzzle, peg: Int, disk: Int) -> Bool {
  claim result == never_refuses(puzzle, peg, disk)

  holds = puzzle.pegs[peg].holds
  holds.has(disk) and holds.all(other => {
    other == disk
      or other > puzzle.disks
      or (puzzle.may_be_above(disk, other) and puzzle.may_touch(disk, other))
  })
}

// Returns the fewest links that lead from `start` to each other peg, through open pegs. The last
// peg needn't be open, since the disk was on it before.
fn moves_back(
  puzzle: ProofOnly<Puzzle>,
  touching: [List<Link>],
  start: Size,
  is_open: [Bool],
  disk: ProofOnly<Int>,
) -> List<Size?> {
  proved require puzzle.is_listed_by_peg(touching, disk)
  proved require every peg, open in is_open {
    if open { never_refuses(puzzle, peg, disk) }
  }

  claim are_ways_back(puzzle, disk, start, result)

  var moves = List<Size?>.filled(touching.size, none), unreached = touching.size - 1
  var layer: List<Size> = [start], count: Size = 0
  while unreached > 0 and not layer.is_empty() {
    invariant every peg in layer { can_carry(puzzle, disk, start, peg, count) }

    var next = List<Size>()
    for peg in layer {
      for link in touching[peg] {
        if link.from != peg or link.to == start or moves[link.to] is not none { continue }
        moves[link.to] = count + 1
        unreached -= 1
        if is_open[link.to] { next.push(link.to) }
      }
    }

    layer = next
    count += 1
  }

  moves
}
