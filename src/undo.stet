// Works out from the rules how far back a move can lead, and so which old layers are still needed.
//
// If any move can be undone in k moves, then a move from distance d leads to distance d - k at the
// least. Otherwise, undoing it would reach its own starting position in fewer than d moves.
import ./puzzle { Link, Puzzle }

// Returns a number of moves that's enough to undo any move, or none if the rules don't show one.
// It only considers carrying the same disk back, by way of pegs that can never refuse it.
pub fn undo_limit(puzzle: Puzzle) -> Size? {
  var limit: Size = 0
  for disk in 1..=puzzle.disks {
    is_open = List.filled_by(puzzle.pegs.size, peg => always_accepts(puzzle, peg, disk))
    for link in puzzle.links {
      if puzzle.pegs[link.from].holds.has(disk) and puzzle.pegs[link.to].holds.has(disk) {
        limit = max(limit, try moves_back(puzzle, link, is_open))
      }
    }
  }

  limit
}

// Whether the layer at distance `layer` can be forgotten once the frontier is at `frontier`.
pub fn may_discard(layer: Size, frontier: Size, limit: Size?) -> Bool {
  limit is some(moves) and layer + moves < frontier
}

// A disk that has been moved is at distance `walk[0]`, and each move that carries it back adds at
// most 1 to the distance. Then it didn't land in a layer that may be discarded, now or earlier.
pub proof fn no_move_lands_in_a_discarded_layer(walk: [Size], earlier: Size, limit: Size) {
  require 1 <= walk.size <= limit + 1
  require every i in 1..walk.size { walk[i] <= walk[i - 1] + 1 }
  require earlier <= walk[walk.size - 1]
  claim not may_discard(walk[0], earlier, limit)
}

claim every layer: Size {
  every frontier: Size { not may_discard(layer, frontier, none) }
}

fn always_accepts(puzzle: Puzzle, peg: Int, disk: Int) -> Bool {
  holds = puzzle.pegs[peg].holds
  holds.has(disk) and holds.all(other => {
    other == disk
      or other > puzzle.disks
      or (puzzle.may_be_above(disk, other) and puzzle.may_touch(disk, other))
  })
}

// Returns the fewest links that lead back from `link.to` to `link.from` through open pegs. The last
// peg needn't be open, since the disk was on it before.
fn moves_back(puzzle: Puzzle, link: Link, is_open: [Bool]) -> Size? {
  var reached = Set.of([link.to])
  for moves in 1..puzzle.pegs.size {
    if reached.any(peg => puzzle.links.has(Link { from: peg, to: link.from })) { return moves }
    onward = puzzle.links.filter(next => reached.has(next.from) and is_open[next.to])
    reached.extend(onward.map(next => next.to))
  }

  none
}
