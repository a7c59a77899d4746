import random
import ./model

test "a move is made just when the model allows it" (seed: u64) {
  var puzzle = model.random_puzzle(seed), rng = random.new(seed)
  if each(false, true) { model.restrict_links(edit puzzle, edit rng) }
  var replay = Replay.new(puzzle)
  for _ in 0..50 {
    link = Link { from: rng.below(puzzle.pegs.size), to: rng.below(puzzle.pegs.size) }
    (before, moves) = (copy replay.position, replay.moves)
    after = if puzzle.links.has(link) { model.moved(puzzle, before, link) } else { none }
    expect replay.play(link) == if after is none { none } else { before[link.from].last() }
    expect replay.position == (after else before)
    expect replay.moves == moves + Int(after is not none)
  }
}
