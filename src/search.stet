// The breadth-first search, one layer at a time.
import ./batches
import ./merge
import ./moves { Moves }
import ./packing { Packing }
import ./page
import ./plan { Plan }
import ./puzzle { Puzzle }
import ./runs { Run, Writer }
import ./spans { Span }
import ./undo

// All that the search needs to go on. The frontier has the positions at `distance`, and `older`
// has the earlier ones that a move might lead back to, oldest first.
pub data Layers { distance: Size, frontier: Run, older: List<OldLayers> }

// Consecutive layers in one run, of which the last is at distance `newest`.
pub data OldLayers { run: Run, newest: Size }

pub fn Layers.file_names(self) -> List<Text> {
  @frontier.file_names() + @older.flat_map(layers => layers.run.file_names())
}

// Returns the frontier's smallest word, which depends on nothing but the puzzle.
pub fn Layers.sample(self) -> u64 { @frontier.pieces[0].first }

pub type Search { folder: Path, plan: Plan, start: u64, moves: Moves, undo_limit: Size? }

pub fn Search.new(puzzle: Puzzle, packing: Packing, folder: Path, plan: Plan) -> Search {
  Search {
    folder,
    plan,
    start: packing.pack_covers(puzzle.start),
    moves: Moves.new(puzzle, packing),
    undo_limit: undo.undo_limit(puzzle),
  }
}

// It writes no file, so it can be called before the folder is ready.
pub fn Search.first_layer(self) -> Layers {
  var writer = Writer.new(@folder, "layer-0")
  writer.add(@start)
  Layers { distance: 0, frontier: writer.finish(page.size), older: [] }
}

// Moves on by one layer, or returns false if the frontier is the last. It leaves the files of the
// layers that it was given, since a checkpoint may need them.
pub fn Search.advance(self, edit layers: Layers) -> Bool {
  next = @next_layer(layers)
  if next.pieces.is_empty() { return false }

  layers.older.push(OldLayers { run: replace(edit layers.frontier, next), newest: layers.distance })
  layers.distance += 1
  discard(edit layers.older, layers.distance, @undo_limit)
  @compact(edit layers.older)
  true
}

fn Search.next_layer(self, layers: Layers) -> Run {
  distance = layers.distance + 1

  // The next layer's words are spread much as the frontier's are, so the same spans suit both.
  parts = spans.split(@folder, layers.frontier, @plan.parts(layers.frontier.count()))
  candidates = batches.expand(@folder, "batch-{distance}", layers.frontier, @moves, @plan, parts)
  var seen = List<read Run>()
  seen.push(layers.frontier)
  for older in layers.older { seen.push(older.run) }

  next = @merged("layer-{distance}", candidates, seen, parts)
  for run in candidates { run.remove_files(@folder) }
  next
}

fn discard(edit older: List<OldLayers>, frontier: Size, undo_limit: Size?) {
  // Nothing is discarded if a move can't be undone, and otherwise just what's out of its reach.
  claim if undo_limit is none { older == old older }
  claim if undo_limit is some(moves) {
    older == (old older).filter(layers => layers.newest >= frontier - moves)
  }

  older.retain(layers => not undo.may_discard(layers.newest, frontier, undo_limit))
}

// Merges the newest runs until each is less than half the size of the one before it. So however
// many layers have to be kept, each new one is checked against a few dozen runs at most.
fn Search.compact(self, edit older: List<OldLayers>) {
  newest = older.last()?.newest else return
  var first = older.size - 1, count = older[first].run.count()
  while first > 0 and older[first - 1].run.count() <= 2 * count {
    first -= 1
    count += older[first].run.count()
  }

  if first == older.size - 1 { return }
  sources = older.split_off(first).map(layers => layers.run)
  parts = spans.split(@folder, sources[0], @plan.parts(count))
  older.push(OldLayers { run: @merged("older-{newest}", sources, [], parts), newest })
}

fn Search.merged(self, label: Str, sources: [Run], excluded: [read Run], parts: [Span]) -> Run {
  pieces = spans.flat_map(parts, part => {
    var writer = Writer.new(@folder, "{label}-{part}")
    merge.merge(@folder, sources, excluded, parts[part], @plan.buffer_bytes, edit writer)
    writer.finish(@plan.max_held_bytes_of_piece(parts.size)).pieces
  })

  Run { pieces }
}
