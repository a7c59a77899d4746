// Expands a layer a batch at a time, and turns each batch into a sorted run. Duplicates between
// batches, and positions that aren't new, are left for a later merge.
import ./merge
import ./moves { Moves }
import ./plan { Plan }
import ./radix
import ./run_cursor { Cursor }
import ./runs { Run, Writer }
import ./spans { Span }
import ./window { Window }

const frontier_buffer_pages = 16

// Returns at most `plan.max_runs` runs, which together have every position that's one move from
// the frontier. Their labels start with `label`.
pub fn expand(
  folder: Path,
  label: Str,
  frontier: Run,
  moves: Moves,
  plan: Plan,
  parts: [Span],
) -> List<Run> {
  if moves.link_count() == 0 { return [] }
  spans.flat_map(parts, part => {
    var pile = Pile { folder, label: "{label}-{part}", plan }
    pile.expand(frontier, parts[part], moves, plan.max_held_bytes_of_piece(parts.size))
    pile.finish(plan.max_runs / parts.size)
  })
}

// The sorted batches so far. Whenever a level is full, it's merged into one run of the next level.
// So the runs stay few however small the memory is, and no word is merged more than a few times.
type Pile { folder: Path, label: Str, plan: Plan, levels: List<List<Run>> = [], written: Size = 0 }

// The frontier is sorted, and most moves stay in the Window that they start from. For those, the
// high digits are in order already, so each window's moves are a batch that needs only the radix
// sort's last step, and all those batches make one run. The other moves are sorted in full.
simd fn Pile.expand(edit self, frontier: Run, span: Span, moves: Moves, max_held_bytes: Size) {
  var near = Window.new(), near_writer = @next_writer()
  var far = @empty_batch(), spare = @empty_batch()
  var scratch = moves.scratch(), positions = List<u64>()
  var cursor = Cursor.new(@folder, frontier, span.first, frontier_buffer_pages)
  while cursor.head() is some(head) and head <= span.last {
    base = window.first_word(head)
    last = min(window.last_word(head), span.last)
    positions.clear()
    cursor.visit_page(last, word => positions.push(word))
    moves.each_move(positions, edit scratch, word => {
      if window.first_word(word) == base {
        near.add(word)
      } else {
        if far.size == @plan.batch_words { @add_batch(edit far, edit spare, 0) }
        far.push(word)
      }
    })

    is_window_done = not (cursor.head() is some(next) and next <= last)
    if is_window_done { near.drain(base, word => near_writer.add(word)) }
  }

  // Only these two runs may be held in memory. The second is the largest, so it's merged last.
  if not far.is_empty() { @add_batch(edit far, edit spare, max_held_bytes) }
  @levels.push([near_writer.finish(max_held_bytes)])
}

// Every batch is allocated at one size, so that the allocator can reuse the last one's memory.
fn Pile.empty_batch(self) -> List<u64> {
  var batch = List<u64>()
  batch.reserve_exact(@plan.batch_words)
  batch
}

// Sorts the batch into a run, and empties it.
fn Pile.add_batch(edit self, edit batch: List<u64>, edit spare: List<u64>, max_held_bytes: Size) {
  var bitmap = Window.new(), writer = @next_writer()
  spare.grow_to(batch.size, 0)
  count = radix.sort_distinct(edit batch, edit spare[..batch.size], edit bitmap)
  writer.add_all(batch[..count])
  batch.clear()
  @add(writer.finish(max_held_bytes), 0)
}

fn Pile.add(edit self, take run: Run, level: Size) {
  @levels.grow_to(level + 1, [])
  if @levels[level].size == @plan.max_runs { @add(@combine(@levels[level].take()), level + 1) }
  @levels[level].push(run)
}

// Merges the smallest runs until there are at most `max_runs`.
fn Pile.finish(take self, max_runs: Size) -> List<Run> {
  require max_runs >= 1

  var smallest_first = @levels.take().flatten()
  while smallest_first.size > max_runs {
    larger = smallest_first.split_off(min(smallest_first.size - max_runs + 1, @plan.max_runs))
    smallest_first = larger + [@combine(smallest_first)]
  }

  smallest_first
}

fn Pile.combine(edit self, sources: [Run]) -> Run {
  var writer = @next_writer()
  merge.merge(@folder, sources, [], Span {}, @plan.buffer_bytes, edit writer)
  for source in sources { source.remove_files(@folder) }
  writer.finish(0)
}

fn Pile.next_writer(edit self) -> Writer {
  @written += 1
  Writer.new(@folder, "{@label}-{@written}")
}
