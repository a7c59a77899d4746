// Expands a layer a batch at a time, and turns each batch into a sorted run. Duplicates between
// batches, and positions that aren't new, are left for a later merge.
import ./merge
import ./moves { Moves, max_group_size }
import ./plan { Plan }
import ./radix
import ./run_cursor { Cursor }
import ./runs { Run, Writer }
import ./spans { Span }
import ./window { Window }

const frontier_buffer_pages = 16

// Returns at most `plan.max_runs` runs, which together have every position that's one move from
// the frontier. Their labels start with `label`.
pub fn expand(
  folder: Path,
  label: Str,
  frontier: Run,
  moves: Moves,
  plan: Plan,
  parts: [Span],
) -> List<Run> {
  if moves.link_count() == 0 { return [] }
  spans.flat_map(parts, part => {
    var pile = Pile { folder, label: "{label}-{part}", plan }
    pile.expand(frontier, parts[part], moves, plan.max_held_bytes_of_piece(parts.size))
    pile.finish(plan.max_runs / parts.size)
  })
}

// The sorted batches so far. Whenever a level is full, it's merged into one run of the next level.
// So the runs stay few however small the memory is, and no word is merged more than a few times.
type Pile { folder: Path, label: Str, plan: Plan, levels: List<List<Run>> = [], written: Size = 0 }

// Only the last batch may be held in memory.
fn Pile.expand(edit self, frontier: Run, span: Span, moves: Moves, max_held_bytes: Size) {
  // A batch has room for one position's moves at least, and for no more than it can be given.
  links = moves.link_count()
  capacity = links * (@plan.batch_words / links).clamp(1, max(frontier.count(), 1))
  group_size = min(max_group_size, capacity / links)
  var batch = List.filled(capacity, u64(0)), spare = List.filled(capacity, u64(0)), filled = 0
  var scratch = moves.scratch(), positions = List<u64>()
  var cursor = Cursor.new(@folder, frontier, span.first, frontier_buffer_pages)
  while cursor.head() is some(head) and head <= span.last {
    positions.clear()
    cursor.visit_page(span.last, word => positions.push(word))
    for group in positions.chunks(group_size) {
      if filled + group.size * links > capacity {
        @add_batch(edit batch[..filled], edit spare[..filled], 0)
        filled = 0
      }

      filled += moves.expand(group, edit scratch, edit batch[filled..])
    }
  }

  @add_batch(edit batch[..filled], edit spare[..filled], max_held_bytes)
}

fn Pile.add_batch(edit self, edit words: [u64], edit spare: [u64], max_held_bytes: Size) {
  var bitmap = Window.new(), writer = @next_writer()
  count = radix.sort_distinct(edit words, edit spare, edit bitmap)
  writer.add_all(words[..count])
  @add(writer.finish(max_held_bytes), 0)
}

fn Pile.add(edit self, take run: Run, level: Size) {
  @levels.grow_to(level + 1, [])
  if @levels[level].size == @plan.max_runs { @add(@combine(@levels[level].take()), level + 1) }
  @levels[level].push(run)
}

// Merges the smallest runs until there are at most `max_runs`.
fn Pile.finish(take self, max_runs: Size) -> List<Run> {
  require max_runs >= 1

  var smallest_first = @levels.take().flatten()
  while smallest_first.size > max_runs {
    larger = smallest_first.split_off(min(smallest_first.size - max_runs + 1, @plan.max_runs))
    smallest_first = larger + [@combine(smallest_first)]
  }

  smallest_first
}

fn Pile.combine(edit self, sources: [Run]) -> Run {
  var writer = @next_writer()
  merge.merge(@folder, sources, [], Span {}, @plan.buffer_bytes, edit writer)
  for source in sources { source.remove_files(@folder) }
  writer.finish(0)
}

fn Pile.next_writer(edit self) -> Writer {
  @written += 1
  Writer.new(@folder, "{@label}-{@written}")
}
