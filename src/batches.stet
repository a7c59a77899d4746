// Takes cells in any order, and turns each batch of them into a sorted run. Duplicates between
// batches are left for a later merge.
import ./folder_files { batch_label }
import ./layout { Cell, Layout, OffsetMask }
import ./merge
import ./page { Width }
import ./plan { Plan }
import ./radix
import ./runs { Run, Writer }
import ./spans { Span }
import ./window_set { WindowSet }

// Each Pile's lists are kept for the next. They're large and often mostly unused, so if they were
// allocated anew for every layer, they would spread over far more memory than they take.
pub type Shelf { lists: List<List<Cell>> = [] }

pub fn Shelf.borrow(edit self, capacity: Size) -> List<Cell> {
  var list = @lists.pop() else []
  list.clear()
  list.reserve_exact(capacity)
  list
}

pub fn Shelf.give_back(edit self, take list: List<Cell>) { @lists.push(list) }

pub locked port Lists = Shelf { borrow, give_back }
default Lists = Shelf {}

// `levels` has the sorted batches so far. Whenever a level is full, it's merged into one run of the
// next level. So the runs stay few however small the memory is, and no cell is merged more than a
// few times.
pub type Pile {
  folder: Path,
  label: Text,
  plan: Plan,
  offset_mask: OffsetMask,
  width: Width,
  batch: List<Cell>,
  spare: List<Cell>,
  levels: List<List<Run>> = [],
  written: Size = 0,
}
  // They're all in files.
  claim every level in @levels {
    every run in level { run.memory() == 0 }
  }

// The labels of its runs start with `label`.
pub fn Pile.new(folder: Path, take label: Text, plan: Plan, layout: Layout) -> Pile {
  width = page.width_for(layout.cell_size())
  batch = Lists.borrow(plan.batch_cells + plan.overshoot_cells + 1)
  spare = Lists.borrow(plan.batch_cells + plan.overshoot_cells + 1)
  Pile { folder, label, plan, offset_mask: layout.offset_mask, width, batch, spare }
}

// Has `fill` add cells to the batch. It's told how large the batch may get, which leaves room for
// one at least.
pub inline fn Pile.fill(edit self, fill: fn(edit List<Cell>, Size)) {
  if @batch.size >= @plan.batch_cells { @add_run(@sort_batch(0), 0) }
  fill(edit @batch, @plan.batch_cells + @plan.overshoot_cells)
}

// Returns at most `max_runs` runs, by merging the smallest. Only the last batch may be held in
// memory.
pub fn Pile.finish(take self, max_runs: Size, max_held_bytes: Size) -> List<Run> {
  require max_runs >= 1

  claim if succeeds {
    result.sum(run => run.memory()) <= runs.most_memory(max_held_bytes)
  }

  claim if succeeds { result.size <= max_runs }

  var smallest_first = List<Run>()
  if not @batch.is_empty() { smallest_first.push(@sort_batch(max_held_bytes)) }
  @spare.clear()  // Another core's list is copied to the shelf.
  Lists.give_back(@spare.take())
  Lists.give_back(@batch.take())
  for level in take @levels.take() {
    invariant smallest_first.sum(run => run.memory()) <= runs.most_memory(max_held_bytes)

    smallest_first.append(level)
  }

  while smallest_first.size > max_runs {
    invariant smallest_first.sum(run => run.memory()) <= runs.most_memory(max_held_bytes)

    larger = smallest_first.split_off(min(smallest_first.size - max_runs + 1, @plan.max_runs))
    smallest_first = larger + [@combine(smallest_first)]
  }

  smallest_first
}

// Sorts the batch into a run, and empties it.
fn Pile.sort_batch(edit self, max_held_bytes: Size) -> Run {
  claim if succeeds { result.memory() <= runs.most_memory(max_held_bytes) }

  var set = WindowSet.new(@offset_mask), writer = @next_writer(max_held_bytes)
  @spare.grow_to(@batch.size, Cell { key: 0, members: 0 })
  count = radix.sort_distinct(edit @batch, edit @spare[..@batch.size], edit set)
  writer.add_all(@batch[..count])
  @batch.clear()
  writer.finish()
}

fn Pile.add_run(edit self, take run: Run, level: Size) {
  proved require run.memory() == 0

  @levels.grow_to(level + 1, [])
  if @levels[level].size == @plan.max_runs { @add_run(@combine(@levels[level].take()), level + 1) }
  @levels[level].push(run)
}

fn Pile.combine(edit self, sources: [Run]) -> Run {
  claim if succeeds { result.memory() == 0 }

  var writer = @next_writer(0)
  merge.merge(@folder, sources, Span {}, @offset_mask, @plan.buffer_bytes, edit writer)
  for source in sources { source.remove_files(@folder) }
  writer.finish()
}

fn Pile.next_writer(edit self, max_held_bytes: Size) -> Writer {
  @written += 1
  Writer.new(@folder, batch_label(@label, @written), @width, max_held_bytes)
}
