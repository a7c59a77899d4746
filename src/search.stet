// The breadth-first search, one layer at a time.
import ./batches { Pile }
import ./bitmaps { Bitmap }
import ./expand
import ./layers { Layers, take_expired }
import ./layout { Shape }
import ./lookout { Lookout }
import ./move_table { MoveTable }
import ./pace { Pace }
import ./page
import ./plan { Plan }
import ./puzzle { Puzzle }
import ./rules { Rules }
import ./runs { Run }
import ./series { Effort, Ending, Method, Outcome, run_to_end }
import ./spans { Span }
import ./storage { Storage }
import ./stretch { Stretch, failed_start }
import ./survey { Survey, Surveyor }
import ./trickle { Trickle }
import ./undo

pub type Search {
  pub readonly table: MoveTable,
  storage: Storage,
  start: u64,
  pub readonly undo_limit: Size?,
  pace: Pace,
  survey: Survey? = none,      // the frontier's, if it was made as that was written
  bitmaps: List<Bitmap> = [],  // the last stretch's or trickle's, in their share of memory
}

pub fn Search.new(puzzle: Puzzle, rules: Rules, limit: Shape, folder: Path, plan: Plan) -> Search {
  claim undo.is_undo_limit(puzzle, result.undo_limit)

  table = MoveTable.new(puzzle, rules, limit)
  undo_limit = undo.undo_limit(puzzle)
  Search {
    pace: Pace.new(plan, table.layout.window_size(), undo_limit is none),
    storage: Storage.new(folder, plan, table.layout),
    table,
    start: rules.packing.pack(puzzle.start),
    undo_limit,
  }
}

// A search that's given this as its limit has the same cells, and so can go on from its layers.
pub fn Search.shape(self) -> Shape { @table.layout.shape }

pub fn Search.first_layer(self) -> Layers {
  var writer = @storage.writer("layer-0", page.size)
  writer.add_all([@table.layout.cell_of(@start)])
  Layers { distance: 0, frontier: writer.finish(), older: [] }
}

// Whether it can go on from these layers, which may have come from a checkpoint.
pub fn Search.accepts(self, layers: Layers) -> Bool {
  claim result == layers.is_complete(@undo_limit)

  older = layers.older
  first = older.first()?.oldest else layers.distance
  (first == 0 or undo.may_discard(first - 1, layers.distance, @undo_limit))
    and (older.is_empty() or older[older.size - 1].newest + 1 == layers.distance)
    and every i in 1..older.size {
      older[i].oldest <= older[i - 1].newest + 1 <= older[i].newest
    }
}

// Moves on by one layer, or by many if they're thin, until `is_due`. It reports how many positions
// each layer has that it leaves. If it gets to the last layer, it reports that too and returns
// false. The lookout sees each layer that's reported. It leaves the files of the layers that it was
// given, since a checkpoint may need them.
pub fn Search.advance<E>(
  edit self,
  edit layers: Layers,
  edit lookout: Lookout,
  is_due: fn() -> Bool,
  report: fn([u64]) fails E,
) -> Bool {
  // Until the last layer is found, no layer is let go while a move can still lead back into it.
  proved require layers.is_complete(@undo_limit)
  claim if succeeds and result { layers.is_complete(@undo_limit) }
  claim @undo_limit == old @undo_limit

  distance = layers.distance
  for method in Method.all {
    invariant layers.distance == distance and layers.is_complete(@undo_limit)

    if distance < @storage.plan.layers_before_series or not @pace.may_try(method, distance) {
      continue
    }

    @drop_survey()
    if layers.free_bytes(@storage.plan) == 0 { layers.store(@storage) }
    ending = @advance_by_series(method, edit layers, edit lookout, is_due, report)
    if ending is :last_layer { return false }
    if layers.distance != distance { return true }
  }

  @pace.note_layer(layers.frontier.count())
  @advance_one(edit layers, edit lookout, report)
}

fn Search.advance_by_series<E>(
  edit self,
  method: Method,
  edit layers: Layers,
  edit lookout: Lookout,
  is_due: fn() -> Bool,
  report: fn([u64]) fails E,
) -> Ending {
  proved require layers.is_complete(@undo_limit)

  // The runs have left it its share of memory, unless each is small enough to be held anyway.
  proved require layers.memory() + @storage.plan.series_bytes() <= @storage.plan.held_bytes
    or layers.are_small(@storage.plan.small_run_bytes)

  claim if succeeds and result is not :last_layer { layers.is_complete(@undo_limit) }
  claim @undo_limit == old @undo_limit

  Outcome { ending, effort, frontier, earlier } =
    @run_series(method, layers, edit lookout, is_due, report)
  distance = layers.distance + effort.layers
  @pace.note(method, effort, distance)
  if effort.layers == 0 { return ending }
  if ending is :last_layer {
    layers = Layers { distance, frontier, older: [] }
  } else {
    layers.frontier = frontier
    layers.add_older(earlier, distance, @undo_limit, @storage)
  }

  ending
}

fn Search.run_series<E>(
  edit self,
  method: Method,
  layers: Layers,
  edit lookout: Lookout,
  is_due: fn() -> Bool,
  report: fn([u64]) fails E,
) -> Outcome {
  Storage { folder, plan, .. } = @storage
  Layers { distance, frontier, .. } = layers
  older = layers.older_runs()
  match method {
    :stretch => {
      stretch = Stretch.start(folder, @table, plan, frontier, older, edit @bitmaps)
        else return Outcome { ending: :gave_up, effort: failed_start(plan, frontier) }
      run_to_end(stretch, distance, @storage, edit @bitmaps, edit lookout, is_due, report)
    }
    :trickle => {
      trickle = Trickle.start(folder, @table, plan, @pace, frontier, older, edit @bitmaps)
        else return Outcome { ending: :gave_up, effort: Effort {} }
      run_to_end(trickle, distance, @storage, edit @bitmaps, edit lookout, is_due, report)
    }
  }
}

fn Search.advance_one<E>(
  edit self,
  edit layers: Layers,
  edit lookout: Lookout,
  report: fn([u64]) fails E,
) -> Bool {
  proved require layers.is_complete(@undo_limit)
  claim if succeeds and result { layers.is_complete(@undo_limit) }
  claim @undo_limit == old @undo_limit

  // The next layer's cells are spread much as the frontier's are, so the same spans suit both.
  parts = @storage.split(layers.frontier, layers.frontier.count())
  survey = @survey.take() else @survey_of(layers, parts)
  report([survey.positions])
  lookout.look_in(@storage.folder, layers.frontier, layers.distance)
  (next, next_survey) = @next_layer(edit layers, survey, parts)
  survey.remove_files(@storage.folder)
  if next.pieces.is_empty() { return false }
  lookout.leave((edit trail) => trail.add_run(layers.frontier, @table.layout))
  @survey = next_survey
  left = replace(edit layers.frontier, next)
  layers.add_older(left, layers.distance + 1, @undo_limit, @storage)
  true
}

// Moves the layers to files, apart from the small ones. A save removes every other run.
pub fn Search.prepare_to_save(edit self, edit layers: Layers) {
  claim layers.is_complete(@undo_limit) == (old layers).is_complete(@undo_limit)
  claim @undo_limit == old @undo_limit

  @drop_survey()
  layers.store(@storage)
}

fn Search.drop_survey(edit self) {
  if @survey.take() is some(survey) { survey.remove_files(@storage.folder) }
}

fn Search.survey_of(self, layers: Layers, parts: [Span]) -> Survey {
  claim if succeeds {
    result.memory()
      <= max(@storage.plan.run_bytes(layers.distance) - layers.memory(), 0)
        + @storage.most_excess(parts.size)
  }

  allowance = @storage.plan.allowance(layers.free_bytes(@storage.plan) / 4, parts.size)

  // No run is used up, but the claim isn't proved through `spans.map`.
  found = spans.map_using_up(parts, [], (part, _) => {
    var surveyor = @surveyor(layers.distance, part)
    surveyor.add_span(@storage.folder, layers.frontier, parts[part])
    surveyor.finish(@storage.plan.max_runs / parts.size, allowance)
  })

  prove found.size <= parts.size
    and every survey in found { survey.memory() <= allowance + runs.block_size }
  var whole = Survey {}
  for part, survey in take found {
    invariant whole.memory() <= part * (allowance + runs.block_size)

    whole.add(survey)
  }

  whole
}

// Each window of the new layer is surveyed as it's written, while it's still in the cache.
fn Search.next_layer(self, edit layers: Layers, survey: Survey, parts: [Span]) -> (Run, Survey) {
  proved require layers.is_complete(@undo_limit)
  claim layers.distance == old layers.distance
  claim layers.is_complete_for(layers.distance + 1, @undo_limit)

  // The new layer and its exits keep to what's left of the runs' share of memory.
  spec left = @storage.plan.run_bytes(old layers.distance) - (old layers).memory() - survey.memory()
  claim if succeeds {
    result.0.memory() + result.1.memory() <= max(left, 0) + 2 * @storage.most_excess(parts.size)
  }

  distance = layers.distance + 1
  quarter = (layers.free_bytes(@storage.plan) - survey.memory_bytes()) / 4
  layer_allowance = @storage.plan.allowance(3 * quarter, parts.size)
  exits_allowance = @storage.plan.allowance(quarter, parts.size)

  // This is the last use of the runs that are about to be discarded.
  expiring = take_expired(edit layers.older, distance, @undo_limit)
  found = spans.map_using_up(parts, expiring, (part, share) => {
    var older = layers.older_runs()
    for run in share { older.push(run) }
    var writer = @storage.writer("layer-{distance}-{part}", layer_allowance)
    var surveyor = @surveyor(distance, part)
    expand.each_new_window(
      @storage.folder,
      @table,
      layers.frontier,
      survey.exits,
      older,
      parts[part],
      @storage.plan.buffer_bytes,
      cells => {
        writer.add_all(cells)
        surveyor.add_window(cells)
      },
    )

    (writer.finish(), surveyor.finish(@storage.plan.max_runs / parts.size, exits_allowance))
  })

  spec each_part = layer_allowance + exits_allowance + 2 * runs.block_size
  prove found.size <= parts.size
    and every part in found { part.0.memory() + part.1.memory() <= each_part }
  var next = Run {}, next_survey = Survey {}
  for done, (run, part) in take found {
    invariant next.memory() + next_survey.memory() <= done * each_part

    next.pieces.append(take run.pieces)
    next_survey.add(part)
  }

  (next, next_survey)
}

fn Search.surveyor(self, distance: Size, part: Int) -> Surveyor {
  Surveyor.new(
    @table,
    Pile.new(@storage.folder, "exits-{distance}-{part}", @storage.plan, @table.layout),
  )
}
