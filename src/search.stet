// The breadth-first search, which has three ways to move on. Any layer can be searched by itself
// (single_layer.stet). Many thin ones are quicker as a series, which is a stretch or a trickle
// (series.stet). A Pace chooses among them, and they all find the same layers.
import ./bitmaps { Bitmap }
import ./folder_files { start_label }
import ./layers { Layers }
import ./layout { Shape }
import ./lookout { Lookout }
import ./move_table { MoveTable }
import ./pace { Pace }
import ./page
import ./plan { Plan }
import ./puzzle { Puzzle }
import ./rules { Rules }
import ./series { Effort, Ending, Method, Outcome, run_to_end }
import ./single_layer { next_layer, survey_of }
import ./storage { Storage }
import ./stretch { Stretch, failed_start }
import ./survey { Survey }
import ./trickle { Trickle }
import ./undo

pub type Search {
  pub readonly table: MoveTable,
  storage: Storage,
  start: u64,
  pub readonly undo_limit: Size?,
  pace: Pace,
  survey: Survey? = none,      // the frontier's, if it was made as that was written
  bitmaps: List<Bitmap> = [],  // from the last series, in its share of memory
}

pub fn Search.new(puzzle: Puzzle, rules: Rules, limit: Shape, folder: Path, plan: Plan) -> Search {
  claim undo.is_undo_limit(puzzle, result.undo_limit)

  table = MoveTable.new(puzzle, rules, limit)
  undo_limit = undo.undo_limit(puzzle)
  Search {
    pace: Pace.new(plan, table.layout.window_size(), undo_limit is none),
    storage: Storage.new(folder, plan, table.layout),
    table,
    start: rules.packing.pack(puzzle.start),
    undo_limit,
  }
}

// A search that's given this as its limit has the same cells, and so can go on from its layers.
pub fn Search.shape(self) -> Shape { @table.layout.shape }

pub fn Search.first_layer(self) -> Layers {
  var writer = @storage.writer(start_label, page.size)
  writer.add_all([@table.layout.cell_of(@start)])
  Layers { distance: 0, frontier: writer.finish(), older: [] }
}

// Whether it can go on from these layers, which may have come from a checkpoint.
pub fn Search.accepts(self, layers: Layers) -> Bool {
  claim result == layers.is_complete(@undo_limit)

  older = layers.older
  first = older.first()?.oldest else layers.distance
  (first == 0 or undo.may_discard(first - 1, layers.distance, @undo_limit))
    and (older.is_empty() or older[older.size - 1].newest + 1 == layers.distance)
    and every i in 1..older.size {
      older[i].oldest <= older[i - 1].newest + 1 <= older[i].newest
    }
}

// Moves on by one layer, or by many if they're thin, until `is_due`. It reports how many positions
// each layer has that it leaves. If it gets to the last layer, it reports that too and returns
// false. The lookout sees each layer that's reported. It leaves the files of the layers that it was
// given, since a checkpoint may need them.
pub fn Search.advance<E>(
  edit self,
  edit layers: Layers,
  edit lookout: Lookout,
  is_due: fn() -> Bool,
  report: fn([u64]) fails E,
) -> Bool {
  // Until the last layer is found, no layer is let go while a move can still lead back into it.
  proved require layers.is_complete(@undo_limit)
  claim if succeeds and result { layers.is_complete(@undo_limit) }
  claim @undo_limit == old @undo_limit

  distance = layers.distance
  for method in Method.all {
    invariant layers.distance == distance and layers.is_complete(@undo_limit)

    if distance < @storage.plan.layers_before_series or not @pace.may_try(method, distance) {
      continue
    }

    @drop_survey()
    if layers.free_bytes(@storage.plan) == 0 { layers.store(@storage) }
    ending = @advance_by_series(method, edit layers, edit lookout, is_due, report)
    if ending is :last_layer { return false }
    if layers.distance != distance { return true }
  }

  @pace.note_layer(layers.frontier.count())
  @advance_by_one_layer(edit layers, edit lookout, report)
}

fn Search.advance_by_series<E>(
  edit self,
  method: Method,
  edit layers: Layers,
  edit lookout: Lookout,
  is_due: fn() -> Bool,
  report: fn([u64]) fails E,
) -> Ending {
  proved require layers.is_complete(@undo_limit)

  // The runs have left it its share of memory, unless each is small enough to be held anyway.
  proved require layers.memory() + @storage.plan.series_bytes() <= @storage.plan.held_bytes
    or layers.are_small(@storage.plan.small_run_bytes)

  claim if succeeds and result is not :last_layer { layers.is_complete(@undo_limit) }
  claim @undo_limit == old @undo_limit

  Outcome { ending, effort, frontier, earlier } =
    @run_series(method, layers, edit lookout, is_due, report)
  distance = layers.distance + effort.layers
  @pace.note(method, effort, distance)
  if effort.layers == 0 { return ending }
  if ending is :last_layer {
    layers = Layers { distance, frontier, older: [] }
  } else {
    layers.frontier = frontier
    layers.add_older(earlier, distance, @undo_limit, @storage)
  }

  ending
}

fn Search.run_series<E>(
  edit self,
  method: Method,
  layers: Layers,
  edit lookout: Lookout,
  is_due: fn() -> Bool,
  report: fn([u64]) fails E,
) -> Outcome {
  Storage { folder, plan, .. } = @storage
  Layers { distance, frontier, .. } = layers
  older = layers.older_runs()
  match method {
    :stretch => {
      stretch = Stretch.start(folder, @table, plan, frontier, older, edit @bitmaps)
        else return Outcome { ending: :gave_up, effort: failed_start(plan, frontier) }
      run_to_end(stretch, distance, @storage, edit @bitmaps, edit lookout, is_due, report)
    }
    :trickle => {
      trickle = Trickle.start(folder, @table, plan, @pace, frontier, older, edit @bitmaps)
        else return Outcome { ending: :gave_up, effort: Effort {} }
      run_to_end(trickle, distance, @storage, edit @bitmaps, edit lookout, is_due, report)
    }
  }
}

fn Search.advance_by_one_layer<E>(
  edit self,
  edit layers: Layers,
  edit lookout: Lookout,
  report: fn([u64]) fails E,
) -> Bool {
  proved require layers.is_complete(@undo_limit)
  claim if succeeds and result { layers.is_complete(@undo_limit) }
  claim @undo_limit == old @undo_limit

  // The next layer's cells are spread much as the frontier's are, so the same spans suit both.
  parts = @storage.split(layers.frontier, layers.frontier.count())
  survey = @survey.take() else survey_of(@storage, @table, layers, parts)
  report([survey.positions])
  lookout.look_in(@storage.folder, layers.frontier, layers.distance)
  (next, next_survey) = next_layer(@storage, @table, edit layers, @undo_limit, survey, parts)
  survey.remove_files(@storage.folder)
  if next.pieces.is_empty() { return false }
  lookout.leave((edit trail) => trail.add_run(layers.frontier, @table.layout))
  @survey = next_survey
  left = replace(edit layers.frontier, next)
  layers.add_older(left, layers.distance + 1, @undo_limit, @storage)
  true
}

// Moves the layers to files, apart from the small ones. A save removes every other run.
pub fn Search.prepare_to_save(edit self, edit layers: Layers) {
  claim layers.is_complete(@undo_limit) == (old layers).is_complete(@undo_limit)
  claim @undo_limit == old @undo_limit

  @drop_survey()
  layers.store(@storage)
}

fn Search.drop_survey(edit self) {
  if @survey.take() is some(survey) { survey.remove_files(@storage.folder) }
}
