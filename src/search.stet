// The breadth-first search, one layer at a time.
import ./batches { Pile }
import ./expand
import ./layout { Shape }
import ./merge
import ./move_table { MoveTable }
import ./page
import ./plan { Plan }
import ./puzzle { Puzzle }
import ./rules { Rules }
import ./runs { Run, Writer }
import ./spans { Span }
import ./stretch { Ending, Stretch }
import ./survey { Survey, Surveyor }
import ./undo

// All that the search needs to go on. The frontier has the positions at `distance`, and `older`
// has the earlier ones that a move might lead back to, oldest first.
pub data Layers { distance: Size, frontier: Run, older: List<OldLayers> }

// Consecutive layers in one run, of which the last is at distance `newest`.
pub data OldLayers { run: Run, newest: Size }

pub fn Layers.file_names(self) -> List<Text> {
  @frontier.file_names() + @older.flat_map(layers => layers.run.file_names())
}

fn Layers.older_runs(self) -> List<read Run> {
  var runs = List<read Run>()
  for layers in @older { runs.push(layers.run) }
  runs
}

// A shorter stretch doesn't repay unpacking its windows, so the next one is put off.
const min_stretch_layers = 16

pub type Search {
  pub readonly table: MoveTable,
  folder: Path,
  plan: Plan,
  start: u64,
  undo_limit: Size?,
  next_stretch: Size,      // the distance from which to try a Stretch
  survey: Survey? = none,  // the frontier's, if it was made as that was written
}

pub fn Search.new(puzzle: Puzzle, rules: Rules, limit: Shape, folder: Path, plan: Plan) -> Search {
  Search {
    table: MoveTable.new(puzzle, rules, limit),
    folder,
    plan,
    start: rules.packing.pack(puzzle.start),
    undo_limit: undo.undo_limit(puzzle),
    next_stretch: plan.layers_before_stretch,
  }
}

// A search that's given this as its limit has the same cells, and so can go on from its layers.
pub fn Search.shape(self) -> Shape { @table.layout.shape }

pub fn Search.first_layer(self) -> Layers {
  var writer = @writer("layer-0", page.size)
  writer.add_all([@table.layout.cell_of(@start)])
  Layers { distance: 0, frontier: writer.finish(), older: [] }
}

// Moves on by one layer, or by many if they're thin, until `is_due`. It reports how many positions
// each layer has that it leaves. If it gets to the last layer, it reports that too and returns
// false. It leaves the files of the layers that it was given, since a checkpoint may need them.
pub fn Search.advance<E>(
  edit self,
  edit layers: Layers,
  is_due: fn() -> Bool,
  report: fn([u64]) fails E,
) -> Bool {
  distance = layers.distance
  if distance < @next_stretch { return @advance_one(edit layers, report) }
  @drop_survey()
  if @room(layers) == 0 { @store(edit layers) }
  ending = @advance_many(edit layers, is_due, report)
  if ending is :no_room and layers.distance < distance + min_stretch_layers {
    @next_stretch = layers.distance + @plan.layers_before_stretch
  }

  if ending is :no_room and layers.distance == distance { return @advance_one(edit layers, report) }
  ending is not :last_layer
}

fn Search.advance_many<E>(
  self,
  edit layers: Layers,
  is_due: fn() -> Bool,
  report: fn([u64]) fails E,
) -> Ending {
  older = layers.older_runs()
  var stretch = Stretch.start(@folder, @table, @plan, layers.frontier, older) else return :no_room

  ending = stretch.run(is_due, report)
  if stretch.layers == 0 { return ending }
  distance = layers.distance + stretch.layers
  cells = stretch.frontier()
  var frontier = @writer("layer-{distance}-0", @plan.small_run_bytes)
  frontier.add_all(cells)
  if ending is :last_layer {
    // No move leads anywhere new, so the earlier layers aren't needed.
    layers = Layers { distance, frontier: frontier.finish(), older: [] }
    return ending
  }

  var earlier = @writer("stretch-{distance - 1}", @plan.small_run_bytes)
  stretch.write_earlier(cells, edit earlier)
  layers.frontier = frontier.finish()
  @add_older(edit layers, earlier.finish(), distance)
  ending
}

fn Search.advance_one<E>(edit self, edit layers: Layers, report: fn([u64]) fails E) -> Bool {
  // The next layer's cells are spread much as the frontier's are, so the same spans suit both.
  parts = @split(layers.frontier, layers.frontier.count())
  survey = @survey.take() else @survey_of(layers, parts)
  report([survey.positions])
  (next, next_survey) = @next_layer(edit layers, survey, parts)
  survey.remove_files(@folder)
  if next.pieces.is_empty() { return false }
  @survey = next_survey
  left = replace(edit layers.frontier, next)
  @add_older(edit layers, left, layers.distance + 1)
  true
}

// Moves the layers to files, apart from the small ones. A save removes every other run.
pub fn Search.prepare_to_save(edit self, edit layers: Layers) {
  @drop_survey()
  @store(edit layers)
}

fn Search.store(self, edit layers: Layers) {
  layers.frontier.store(@folder, @plan.small_run_bytes)
  for edit older in layers.older { older.run.store(@folder, @plan.small_run_bytes) }
}

fn Search.drop_survey(edit self) {
  if @survey.take() is some(survey) { survey.remove_files(@folder) }
}

// Takes the run of the layers that the frontier has left on its way to `distance`.
fn Search.add_older(self, edit layers: Layers, take run: Run, distance: Size) {
  layers.older.push(OldLayers { run, newest: distance - 1 })
  layers.distance = distance
  discard(edit layers.older, distance, @undo_limit)
  @compact(edit layers.older)
}

fn Search.survey_of(self, layers: Layers, parts: [Span]) -> Survey {
  allowance = @plan.allowance(@room(layers) / 4, parts.size)
  found = spans.map(parts, part => {
    var surveyor = @surveyor(layers.distance, part)
    surveyor.add_span(@folder, layers.frontier, parts[part])
    surveyor.finish(@plan.max_runs / parts.size, allowance)
  })

  var whole = Survey {}
  for survey in take found { whole.add(survey) }
  whole
}

// Each window of the new layer is surveyed as it's written, while it's still in the cache.
fn Search.next_layer(self, edit layers: Layers, survey: Survey, parts: [Span]) -> (Run, Survey) {
  distance = layers.distance + 1
  quarter = (@room(layers) - survey.memory_bytes()) / 4

  // This is the last use of the runs that are about to be discarded.
  var expiring = List<Run>()
  for edit older in layers.older {
    if undo.may_discard(older.newest, distance, @undo_limit) {
      expiring.push(replace(edit older.run, Run {}))
    }
  }

  discard(edit layers.older, distance, @undo_limit)
  found = spans.map_using_up(parts, expiring, (part, share) => {
    var older = layers.older_runs()
    for run in share { older.push(run) }
    var writer = @writer("layer-{distance}-{part}", @plan.allowance(3 * quarter, parts.size))
    var surveyor = @surveyor(distance, part)
    expand.each_new_window(
      @folder,
      @table,
      layers.frontier,
      survey.exits,
      older,
      parts[part],
      @plan.buffer_bytes,
      cells => {
        writer.add_all(cells)
        surveyor.add_window(cells)
      },
    )

    allowance = @plan.allowance(quarter, parts.size)
    (writer.finish(), surveyor.finish(@plan.max_runs / parts.size, allowance))
  })

  var next = Run {}, next_survey = Survey {}
  for (run, part) in take found {
    next.pieces.append(take run.pieces)
    next_survey.add(part)
  }

  (next, next_survey)
}

fn Search.surveyor(self, distance: Size, part: Int) -> Surveyor {
  Surveyor.new(@table, Pile.new(@folder, "exits-{distance}-{part}", @plan, @table.layout))
}

fn discard(edit older: List<OldLayers>, frontier: Size, undo_limit: Size?) {
  // Nothing is discarded if a move can't be undone, and otherwise just what's out of its reach.
  claim if undo_limit is none { older == old older }
  claim if undo_limit is some(moves) {
    older == (old older).filter(layers => layers.newest >= frontier - moves)
  }

  older.retain(layers => not undo.may_discard(layers.newest, frontier, undo_limit))
}

// Merges the newest runs until each is less than half the size of the one before it. So however
// many layers have to be kept, each new one is checked against a few dozen runs at most.
fn Search.compact(self, edit older: List<OldLayers>) {
  newest = older.last()?.newest else return
  var first = older.size - 1, count = older[first].run.count()
  while first > 0 and older[first - 1].run.count() <= 2 * count {
    first -= 1
    count += older[first].run.count()
  }

  if first == older.size - 1 { return }
  var sources = List<Run>()
  for layers in take older.split_off(first) { sources.push(take layers.run) }
  older.push(OldLayers {
    run: @merged("older-{newest}", sources, @split(sources[0], count)),
    newest,
  })
}

// A merged run may live long, and its blocks would keep the allocator from reusing those around
// them. So it's only held if it's small.
fn Search.merged(self, label: Str, sources: [Run], parts: [Span]) -> Run {
  found = spans.map(parts, part => {
    var writer = @writer("{label}-{part}", @plan.allowance(0, parts.size))
    offset_mask = @table.layout.offset_mask
    merge.merge(@folder, sources, parts[part], offset_mask, @plan.buffer_bytes, edit writer)
    writer.finish()
  })

  var whole = Run {}
  for run in take found { whole.pieces.append(take run.pieces) }
  whole
}

// Returns how much of the memory for held runs the layers and the survey leave free.
fn Search.room(self, layers: Layers) -> Size {
  held = layers.frontier.memory_bytes() + layers.older.sum(older => older.run.memory_bytes())
  max(@plan.run_bytes(layers.distance) - held - (@survey?.memory_bytes() else 0), 0)
}

// Divides a job of this many cells, which are spread as the run's are.
fn Search.split(self, run: Run, cells: Int) -> List<Span> {
  spans.split(@folder, run, @plan.parts(cells), @table.layout.offset_mask)
}

fn Search.writer(self, label: Str, max_held_bytes: Size) -> Writer {
  Writer.new(@folder, label, page.width_for(@table.layout.cell_size()), max_held_bytes)
}
