// The breadth-first search, one layer at a time.
import ./batches { Pile }
import ./bitmaps { Bitmap }
import ./expand
import ./layout { Cell, Shape }
import ./lookout { Lookout }
import ./merge
import ./move_table { MoveTable }
import ./pace { Effort, Ending, Method, Pace }
import ./page
import ./plan { Plan }
import ./puzzle { Puzzle }
import ./rules { Rules }
import ./runs { Run, Writer }
import ./spans { Span }
import ./stretch { Stretch, failed_start }
import ./survey { Survey, Surveyor }
import ./trickle { Trickle }
import ./undo

// All that the search needs to go on. The frontier has the positions at `distance`, and `older`
// has the earlier ones that a move might lead back to, oldest first.
pub data Layers { distance: Size, frontier: Run, older: List<OldLayers> }

// The layers from distance `oldest` through `newest`, in one run. A checkpoint that doesn't say
// where a run begins has every layer that's still needed.
pub data OldLayers { run: Run, newest: Size, oldest: Size = 0 }

// Whether the older runs reach back from the frontier, with no gap, as far as a move can lead.
pub spec fn Layers.is_complete(self, undo_limit: Size?) -> Bool {
  is_unbroken(@older, @distance)
    and is_out_of_reach(first_kept(@older, @distance), @distance, undo_limit)
}

// Whether each run takes up where the one before it ends, and the last ends just before `end`.
spec fn is_unbroken(older: [OldLayers], end: Int) -> Bool {
  (older.size == 0 or older[older.size - 1].newest + 1 == end) and every i in 1..older.size {
    older[i].oldest <= older[i - 1].newest + 1 <= older[i].newest
  }
}

spec fn first_kept(older: [OldLayers], end: Int) -> Int { older.first()?.oldest else end }

// Whether every layer before `first` may be discarded.
spec fn is_out_of_reach(first: Int, frontier: Int, undo_limit: Size?) -> Bool {
  first == 0 or (undo_limit is some(moves) and first + moves <= frontier)
}

// Complete layers have a run for each distance that a move can lead back to.
pub proof fn no_needed_layer_is_missing(layers: Layers, undo_limit: Size?, layer: Size) {
  require layers.is_complete(undo_limit), layer < layers.distance
  require not undo.may_discard(layer, layers.distance, undo_limit)

  claim any kept in layers.older { kept.oldest <= layer <= kept.newest }

  some_run_has(layers.older, layers.distance, layer)
}

proof fn some_run_has(older: [OldLayers], end: Int, layer: Int) {
  require is_unbroken(older, end), first_kept(older, end) <= layer < end

  claim any kept in older { kept.oldest <= layer <= kept.newest }

  if older[0].newest < layer { some_run_has(older[1..], end, layer) }
}

// Whether these names include every file that the layers are in.
pub spec fn Layers.are_in(self, names: [Text]) -> Bool {
  @frontier.is_in(names) and every layers in @older { layers.run.is_in(names) }
}

pub fn Layers.file_names(self) -> List<Text> {
  claim @are_in(result)

  @frontier.file_names() + @older.flat_map(layers => layers.run.file_names())
}

pub fn Layers.has_unstamped_file(self) -> Bool {
  @frontier.pieces.any(piece => piece.is_unstamped_file())
    or @older.any(layers => layers.run.pieces.any(piece => piece.is_unstamped_file()))
}

spec fn Layers.memory(self) -> Int { @frontier.memory() + @older.sum(older => older.run.memory()) }

spec fn Layers.are_small(self, max_bytes: Size) -> Bool {
  @frontier.held() <= max_bytes and every older in @older { older.run.held() <= max_bytes }
}

fn Layers.older_runs(self) -> List<read Run> {
  claim result.size == @older.size and every i, run in result { run == @older[i].run }

  var runs = List<read Run>()
  for layers in @older { runs.push(layers.run) }
  runs
}

pub type Search {
  pub readonly table: MoveTable,
  folder: Path,
  plan: Plan,
  start: u64,
  pub readonly undo_limit: Size?,
  pace: Pace,
  survey: Survey? = none,      // the frontier's, if it was made as that was written
  bitmaps: List<Bitmap> = [],  // the last stretch's or trickle's, in their share of memory
}

pub fn Search.new(puzzle: Puzzle, rules: Rules, limit: Shape, folder: Path, plan: Plan) -> Search {
  claim undo.is_undo_limit(puzzle, result.undo_limit)

  table = MoveTable.new(puzzle, rules, limit)
  undo_limit = undo.undo_limit(puzzle)
  Search {
    pace: Pace.new(plan, table.layout.window_size(), undo_limit is none),
    table,
    folder,
    plan,
    start: rules.packing.pack(puzzle.start),
    undo_limit,
  }
}

// A search that's given this as its limit has the same cells, and so can go on from its layers.
pub fn Search.shape(self) -> Shape { @table.layout.shape }

pub fn Search.first_layer(self) -> Layers {
  var writer = @writer("layer-0", page.size)
  writer.add_all([@table.layout.cell_of(@start)])
  Layers { distance: 0, frontier: writer.finish(), older: [] }
}

// Whether it can go on from these layers, which may have come from a checkpoint.
pub fn Search.accepts(self, layers: Layers) -> Bool {
  claim result == layers.is_complete(@undo_limit)

  older = layers.older
  first = older.first()?.oldest else layers.distance
  (first == 0 or undo.may_discard(first - 1, layers.distance, @undo_limit))
    and (older.is_empty() or older[older.size - 1].newest + 1 == layers.distance)
    and every i in 1..older.size {
      older[i].oldest <= older[i - 1].newest + 1 <= older[i].newest
    }
}

// Moves on by one layer, or by many if they're thin, until `is_due`. It reports how many positions
// each layer has that it leaves. If it gets to the last layer, it reports that too and returns
// false. The lookout sees each layer that's reported. It leaves the files of the layers that it was
// given, since a checkpoint may need them.
pub fn Search.advance<E>(
  edit self,
  edit layers: Layers,
  edit lookout: Lookout,
  is_due: fn() -> Bool,
  report: fn([u64]) fails E,
) -> Bool {
  // Until the last layer is found, no layer is let go while a move can still lead back into it.
  proved require layers.is_complete(@undo_limit)
  claim if succeeds and result { layers.is_complete(@undo_limit) }
  claim @undo_limit == old @undo_limit

  distance = layers.distance
  for method in Method.all {
    invariant layers.distance == distance and layers.is_complete(@undo_limit)

    if distance < @plan.layers_before_stretch or not @pace.may_try(method, distance) { continue }
    @drop_survey()
    if @room(layers) == 0 { @store(edit layers) }
    ending = @advance_many(method, edit layers, edit lookout, is_due, report)
    if ending is :last_layer { return false }
    if layers.distance != distance { return true }
  }

  @pace.note_layer(layers.frontier.count())
  @advance_one(edit layers, edit lookout, report)
}

// What a stretch or a trickle leaves. It has no runs unless it has moved on by some layers.
type Passage { ending: Ending, effort: Effort, frontier: Run = Run {}, earlier: Run = Run {} }

fn Search.advance_many<E>(
  edit self,
  method: Method,
  edit layers: Layers,
  edit lookout: Lookout,
  is_due: fn() -> Bool,
  report: fn([u64]) fails E,
) -> Ending {
  proved require layers.is_complete(@undo_limit)

  // The runs have left it its share of memory, unless each is small enough to be held anyway.
  proved require layers.memory() + @plan.stretch_bytes() <= @plan.held_bytes
    or layers.are_small(@plan.small_run_bytes)

  claim if succeeds and result is not :last_layer { layers.is_complete(@undo_limit) }
  claim @undo_limit == old @undo_limit

  Passage { ending, effort, frontier, earlier } = match method {
    :stretch => @stretch(layers, edit lookout, is_due, report)
    :trickle => @trickle(layers, edit lookout, is_due, report)
  }

  distance = layers.distance + effort.layers
  @pace.note(method, effort, distance)
  if effort.layers == 0 { return ending }
  if ending is :last_layer {
    layers = Layers { distance, frontier, older: [] }
  } else {
    layers.frontier = frontier
    @add_older(edit layers, earlier, distance)
  }

  ending
}

fn Search.stretch<E>(
  edit self,
  layers: Layers,
  edit lookout: Lookout,
  is_due: fn() -> Bool,
  report: fn([u64]) fails E,
) -> Passage {
  older = layers.older_runs()
  var stretch = Stretch.start(@folder, @table, @plan, layers.frontier, older, edit @bitmaps)
    else return Passage { ending: :gave_up, effort: failed_start(@plan, layers.frontier) }

  ending = stretch.run(layers.distance, edit lookout, is_due, report)
  cells = if stretch.layers == 0 { [] } else { stretch.frontier() }
  passage = @passage(layers.distance, ending, stretch.effort(), cells, (edit writer) => {
    stretch.write_earlier(cells, edit writer)
  })

  @bitmaps = stretch.into_bitmaps()
  passage
}

fn Search.trickle<E>(
  edit self,
  layers: Layers,
  edit lookout: Lookout,
  is_due: fn() -> Bool,
  report: fn([u64]) fails E,
) -> Passage {
  older = layers.older_runs()
  var trickle = Trickle.start(@folder, @table, @plan, @pace, layers.frontier, older, edit @bitmaps)
    else return Passage { ending: :gave_up, effort: Effort {} }

  ending = trickle.run(layers.distance, edit lookout, is_due, report)
  passage = @passage(layers.distance, ending, trickle.effort(), trickle.frontier, (edit writer) => {
    trickle.write_earlier(edit writer)
  })

  @bitmaps = trickle.into_bitmaps()
  passage
}

// Writes the runs of a series that began at `first_distance`. `cells` is its frontier.
fn Search.passage<E>(
  self,
  first_distance: Size,
  ending: Ending,
  effort: Effort,
  cells: [Cell],
  write_earlier: fn(edit Writer) fails E,
) -> Passage {
  if effort.layers == 0 { return Passage { ending, effort } }
  distance = first_distance + effort.layers
  var frontier = @writer("layer-{distance}-0", @plan.small_run_bytes)
  frontier.add_all(cells)

  // Once no move leads anywhere new, the earlier layers aren't needed.
  var earlier = @writer("stretch-{distance - 1}", @plan.small_run_bytes)
  if ending is not :last_layer { write_earlier(edit earlier) }
  Passage { ending, effort, frontier: frontier.finish(), earlier: earlier.finish() }
}

fn Search.advance_one<E>(
  edit self,
  edit layers: Layers,
  edit lookout: Lookout,
  report: fn([u64]) fails E,
) -> Bool {
  proved require layers.is_complete(@undo_limit)
  claim if succeeds and result { layers.is_complete(@undo_limit) }
  claim @undo_limit == old @undo_limit

  // The next layer's cells are spread much as the frontier's are, so the same spans suit both.
  parts = @split(layers.frontier, layers.frontier.count())
  survey = @survey.take() else @survey_of(layers, parts)
  report([survey.positions])
  lookout.look_in(@folder, layers.frontier, layers.distance)
  (next, next_survey) = @next_layer(edit layers, survey, parts)
  survey.remove_files(@folder)
  if next.pieces.is_empty() { return false }
  lookout.leave((edit trail) => trail.add_run(layers.frontier, @table.layout))
  @survey = next_survey
  left = replace(edit layers.frontier, next)
  @add_older(edit layers, left, layers.distance + 1)
  true
}

// Moves the layers to files, apart from the small ones. A save removes every other run.
pub fn Search.prepare_to_save(edit self, edit layers: Layers) {
  claim layers.is_complete(@undo_limit) == (old layers).is_complete(@undo_limit)
  claim @undo_limit == old @undo_limit

  @drop_survey()
  @store(edit layers)
}

fn Search.store(self, edit layers: Layers) {
  claim if succeeds { layers.are_small(@plan.small_run_bytes) }
  claim layers.distance == old layers.distance and layers.older.size == old layers.older.size
  claim every i, kept in layers.older {
    kept.oldest == (old layers.older)[i].oldest and kept.newest == (old layers.older)[i].newest
  }

  layers.frontier.store(@folder, @plan.small_run_bytes)
  for edit older in layers.older { older.run.store(@folder, @plan.small_run_bytes) }
}

fn Search.drop_survey(edit self) {
  if @survey.take() is some(survey) { survey.remove_files(@folder) }
}

// Takes the run of the layers that the frontier has left on its way to `distance`.
fn Search.add_older(self, edit layers: Layers, take run: Run, distance: Size) {
  proved require layers.distance < distance and is_unbroken(layers.older, layers.distance)
  proved require is_out_of_reach(first_kept(layers.older, layers.distance), distance, @undo_limit)
  claim layers.distance == distance
  claim if succeeds { layers.is_complete(@undo_limit) }

  layers.older.push(OldLayers { run, oldest: layers.distance, newest: distance - 1 })
  layers.distance = distance
  _ = take_expired(edit layers.older, distance, @undo_limit)
  @compact(edit layers.older)
}

fn Search.survey_of(self, layers: Layers, parts: [Span]) -> Survey {
  claim if succeeds {
    result.memory()
      <= max(@plan.run_bytes(layers.distance) - layers.memory(), 0) + @most_excess(parts.size)
  }

  allowance = @plan.allowance(@room(layers) / 4, parts.size)

  // No run is used up, but the claim isn't proved through `spans.map`.
  found = spans.map_using_up(parts, [], (part, _) => {
    var surveyor = @surveyor(layers.distance, part)
    surveyor.add_span(@folder, layers.frontier, parts[part])
    surveyor.finish(@plan.max_runs / parts.size, allowance)
  })

  prove found.size <= parts.size
    and every survey in found { survey.memory() <= allowance + runs.block_size }
  var whole = Survey {}
  for part, survey in take found {
    invariant whole.memory() <= part * (allowance + runs.block_size)

    whole.add(survey)
  }

  whole
}

// Each window of the new layer is surveyed as it's written, while it's still in the cache.
fn Search.next_layer(self, edit layers: Layers, survey: Survey, parts: [Span]) -> (Run, Survey) {
  proved require layers.is_complete(@undo_limit)
  claim layers.distance == old layers.distance and is_unbroken(layers.older, layers.distance)
  claim is_out_of_reach(first_kept(layers.older, layers.distance), layers.distance + 1, @undo_limit)

  // The new layer and its exits keep to what's left of the runs' share of memory.
  spec left = @plan.run_bytes(old layers.distance) - (old layers).memory() - survey.memory()
  claim if succeeds {
    result.0.memory() + result.1.memory() <= max(left, 0) + 2 * @most_excess(parts.size)
  }

  distance = layers.distance + 1
  quarter = (@room(layers) - survey.memory_bytes()) / 4
  layer_allowance = @plan.allowance(3 * quarter, parts.size)
  exits_allowance = @plan.allowance(quarter, parts.size)

  // This is the last use of the runs that are about to be discarded.
  expiring = take_expired(edit layers.older, distance, @undo_limit)
  found = spans.map_using_up(parts, expiring, (part, share) => {
    var older = layers.older_runs()
    for run in share { older.push(run) }
    var writer = @writer("layer-{distance}-{part}", layer_allowance)
    var surveyor = @surveyor(distance, part)
    expand.each_new_window(
      @folder,
      @table,
      layers.frontier,
      survey.exits,
      older,
      parts[part],
      @plan.buffer_bytes,
      cells => {
        writer.add_all(cells)
        surveyor.add_window(cells)
      },
    )

    (writer.finish(), surveyor.finish(@plan.max_runs / parts.size, exits_allowance))
  })

  spec each_part = layer_allowance + exits_allowance + 2 * runs.block_size
  prove found.size <= parts.size
    and every part in found { part.0.memory() + part.1.memory() <= each_part }
  var next = Run {}, next_survey = Survey {}
  for done, (run, part) in take found {
    invariant next.memory() + next_survey.memory() <= done * each_part

    next.pieces.append(take run.pieces)
    next_survey.add(part)
  }

  (next, next_survey)
}

fn Search.surveyor(self, distance: Size, part: Int) -> Surveyor {
  Surveyor.new(@table, Pile.new(@folder, "exits-{distance}-{part}", @plan, @table.layout))
}

// Removes the runs that no move from distance `frontier` on can lead back to, and returns them.
fn take_expired(edit older: List<OldLayers>, frontier: Size, undo_limit: Size?) -> List<Run> {
  proved require every i in 1..older.size { older[i - 1].newest < older[i].newest }

  // Nothing is discarded if a move can't be undone, and otherwise just what's out of its reach.
  claim if undo_limit is none { older == old older }
  claim if undo_limit is some(moves) {
    older == (old older).filter(layers => layers.newest >= frontier - moves)
  }

  // The oldest runs go, and each of them is handed back.
  claim result.size <= old older.size and older == (old older)[result.size..]
  claim every i, run in result {
    run == (old older)[i].run and undo.may_discard((old older)[i].newest, frontier, undo_limit)
  }

  count = older.find_where(layers => not undo.may_discard(layers.newest, frontier, undo_limit))
    else older.size
  kept = older.split_off(count)
  runs_of(replace(edit older, kept))
}

fn runs_of(take older: List<OldLayers>) -> List<Run> {
  claim result == (old older).map(layers => layers.run)

  var runs = List<Run>()
  for layers in take older { runs.push(take layers.run) }
  runs
}

// Merges the newest runs until each is less than half the size of the one before it. So however
// many layers have to be kept, each new one is checked against a few dozen runs at most.
fn Search.compact(self, edit older: List<OldLayers>) {
  claim every end: Size {
    if succeeds and is_unbroken(old older, end) {
      is_unbroken(older, end) and first_kept(older, end) == first_kept(old older, end)
    }
  }

  if older.is_empty() { return }
  var first = older.size - 1, count = older[first].run.count()
  while first > 0 and older[first - 1].run.count() <= 2 * count {
    first -= 1
    count += older[first].run.count()
  }

  if first < older.size - 1 { @merge_from(edit older, first) }
}

// Replaces the runs from number `first` on by one that has all their layers.
fn Search.merge_from(self, edit older: List<OldLayers>, first: Size) {
  require first < older.size

  claim before Search.merged(_, _, sources, _) {
    sources == (old older)[first..].map(layers => layers.run)
  }

  claim if succeeds {
    older.size == first + 1
      and older[..first] == (old older)[..first]
      and older[first].oldest == (old older)[first].oldest
      and older[first].newest == (old older)[old older.size - 1].newest
  }

  (oldest, newest) = (older[first].oldest, older[older.size - 1].newest)
  sources = runs_of(older.split_off(first))
  parts = @split(sources[0], sources.sum(run => run.count()))
  older.push(OldLayers { run: @merged("older-{newest}", sources, parts), oldest, newest })
}

// A merged run may live long, and its blocks would keep the allocator from reusing those around
// them. So it's only held if it's small.
fn Search.merged(self, label: Str, sources: [Run], parts: [Span]) -> Run {
  claim if succeeds { result.memory() <= @most_excess(parts.size) }

  allowance = @plan.allowance(0, parts.size)
  found = spans.map(parts, part => {
    var writer = @writer("{label}-{part}", allowance)
    offset_mask = @table.layout.offset_mask
    merge.merge(@folder, sources, parts[part], offset_mask, @plan.buffer_bytes, edit writer)
    writer.finish()
  })

  var whole = Run {}
  prove found.size == parts.size
    and every run in found { run.memory() <= allowance + runs.block_size }
  for part, run in take found {
    invariant whole.memory() <= part * (allowance + runs.block_size)

    whole.pieces.append(take run.pieces)
  }

  whole
}

// Returns how much of the memory for held runs the layers and the survey leave free.
fn Search.room(self, layers: Layers) -> Size {
  claim result <= max(@plan.run_bytes(layers.distance) - layers.memory(), 0)

  held = layers.frontier.memory_bytes() + layers.older.sum(older => older.run.memory_bytes())
  max(@plan.run_bytes(layers.distance) - held - (@survey?.memory_bytes() else 0), 0)
}

// The most memory that a new run of this many parts may take, beyond the room that it's given.
spec fn Search.most_excess(self, parts: Int) -> Int {
  @plan.small_run_bytes + parts * runs.block_size
}

// Divides a job of this many cells, which are spread as the run's are.
fn Search.split(self, run: Run, cells: Int) -> List<Span> {
  spans.split(@folder, run, @plan.parts(cells), @table.layout.offset_mask)
}

fn Search.writer(self, label: Str, max_held_bytes: Size) -> Writer {
  Writer.new(@folder, label, page.width_for(@table.layout.cell_size()), max_held_bytes)
}
