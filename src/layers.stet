// The layers that a search keeps. It discards the old ones that no move can lead back to, and
// merges the rest into a few runs.
import ./plan { Plan }
import ./runs { Run }
import ./storage { Storage }
import ./undo

// All that the search needs to go on. The frontier has the positions at `distance`, and `older`
// has the earlier ones that a move might lead back to, oldest first.
pub data Layers { distance: Size, frontier: Run, older: List<OldLayers> }

// The layers from distance `oldest` through `newest`, in one run. A checkpoint that doesn't say
// where a run begins has every layer that's still needed.
pub data OldLayers { run: Run, newest: Size, oldest: Size = 0 }

// Whether the older runs reach back from the frontier, with no gap, as far as a move can lead.
pub spec fn Layers.is_complete(self, undo_limit: Size?) -> Bool {
  @is_complete_for(@distance, undo_limit)
}

// The same for a frontier that's about to move on to `distance`, and so may need fewer of them.
pub spec fn Layers.is_complete_for(self, distance: Int, undo_limit: Size?) -> Bool {
  is_unbroken(@older, @distance)
    and is_out_of_reach(first_kept(@older, @distance), distance, undo_limit)
}

// Whether each run takes up where the one before it ends, and the last ends just before `end`.
spec fn is_unbroken(older: [OldLayers], end: Int) -> Bool {
  (older.size == 0 or older[older.size - 1].newest + 1 == end) and every i in 1..older.size {
    older[i].oldest <= older[i - 1].newest + 1 <= older[i].newest
  }
}

spec fn first_kept(older: [OldLayers], end: Int) -> Int { older.first()?.oldest else end }

// Whether every layer before `first` may be discarded.
spec fn is_out_of_reach(first: Int, frontier: Int, undo_limit: Size?) -> Bool {
  first == 0 or (undo_limit is some(moves) and first + moves <= frontier)
}

// Complete layers have a run for each distance that a move can lead back to.
pub proof fn no_needed_layer_is_missing(layers: Layers, undo_limit: Size?, layer: Size) {
  require layers.is_complete(undo_limit), layer < layers.distance
  require not undo.may_discard(layer, layers.distance, undo_limit)

  claim any kept in layers.older { kept.oldest <= layer <= kept.newest }

  some_run_has(layers.older, layers.distance, layer)
}

proof fn some_run_has(older: [OldLayers], end: Int, layer: Int) {
  require is_unbroken(older, end), first_kept(older, end) <= layer < end

  claim any kept in older { kept.oldest <= layer <= kept.newest }

  if older[0].newest < layer { some_run_has(older[1..], end, layer) }
}

// Whether these names include every file that the layers are in.
pub spec fn Layers.are_in(self, names: [Text]) -> Bool {
  @frontier.is_in(names) and every layers in @older { layers.run.is_in(names) }
}

pub fn Layers.file_names(self) -> List<Text> {
  claim @are_in(result)

  @frontier.file_names() + @older.flat_map(layers => layers.run.file_names())
}

pub fn Layers.has_unstamped_file(self) -> Bool {
  @frontier.pieces.any(piece => piece.is_unstamped_file())
    or @older.any(layers => layers.run.pieces.any(piece => piece.is_unstamped_file()))
}

pub spec fn Layers.memory(self) -> Int {
  @frontier.memory() + @older.sum(older => older.run.memory())
}

pub spec fn Layers.are_small(self, max_bytes: Size) -> Bool {
  @frontier.held() <= max_bytes and every older in @older { older.run.held() <= max_bytes }
}

pub fn Layers.older_runs(self) -> List<read Run> {
  claim result.size == @older.size and every i, run in result { run == @older[i].run }

  var runs = List<read Run>()
  for layers in @older { runs.push(layers.run) }
  runs
}

// Returns how much of the plan's memory for held runs they leave free.
pub fn Layers.free_bytes(self, plan: Plan) -> Size {
  claim result <= max(plan.run_bytes(@distance) - @memory(), 0)

  held = @frontier.memory_bytes() + @older.sum(older => older.run.memory_bytes())
  max(plan.run_bytes(@distance) - held, 0)
}

// Moves the runs to files, apart from the small ones.
pub fn Layers.store(edit self, storage: Storage) {
  claim if succeeds { @are_small(storage.plan.small_run_bytes) }
  claim @distance == old @distance and @older.size == old @older.size
  claim every i, kept in @older {
    kept.oldest == (old @older)[i].oldest and kept.newest == (old @older)[i].newest
  }

  @frontier.store(storage.folder, storage.plan.small_run_bytes)
  for edit older in @older {
    older.run.store(storage.folder, storage.plan.small_run_bytes)
  }
}

// Takes the run of the layers that the frontier has left on its way to `distance`.
pub fn Layers.add_older(
  edit self,
  take run: Run,
  distance: Size,
  undo_limit: Size?,
  storage: Storage,
) {
  proved require @distance < distance and @is_complete_for(distance, undo_limit)
  claim @distance == distance
  claim if succeeds { @is_complete(undo_limit) }

  @older.push(OldLayers { run, oldest: @distance, newest: distance - 1 })
  @distance = distance
  _ = take_expired(edit @older, distance, undo_limit)
  compact(edit @older, storage)
}

// Removes the runs that no move from distance `frontier` on can lead back to, and returns them.
pub fn take_expired(edit older: List<OldLayers>, frontier: Size, undo_limit: Size?) -> List<Run> {
  proved require every i in 1..older.size { older[i - 1].newest < older[i].newest }

  // Nothing is discarded if a move can't be undone, and otherwise just what's out of its reach.
  claim if undo_limit is none { older == old older }
  claim if undo_limit is some(moves) {
    older == (old older).filter(layers => layers.newest >= frontier - moves)
  }

  // The oldest runs go, and each of them is handed back.
  claim result.size <= old older.size and older == (old older)[result.size..]
  claim every i, run in result {
    run == (old older)[i].run and undo.may_discard((old older)[i].newest, frontier, undo_limit)
  }

  count = older.find_where(layers => not undo.may_discard(layers.newest, frontier, undo_limit))
    else older.size
  kept = older.split_off(count)
  runs_of(replace(edit older, kept))
}

fn runs_of(take older: List<OldLayers>) -> List<Run> {
  claim result == (old older).map(layers => layers.run)

  var runs = List<Run>()
  for layers in take older { runs.push(take layers.run) }
  runs
}

// Merges the newest runs until each is less than half the size of the one before it. So however
// many layers have to be kept, each new one is checked against a few dozen runs at most.
fn compact(edit older: List<OldLayers>, storage: Storage) {
  claim every end: Size {
    if succeeds and is_unbroken(old older, end) {
      is_unbroken(older, end) and first_kept(older, end) == first_kept(old older, end)
    }
  }

  if older.is_empty() { return }
  var first = older.size - 1, count = older[first].run.count()
  while first > 0 and older[first - 1].run.count() <= 2 * count {
    first -= 1
    count += older[first].run.count()
  }

  if first < older.size - 1 { merge_from(edit older, first, storage) }
}

// Replaces the runs from number `first` on by one that has all their layers.
fn merge_from(edit older: List<OldLayers>, first: Size, storage: Storage) {
  require first < older.size

  claim before Storage.merged(_, _, sources, _) {
    sources == (old older)[first..].map(layers => layers.run)
  }

  claim if succeeds {
    older.size == first + 1
      and older[..first] == (old older)[..first]
      and older[first].oldest == (old older)[first].oldest
      and older[first].newest == (old older)[old older.size - 1].newest
  }

  (oldest, newest) = (older[first].oldest, older[older.size - 1].newest)
  sources = runs_of(older.split_off(first))
  parts = storage.split(sources[0], sources.sum(run => run.count()))
  older.push(OldLayers { run: storage.merged(newest, sources, parts), oldest, newest })
}
