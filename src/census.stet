// Takes a census to its end, from wherever its folder says that it has got to.
import ./checkpoint { Checkpoint }
import ./farthest
import ./folder_files { Damaged, checkpoint_name }
import ./lookout { Lookout }
import ./move_table { MoveTable }
import ./plan { Plan }
import ./puzzle { Position, Puzzle }
import ./report { Report, print_goal }
import ./route { print_route }
import ./rules { Rules }
import ./search { Search }
import ./tally { Tally }
import ./trace { Trace, Tracer }
import ./trail { Trail }
import ./workspace { Workspace }

// A save is due once `interval` has passed since the last.
type SaveTimer { interval: Duration, started: MonotonicTime }

fn SaveTimer.restart(edit self) { @started = Clock.monotonic() }

fn SaveTimer.is_due(self) -> Bool { Clock.monotonic() - @started >= @interval }

// A census whose folder is open. The checkpoint has the only copy of the puzzle, since thousands of
// links would take much of a small limit twice.
type Census {
  folder: Path,
  workspace: Workspace,
  checkpoint: Checkpoint,
  tally: Tally,
  report: Report,
  timer: SaveTimer,
}

// It saves after the first layer that ends at least `save_every` after the last save.
pub fn take_census(
  take puzzle: Puzzle,
  folder: Path,
  plan: Plan,
  save_every: Duration,
  wants_route: Bool,
) {
  // A checkpoint that it makes vouches only for counts that are durable.
  claim before Workspace.save(_, saved) {
    Workspace.open never returned _ or last Tally.sync returned saved.counts
  }

  rules = Rules.new(puzzle)
  var census = Census.open(folder, Checkpoint.beginning(puzzle, wants_route), save_every)
  var search = resume_search(census.checkpoint, rules, folder, plan)
  census.search_to_end(edit search)
  farthest_position = census.print_summary(rules)
  census.trace_route(search.table)
  if wants_route { census.print_moves(farthest_position) }
}

// Also prints the counts that the folder has already.
fn Census.open(folder: Path, take beginning: Checkpoint, save_every: Duration) -> Census {
  (workspace, checkpoint) = Workspace.open(folder, beginning)
  var report = Report.new()
  tally = Tally.open(folder, checkpoint.counts, count => report.add_layers([count]))
  report.flush()
  timer = SaveTimer { interval: save_every, started: Clock.monotonic() }
  Census { folder, workspace, checkpoint, tally, report, timer }
}

fn Census.save(edit self) {
  @checkpoint.counts = @tally.sync()
  @workspace.save(@checkpoint)
  @timer.restart()
}

// Returns a search that can go on from the checkpoint, which is damaged if none can.
fn resume_search(checkpoint: Checkpoint, rules: Rules, folder: Path, plan: Plan) -> Search {
  saved_shape = checkpoint.stage.shape()
  search = Search.new(checkpoint.puzzle, rules, saved_shape else plan.shape, folder, plan)
  damaged = Damaged { name: checkpoint_name }
  if saved_shape is some(shape) and shape != search.shape() { fail damaged }
  if checkpoint.stage is :in_cells(_, layers) and not search.accepts(layers) { fail damaged }
  search
}

// Counts and prints any layers that are left.
fn Census.search_to_end(edit self, edit search: Search) {
  proved require has_needed_layers(@checkpoint, search)

  if @checkpoint.stage is :starting {
    @checkpoint.stage = :in_cells(search.shape(), search.first_layer())
  }

  // The lookout mustn't outlive the search, since the trail's disk isn't freed while it's open.
  trail = @checkpoint.trail.map(mark => Trail.open(@folder, search.table.layout, mark))
  var lookout = Lookout.new(search.table, @checkpoint.puzzle.goal, @checkpoint.goal_distance, trail)
  @timer.restart()
  while edit @checkpoint.stage is :in_cells(_, layers) {
    invariant has_needed_layers(@checkpoint, search)

    files_before = layers.file_names()
    has_more = search.advance(
      edit layers,
      edit lookout,
      () => @timer.is_due(),
      counts => {
        @report.add_layers(counts)
        @tally.add(counts)
      },
    )

    @report.flush()
    files_after = layers.file_names()
    @workspace.release(files_before.filter(name => not files_after.has(name)))
    if has_more and not @timer.is_due() { continue }

    @checkpoint.goal_distance = lookout.goal_distance
    @checkpoint.trail = lookout.flush()
    if has_more {
      search.prepare_to_save(edit layers)
    } else {
      farthest_word = farthest.choose(@folder, search.table, layers.frontier)
      @end_search(search.table, farthest_word)
    }

    @save()
  }
}

spec fn has_needed_layers(checkpoint: Checkpoint, search: Search) -> Bool {
  if checkpoint.stage is :in_cells(_, layers) {
    layers.is_complete(search.undo_limit)
  } else {
    true
  }
}

// The census is then finished, unless it has a route's moves to work out.
fn Census.end_search(edit self, table: MoveTable, farthest_word: u64) {
  is_out_of_reach = @checkpoint.puzzle.goal is not none and @checkpoint.goal_distance is none
  if is_out_of_reach or @checkpoint.trail_to_read() is none {
    @checkpoint.finish(farthest_word)
    return
  }

  packing = table.rules.packing
  end = packing.pack(@checkpoint.puzzle.goal else packing.unpack_covers(farthest_word))
  @checkpoint.stage = :tracing(table.layout.shape, farthest_word, Trace { word: end })
  @tally.end_counts()
}

// Prints the total, a farthest position and any goal's distance. Returns that position.
fn Census.print_summary(edit self, rules: Rules) -> Position {
  :tracing(_, word, _) | :finished(word) = @checkpoint.stage else panic("the search has ended")
  position = rules.packing.unpack_covers(word)
  @report.finish(@checkpoint.puzzle, position)
  if @checkpoint.puzzle.goal is not none { print_goal(@checkpoint.goal_distance) }
  position
}

// Works out any moves that are still unknown. It saves as the search does, between layers.
fn Census.trace_route(edit self, table: MoveTable) {
  :tracing(shape, farthest_word, trace) = @checkpoint.stage else return
  unread = @checkpoint.trail_to_read() else panic("a route is only traced if it has a trail")
  var tracer = Tracer.new(@folder, table, trace, unread)
  @timer.restart()
  while @checkpoint.stage is not :finished(_) {
    moves = tracer.go_back()
    if moves.is_empty() { continue }
    @tally.add_earlier_moves(moves)
    if tracer.unread.size == 0 {
      @checkpoint.finish(farthest_word)
      @save()
    } else if @timer.is_due() {
      @checkpoint.stage = :tracing(shape, farthest_word, tracer.trace)
      @checkpoint.trail = tracer.unread
      @save()
    }
  }
}

// The route leads to the goal if there is one, and has no lines if that can't be reached.
fn Census.print_moves(self, farthest_position: Position) {
  puzzle = @checkpoint.puzzle
  match puzzle.goal {
    some(goal) => if @checkpoint.goal_distance is some(length) {
      print_route(puzzle, @tally, goal, length)
    }
    none => print_route(puzzle, @tally, farthest_position, @report.layers - 1)
  }
}
