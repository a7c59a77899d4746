// Takes a census to its end, from wherever its folder says that it has got to.
import ./checkpoint { Checkpoint }
import ./farthest
import ./lookout { Lookout }
import ./move_table { MoveTable }
import ./plan { Plan }
import ./puzzle { Puzzle }
import ./report { Report, print_goal }
import ./route { print_route }
import ./rules { Rules }
import ./runs { Damaged }
import ./search { Search }
import ./tally { Tally }
import ./trace { Trace, Tracer }
import ./trail { Trail }
import ./workspace { Workspace, checkpoint_name }

// It saves after the first layer that ends at least `save_every` after the last save. The
// checkpoint has the only copy of the puzzle, since thousands of links would take much of a small
// limit twice.
pub fn take_census(
  take puzzle: Puzzle,
  folder: Path,
  plan: Plan,
  save_every: Duration,
  wants_route: Bool,
) {
  // A checkpoint that it makes vouches only for counts that are durable.
  claim before Workspace.save(_, saved) {
    Workspace.open never returned _ or last Tally.sync returned saved.counts
  }

  rules = Rules.new(puzzle)
  var (workspace, checkpoint) = Workspace.open(folder, Checkpoint.beginning(puzzle, wants_route))
  var report = Report.new()
  var tally = Tally.open(folder, checkpoint.counts, count => report.add_layers([count]))
  report.flush()

  shape = if checkpoint.stage is :in_cells(saved, _) | :tracing(saved, _, _) {
    saved
  } else {
    plan.shape
  }

  var search = Search.new(checkpoint.puzzle, rules, shape, folder, plan)
  match checkpoint.stage {
    :starting => checkpoint.stage = :in_cells(search.shape(), search.first_layer())
    :in_words(_) => panic("the first version's folders are refused as they're opened")
    :in_cells(saved, _) | :tracing(saved, _, _) => if saved != search.shape() {
      fail Damaged { name: checkpoint_name }
    }
    :finished(_) => {}
  }

  if checkpoint.stage is :in_cells(_, layers) and not search.accepts(layers) {
    fail Damaged { name: checkpoint_name }
  }

  trail = checkpoint.trail.map(mark => Trail.open(folder, search.table.layout, mark))
  var lookout = Lookout.new(search.table, checkpoint.puzzle.goal, checkpoint.goal_distance, trail)
  var saved_at = Clock.monotonic()
  while edit checkpoint.stage is :in_cells(_, layers) {
    invariant if checkpoint.stage is :in_cells(_, kept) { kept.is_complete(search.undo_limit) }

    files_before = layers.file_names()
    is_last = not search.advance(
      edit layers,
      edit lookout,
      () => Clock.monotonic() - saved_at >= save_every,
      counts => {
        report.add_layers(counts)
        tally.add(counts)
      },
    )

    report.flush()
    files_after = layers.file_names()
    workspace.release(files_before.filter(name => not files_after.has(name)))
    if not is_last and Clock.monotonic() - saved_at < save_every { continue }

    checkpoint.goal_distance = lookout.goal_distance
    checkpoint.trail = lookout.flush()
    if is_last {
      word = farthest.choose(folder, search.table, layers.frontier)
      end_search(edit checkpoint, edit tally, search.table, word)
    } else {
      search.prepare_to_save(edit layers)
    }

    checkpoint.counts = tally.sync()
    workspace.save(checkpoint)
    saved_at = Clock.monotonic()
  }

  _ = take lookout  // The trail's disk isn't freed while its file is open.
  :tracing(_, word, _) | :finished(word) =
    checkpoint.stage else panic("the loop runs until the search has ended")
  farthest_position = rules.packing.unpack_covers(word)
  report.finish(checkpoint.puzzle, farthest_position)
  if checkpoint.puzzle.goal is not none { print_goal(checkpoint.goal_distance) }

  trace_route(edit workspace, edit checkpoint, edit tally, folder, search.table, save_every)
  if not wants_route { return }
  match checkpoint.puzzle.goal {
    some(goal) => if checkpoint.goal_distance is some(length) {
      print_route(checkpoint.puzzle, tally, goal, length)
    }
    none => print_route(checkpoint.puzzle, tally, farthest_position, report.layers - 1)
  }
}

// The census is then finished, unless it has a route's moves to work out.
fn end_search(
  edit checkpoint: Checkpoint,
  edit tally: Tally,
  table: MoveTable,
  farthest_word: u64,
) {
  is_out_of_reach = checkpoint.puzzle.goal is not none and checkpoint.goal_distance is none
  if checkpoint.trail_to_read() is not none and not is_out_of_reach {
    packing = table.rules.packing
    end = checkpoint.puzzle.goal else packing.unpack_covers(farthest_word)
    checkpoint.stage =
      :tracing(table.layout.shape, farthest_word, Trace { word: packing.pack(end) })
    tally.end_counts()
  } else {
    checkpoint.finish(farthest_word)
  }
}

// Works out any moves that are still unknown. It saves as the search does, between layers.
fn trace_route(
  edit workspace: Workspace,
  edit checkpoint: Checkpoint,
  edit tally: Tally,
  folder: Path,
  table: MoveTable,
  save_every: Duration,
) {
  :tracing(shape, farthest_word, trace) = checkpoint.stage else return
  unread = checkpoint.trail_to_read() else panic("a route is only traced if it has a trail")
  var tracer = Tracer.new(folder, table, trace, unread), saved_at = Clock.monotonic()
  while checkpoint.stage is not :finished(_) {
    moves = tracer.go_back()
    if moves.is_empty() { continue }
    tally.add_earlier_moves(moves)
    if tracer.unread.size == 0 {
      checkpoint.finish(farthest_word)
    } else if Clock.monotonic() - saved_at >= save_every {
      checkpoint.stage = :tracing(shape, farthest_word, tracer.trace)
      checkpoint.trail = tracer.unread
    } else {
      continue
    }

    checkpoint.counts = tally.sync()
    workspace.save(checkpoint)
    saved_at = Clock.monotonic()
  }
}
