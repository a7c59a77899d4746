// Takes a census to its end, from wherever its folder says that it has got to.
import ./checkpoint { Checkpoint }
import ./farthest
import ./lookout { Lookout }
import ./plan { Plan }
import ./puzzle { Puzzle }
import ./report { Report, print_goal }
import ./rules { Rules }
import ./runs { Damaged }
import ./search { Search }
import ./tally { Mark, Tally }
import ./workspace { Workspace, checkpoint_name }

// It saves after the first layer that ends at least `save_every` after the last save.
pub fn take_census(puzzle: Puzzle, folder: Path, plan: Plan, save_every: Duration) {
  // A checkpoint that it makes vouches only for counts that are durable.
  claim before Workspace.save(_, saved) {
    Workspace.open never returned _ or last Tally.sync returned saved.counts
  }

  rules = Rules.new(puzzle)
  beginning = Checkpoint { puzzle, counts: Mark {}, stage: :starting }
  var (workspace, checkpoint) = Workspace.open(folder, beginning)
  var report = Report.new()
  var tally = Tally.open(folder, checkpoint.counts, count => report.add_layers([count]))
  report.flush()

  shape = if checkpoint.stage is :in_cells(saved, _) { saved } else { plan.shape }
  var search = Search.new(puzzle, rules, shape, folder, plan)
  match checkpoint.stage {
    :starting => checkpoint.stage = :in_cells(search.shape(), search.first_layer())
    :in_words(_) => panic("the first version's folders are refused as they're opened")
    :in_cells(saved, _) => if saved != search.shape() { fail Damaged { name: checkpoint_name } }
    :finished(_) => {}
  }

  if checkpoint.stage is :in_cells(_, layers) and not search.accepts(layers) {
    fail Damaged { name: checkpoint_name }
  }

  var lookout = Lookout.new(search.table, puzzle.goal, checkpoint.goal_distance)
  var saved_at = Clock.monotonic()
  while edit checkpoint.stage is :in_cells(_, layers) {
    invariant if checkpoint.stage is :in_cells(_, kept) { kept.is_complete(search.undo_limit) }

    files_before = layers.file_names()
    is_last = not search.advance(
      edit layers,
      edit lookout,
      () => Clock.monotonic() - saved_at >= save_every,
      counts => {
        report.add_layers(counts)
        tally.add(counts)
      },
    )

    report.flush()
    files_after = layers.file_names()
    workspace.release(files_before.filter(name => not files_after.has(name)))
    if is_last {
      checkpoint.stage = :finished(farthest.choose(folder, search.table, layers.frontier))
    } else if Clock.monotonic() - saved_at >= save_every {
      search.prepare_to_save(edit layers)
    } else {
      continue
    }

    checkpoint.goal_distance = lookout.goal_distance
    checkpoint.counts = tally.sync()
    workspace.save(checkpoint)
    saved_at = Clock.monotonic()
  }

  :finished(word) = checkpoint.stage else panic("the loop runs until the census is finished")
  report.finish(puzzle, rules.packing.unpack_covers(word))
  if puzzle.goal is not none { print_goal(checkpoint.goal_distance) }
}
