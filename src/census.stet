// Takes a census to its end, from wherever its folder says that it has got to.
import ./checkpoint { Checkpoint }
import ./packing { Packing }
import ./plan { Plan }
import ./puzzle { Puzzle }
import ./report { Report }
import ./search { Search }
import ./tally { Mark, Tally }
import ./workspace { Workspace }

// It saves after the first layer that ends at least `save_every` after the last save.
pub fn take_census(puzzle: Puzzle, folder: Path, plan: Plan, save_every: Duration) {
  packing = Packing.new(puzzle)
  search = Search.new(puzzle, packing, folder, plan)
  beginning = Checkpoint { puzzle, counts: Mark {}, stage: :searching(search.first_layer()) }
  var (workspace, checkpoint) = Workspace.open(folder, beginning)
  var report = Report.new()
  var tally = Tally.open(folder, checkpoint.counts, count => report.add_layer(count))

  var saved_at = Clock.monotonic()
  while edit checkpoint.stage is :searching(layers) {
    report.add_layer(layers.frontier.count())
    tally.add(layers.frontier.count())

    files_before = layers.file_names()
    is_last = not search.advance(edit layers)
    files_after = layers.file_names()
    workspace.release(files_before.filter(name => not files_after.has(name)))
    if is_last { checkpoint.stage = :finished(layers.sample()) }

    if is_last or Clock.monotonic() - saved_at >= save_every {
      checkpoint.counts = tally.sync()
      workspace.save(checkpoint)
      saved_at = Clock.monotonic()
    }
  }

  :finished(farthest) = checkpoint.stage else panic("the loop runs until the census is finished")
  report.finish(puzzle, packing.unpack_covers(farthest))
}
