import io
import random
import system { FakeDisk }
import ./model
import ./rules { Rules }
import ./sample_plans { TinyPlan }
import ./sample_runs { cells_in, joined }

with Fs, Disk, FileInfo, FileControl = FakeDisk.new()

test "a few runs have all the successors, and no other file is left" (seed: u64, tiny: TinyPlan) {
  puzzle = model.random_puzzle(seed)
  rules = Rules.new(puzzle)
  plan = tiny.plan()
  layout = Layout.new(rules, plan.shape)
  positions = model.layers(puzzle).flatten().first_items(200).list()
  cells = positions
    .flat_map(position => model.successors(puzzle, position))
    .map(position => layout.cell_of(rules.packing.pack(position)))

  var pile = Pile.new(".", "batch", plan, layout)
  for cell in cells { pile.fill((edit batch, _) => batch.push(cell)) }
  max_runs = 1 + random.new(seed).below(tiny.max_runs)
  batches = pile.finish(max_runs, plan.small_run_bytes)
  expect joined(batches.flat_map(run => cells_in(".", run))) == joined(cells)
  expect batches.size <= max_runs
  expect io.list_names(".") == batches.flat_map(run => run.file_names()).sorted()
}
