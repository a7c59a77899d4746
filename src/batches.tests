import io
import system { FakeDisk }
import ./model
import ./packing { Packing }
import ./sample_plans { TinyPlan }
import ./sample_runs { run_of, words_in }

with Fs, Disk, FileInfo, FileControl = FakeDisk.new()

test "a few runs have all the successors, and no other file is left" (seed: u64, tiny: TinyPlan) {
  puzzle = model.random_puzzle(seed)
  packing = Packing.new(puzzle)
  positions = model.layers(puzzle).flatten().first_items(200).list()
  frontier =
    run_of("frontier", positions.map(position => packing.pack_covers(position)).sorted(), 70)

  plan = tiny.plan()
  parts = spans.split(".", frontier, plan.parts(frontier.count()))
  batches = expand(".", "batch", frontier, Moves.new(puzzle, packing), plan, parts)
  expected = positions.flat_map(position => model.successors(puzzle, position))
  expect Set.of(batches.flat_map(run => words_in(".", run)))
    == Set.of(expected.map(position => packing.pack_covers(position)))
  expect batches.size <= tiny.max_runs
  expect io.list_names(".") == (batches + [frontier]).flat_map(run => run.file_names()).sorted()
}
