import system { FakeDisk }
import ./model
import ./rules { Rules }
import ./sample_plans { TinyPlan }
import ./sample_runs { old_run }

with Fs, Disk, FileInfo, FileControl = FakeDisk.new()

test "a search goes on from any layer of the first version" (seed: u64, tiny: TinyPlan, at: u8) {
  puzzle = model.random_puzzle(seed)
  rules = Rules.new(puzzle)
  expected = model.layers(puzzle)
  distance = Int(at) % expected.size
  var saved = Layers { distance, frontier: old_run("old", rules, expected[distance]), older: [] }
  if distance > 0 {
    run = old_run("old", rules, expected[..distance].flatten())
    saved.older.push(OldLayers { run, newest: distance - 1 })
  }

  plan = tiny.plan()
  var going = search.Search.new(puzzle, rules, plan.shape, ".", plan)
  var layers = to_cells(".", going.table, plan, saved), counts = List<u64>()
  while going.advance(edit layers, () => false, more => counts.extend(more)) {
    expect layers.distance < expected.size
  }

  expect counts == expected[distance..].map(positions => u64(positions.size))
}
