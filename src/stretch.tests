import system { FakeDisk }
import ./rules { Rules }
import ./sample_plans { TinyPlan }
import ./sample_puzzles { large_puzzle }
import ./sample_runs { run_of }

with Fs, Disk, FileInfo, FileControl = FakeDisk.new()

// A claim covers the windows. This adds the lists of cells, which grow after the check for room.
test "a stretch stops before it outgrows its share" (seed: u64, tiny: TinyPlan) {
  puzzle = large_puzzle(seed)
  plan = Plan { ..tiny.plan(), batch_cells: 1 << 16 }
  table = MoveTable.new(puzzle, Rules.new(puzzle), plan.shape)
  start = run_of("start", [table.layout.cell_of(table.rules.packing.pack(puzzle.start))], 1)
  var stretch = Stretch.start(".", table, plan, start, []) else return
  while stretch.layers < 200 {
    ending = stretch.run(() => true, _ => {})
    expect stretch.spare_bytes(0) >= 0
    if ending is not :paused { break }
  }
}
