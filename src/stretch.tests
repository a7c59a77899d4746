import system { FakeDisk }
import ./layout { Shape }
import ./puzzle_file
import ./rules { Rules }
import ./sample_plans { TinyPlan }
import ./sample_puzzles { large_puzzle }
import ./sample_runs { run_of }

with Fs, Disk, FileInfo, FileControl = FakeDisk.new()

// A claim covers the windows. This adds the lists of cells, which grow after the check for room.
test "a stretch stops before it outgrows its share" (seed: u64, tiny: TinyPlan) {
  puzzle = large_puzzle(seed)
  plan = Plan { ..tiny.plan(), batch_cells: 1 << 16 }
  table = MoveTable.new(puzzle, Rules.new(puzzle), plan.shape)
  start = run_of("layer", [table.layout.cell_of(table.rules.packing.pack(puzzle.start))], 1)
  var stretch = Stretch.start(".", table, plan, start, []) else return
  while stretch.layers < 200 {
    ending = stretch.run(() => true, _ => {})
    expect stretch.spare_bytes(0) >= 0
    if ending is not :paused { break }
  }
}

// Drawn puzzles run out of room for a window first. This has one, so its cells have to fit.
test "so does one whose frontier grows within a window" {
  puzzle = puzzle_file.parse("pegs A B C D\ndisks 6\nlink all")
  table = MoveTable.new(puzzle, Rules.new(puzzle), Shape { cell_disks: 0, window_disks: 6 })
  start = run_of("layer", [table.layout.cell_of(table.rules.packing.pack(puzzle.start))], 1)
  is_due = each(false, true)
  for kilobytes in 40..100 by 3 {
    tight = Plan { ..Plan.new(plan.min_memory, 1), held_bytes: kilobytes << 10 }
    var stretch = Stretch.start(".", table, tight, start, []) else panic("a window fits")
    var ending = Ending.paused
    while ending is :paused {
      ending = stretch.run(() => is_due, _ => {})
    }

    expect ending == :no_room and stretch.spare_bytes(0) >= 0
  }
}
