import system { FakeDisk }
import ./layout { Shape }
import ./puzzle_file
import ./rules { Rules }
import ./sample_plans { TinyPlan }
import ./sample_puzzles { large_puzzle }
import ./sample_runs { run_of }

with Fs, Disk, FileInfo, FileControl = FakeDisk.new()

// A claim covers the windows. This adds the lists of cells, which grow after the check for room,
// and the bitmaps that it inherits.
test "a stretch stops before it outgrows its share" (seed: u64, tiny: TinyPlan) {
  puzzle = large_puzzle(seed)
  plan = Plan { ..tiny.plan(), batch_cells: 1 << 16 }
  table = MoveTable.new(puzzle, Rules.new(puzzle), plan.shape)
  start = run_of("layer", [table.layout.cell_of(table.rules.packing.pack(puzzle.start))], 1)
  var spare = List.filled_by(plan.series_bytes() / bytes_per_open_window, _ => bitmaps.empty())
  var stretch = Stretch.start(".", table, plan, start, [], edit spare) else return
  var lookout = Lookout.new(table, none, none)
  while stretch.layers < 200 {
    ending = stretch.run(0, edit lookout, () => true, _ => {})
    expect stretch.spare_bytes(0) >= stretch.inherited.size * bytes_per_open_window
    if ending is not :paused { break }
  }
}

// Drawn puzzles run out of room for a window first. This has one, so its cells have to fit.
test "a stretch stops before its frontier outgrows its share, even within one window" {
  puzzle = puzzle_file.parse("pegs A B C D\ndisks 6\nlink all")
  table = MoveTable.new(puzzle, Rules.new(puzzle), Shape { cell_disks: 0, window_disks: 6 })
  start = run_of("layer", [table.layout.cell_of(table.rules.packing.pack(puzzle.start))], 1)
  is_due = each(false, true)
  for kilobytes in 40..100 by 3 {
    tight = Plan { ..Plan.new(plan.min_memory, plan.min_memory, 1), held_bytes: kilobytes << 10 }
    var bitmaps = List<Bitmap>()
    var stretch =
      Stretch.start(".", table, tight, start, [], edit bitmaps) else panic("a window fits")
    var lookout = Lookout.new(table, none, none), ending = Ending.paused
    while ending is :paused {
      ending = stretch.run(0, edit lookout, () => is_due, _ => {})
    }

    expect ending == :gave_up and stretch.spare_bytes(0) >= 0
  }
}

test "a stretch whose frontier doesn't fit leaves its bitmaps for the next" {
  puzzle = puzzle_file.parse("pegs A B C\ndisks 3\nlink all")
  table = MoveTable.new(puzzle, Rules.new(puzzle), Shape { cell_disks: 0, window_disks: 0 })
  frontier = run_of("layer", [Cell { key: 0, members: 1 }, Cell { key: 1, members: 1 }], 2)
  tight = Plan { ..Plan.new(plan.min_memory, plan.min_memory, 1), held_bytes: 60 << 10 }
  var bitmaps = List<Bitmap>()
  expect Stretch.start(".", table, tight, frontier, [], edit bitmaps) is none
  expect bitmaps.size == 1
}
