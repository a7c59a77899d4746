import sim
import system { FakeDisk }
import ./farthest
import ./model
import ./puzzle_file
import ./sample_plans { TinyPlan }
import ./sample_puzzles { large_puzzle, small_puzzle, with_any_goal }
import ./sample_runs { cells_in, difference, joined }

with Fs, Disk, FileInfo, FileControl = FakeDisk.new()

// Returns the most cells that the search ever had in its old layers. If `is_due`, it acts as though
// it always had to save.
fn expect_the_models_layers(puzzle: Puzzle, plan: Plan, is_due: Bool = false) -> Int {
  rules = Rules.new(puzzle)
  var search = Search.new(puzzle, rules, plan.shape, ".", plan)
  expected = model.layers(puzzle)
  expected_cells = expected.map(positions => {
    words = positions.map(position => rules.packing.pack(position))
    leading = words.filter(word => search.table.is_leading(word))
    joined(leading.map(word => search.table.layout.cell_of(word)))
  })

  var lookout = Lookout.new(search.table, puzzle.goal, none)
  var layers = search.first_layer(), counts = List<u64>(), most_kept = 0, has_more = true
  loop {
    positions = expected[layers.distance]
    cells = expected_cells[layers.distance]
    expect cells_in(".", layers.frontier) == cells and layers.frontier.count() == cells.size
    chosen = farthest.choose(".", search.table, layers.frontier)
    expect chosen == positions.map(position => rules.packing.pack_covers(position)).min()
    expect rules.packing.unpack_covers(chosen) == model.preferred(puzzle, positions)

    kept = layers.older.sum(older => older.run.count())
    expect layers.older.size <= u64(kept).bit_width()
    most_kept = max(most_kept, kept)
    if not has_more { break }

    // The claims trust each run to have the layers that it's listed with. Only the last is new.
    expect search.accepts(layers)
    if layers.older.last() is some(older) {
      listed = expected_cells[older.oldest..older.newest + 1].flatten()
      expect difference(listed, cells_in(".", older.run)) == []
    }

    if is_due { search.prepare_to_save(edit layers) }
    has_more = search.advance(edit layers, edit lookout, () => is_due, more => counts.extend(more))
    expect counts.size == layers.distance + Int(not has_more)
    expect lookout.goal_distance == model.goal_distance(puzzle, expected[..counts.size])
  }

  expect counts == expected.map(positions => u64(positions.size))
  most_kept
}

test "each layer is the model's, under any plan" (seed: u64, tiny: TinyPlan, is_due: Bool) {
  _ = expect_the_models_layers(small_puzzle(seed), tiny.plan(), is_due)
}

test "each layer is the model's, in a stretch or a trickle that has plenty of room" (
  seed: u64,
  tiny: TinyPlan,
) {
  roomy = Plan { ..tiny.plan(), held_bytes: 16 << 20, batch_cells: 1 << 16 }
  _ = expect_the_models_layers(small_puzzle(seed), roomy)
}

test "a large puzzle's first counts are the model's, and so is its goal's distance" (
  seed: u64,
  tiny: TinyPlan,
) {
  first_layers = model.first_layers(large_puzzle(seed), 600)
  puzzle = with_any_goal(large_puzzle(seed), first_layers.flatten(), seed)
  expected = first_layers.map(positions => u64(positions.size))
  plan = tiny.plan()
  var search = Search.new(puzzle, Rules.new(puzzle), plan.shape, ".", plan)
  var lookout = Lookout.new(search.table, puzzle.goal, none)
  var layers = search.first_layer(), counts = List<u64>()
  while counts.size < expected.size {
    if not search.advance(edit layers, edit lookout, () => true, more => counts.extend(more)) {
      break
    }
  }

  expect counts == expected
  expect lookout.goal_distance == model.goal_distance(puzzle, first_layers)
}

test "a stretch or a trickle finds a goal in any layer" {
  puzzle = puzzle_file.parse("pegs A B C\ndisks 3\nlink A <-> B <-> C")
  shape = Shape { cell_disks: 1, window_disks: each(1, 2, 3) }
  roomy = Plan {
    ..Plan.new(64 << 20, plan.min_memory, 1),
    shape,
    layers_before_series: 0,
    layers_before_retry: 0,
    unpacking_work: each(0, 256),
  }

  goal = model.layers(puzzle)[each(0..27)][0]
  _ = expect_the_models_layers(Puzzle { ..puzzle, goal }, roomy)
}

// The allocator keeps what's freed for a time, so new bitmaps would be on top of the old.
test "a stretch allocates no bitmaps where the one before it had enough" {
  puzzle = puzzle_file.parse("pegs A B C\ndisks 9\nlink all")
  tiny = TinyPlan { batch_cells: 400, max_runs: 5, holds_runs: true, shape: :small(1, 0) }
  plan = Plan {
    ..tiny.plan(),
    held_bytes: 4 << 20,
    layers_before_series: 125,
    layers_before_retry: 125,
  }

  var search = Search.new(puzzle, Rules.new(puzzle), plan.shape, ".", plan)
  var lookout = Lookout.new(search.table, none, none), layers = search.first_layer()
  while layers.distance < 125 {
    _ = search.advance(edit layers, edit lookout, () => true, _ => {})
  }

  // Each begins by unpacking the same frontier, which is in 32 windows or more.
  allocated = List.filled_by(2, _ => {
    var again = copy layers
    search.pace = Pace.new(plan, 1, false)  // One that's cut so short would be put off.
    bytes = sim.bytes_allocated(() => {
      _ = search.advance(edit again, edit lookout, () => true, _ => {})
    })

    for name in again.file_names() {
      if not layers.file_names().has(name) { folder_files.remove_file(".", name) }
    }

    bytes
  })

  expect allocated[1] <= allocated[0] - 32 * 8 * layout.max_window_cells
}

test "stretches that run out of room go on from each other's runs" (tiny: TinyPlan) {
  links = each("A -> B -> C -> A", "A <-> B <-> C")
  plan = Plan {
    ..tiny.plan(),
    shape: Shape { cell_disks: 1, window_disks: 2 },
    held_bytes: 400 << 10,
  }

  _ = expect_the_models_layers(puzzle_file.parse("pegs A B C\ndisks 5\nlink {links}"), plan)
}

test "a window of a stretch may have hundreds of arrivals in one layer" {
  puzzle = puzzle_file.parse("pegs A B C D\ndisks 5\nlink all\noverhang 4")
  shape = Shape { cell_disks: 0, window_disks: 4 }
  _ = expect_the_models_layers(puzzle, Plan {
    ..Plan.new(64 << 20, plan.min_memory, 1),
    shape,
    layers_before_series: 0,
    layers_before_retry: 0,
    unpacking_work: 0,
  })
}

// Each of its 2,187 positions has a window to itself, and one table of a trickle has room for
// 1,536.
test "stretches, trickles and single layers take over from each other" {
  set_time_limit(120s)
  links = each("A -> B -> C -> A", "A <-> B <-> C")
  puzzle = puzzle_file.parse("pegs A B C D\ndisks 13\nstart A 13..7\nstart D 6..1\nlink {links}")
  _ = expect_the_models_layers(puzzle, Plan {
    ..Plan.new(plan.min_memory, plan.min_memory, 1),
    shape: Shape { cell_disks: 3, window_disks: 6 },
    held_bytes: each(56 << 10, 16 << 20),
    layers_before_series: 3,
    layers_before_retry: 3,
  })
}

// Each cell has one position.
fn most_kept(text: Str) -> Int {
  shape = Shape { cell_disks: 0, window_disks: 2 }
  expect_the_models_layers(puzzle_file.parse(text), Plan {
    ..Plan.new(plan.min_memory, plan.min_memory, 1),
    shape,
  })
}

test "two-way links keep one old layer, and a one-way ring keeps them all" {
  expect most_kept("pegs A B C\ndisks 4\nlink A <-> B <-> C") == 1
  expect most_kept("pegs A B C\ndisks 4\nlink A -> B -> C -> A") == 80
}

test "a one-way ring whose moves can be undone keeps only some" {
  expect most_kept("pegs A B C\ndisks 4\nlink A -> B -> C -> A\noverhang 3") < 300
}

test "positions that fill the word are spread over many windows" (tiny: TinyPlan) {
  puzzle = puzzle_file.parse("""
    pegs A B C D
    disks 32
    link A -> B -> C <-> A
    peg A holds 1 2 20 32
    peg B holds 1 2 20 32
    start A 32 20 2 1
    start D 31..21 19..3
    """)
  _ = expect_the_models_layers(puzzle, tiny.plan())
}

// A layer is only divided if it has several pages, as these do: their positions are far apart.
test "workers that share each layer find the same ones" {
  set_time_limit(120s)
  links = each("all", "A -> B -> C -> D -> E -> A -> C -> E -> B")
  puzzle = puzzle_file.parse("""
    pegs A B C D E F
    disks 21
    link {links}
    peg F holds 1..16
    start F 16..1
    start A 21..19
    start B 18
    start C 17
    {["A", "B", "C", "D", "E"].map(peg => "peg {peg} holds 17..21").join("\n")}
    """)
  tiny = TinyPlan {
    batch_cells: 400,
    max_runs: 5,
    holds_runs: false,
    shape: :small(0, 0),
    is_parallel: true,
  }

  _ = expect_the_models_layers(puzzle, tiny.plan())
  expect Fs.files.keys().any(name => name.starts_with("layer") and name.ends_with("-2.census"))
}
