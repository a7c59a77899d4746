import system { FakeDisk }
import ./layout
import ./lookout { Lookout }
import ./model
import ./plan { Plan }
import ./puzzle { Position, Puzzle }
import ./puzzle_file
import ./rules { Rules }
import ./sample_plans { TinyPlan }
import ./sample_puzzles { Wide, large_puzzle, small_puzzle }
import ./search { Search }
import ./trail { Trail }

with Fs, Disk, FileInfo, FileControl = FakeDisk.new()

// Searches as far as the goal, or to the end if there's none. If `is_due`, it acts as though it
// were saved and resumed at every chance, which also ends the trail's blocks early.
fn route_to(end: Position, puzzle: Puzzle, plan: Plan, is_due: Bool) -> List<Link> {
  var search = Search.new(puzzle, Rules.new(puzzle), plan.shape, ".", plan)
  table = copy search.table
  var lookout = Lookout.new(table, puzzle.goal, none, Trail.open(".", table.layout, Mark {}))
  var layers = search.first_layer(), has_more = true
  while has_more and lookout.goal_distance is none {
    has_more = search.advance(edit layers, edit lookout, () => is_due, _ => {})
    if is_due and lookout.flush() is some(mark) {
      resumed = Trail.open(".", table.layout, mark)
      lookout = Lookout.new(table, puzzle.goal, lookout.goal_distance, resumed)
    }
  }

  unread = lookout.flush() else panic("it has a trail")
  if unread.size == 0 { return [] }
  var tracer = Tracer.new(".", table, Trace { word: table.rules.packing.pack(end) }, unread)
  var moves = List<Link>()
  while tracer.unread.size > 0 {
    moves.append(tracer.go_back())
    if is_due { tracer = Tracer.new(".", table, tracer.trace, tracer.unread) }
  }

  expect tracer.trace == Trace { word: table.rules.packing.pack(puzzle.start) }
  moves.reversed()
}

test "the route is the model's, under any plan" (seed: u64, tiny: TinyPlan, is_due: Bool) {
  puzzle = small_puzzle(seed)
  layers = model.layers(puzzle)
  end = model.end_of_route(puzzle, layers) else return
  plan = each(tiny.plan(), Plan { ..tiny.plan(), held_bytes: 16 << 20, batch_cells: 1 << 16 })
  expect route_to(end, puzzle, plan, is_due) == model.route(puzzle, layers, end)
}

test "a route through a large puzzle's first layers is the model's" (
  seed: u64,
  tiny: TinyPlan,
  is_due: Bool,
) {
  puzzle = large_puzzle(seed)
  layers = model.first_layers(puzzle, 600)
  last = layers[layers.size - 1]
  goal = last[Int(seed % u64(last.size))]
  expect route_to(goal, Puzzle { ..puzzle, goal }, tiny.plan(), is_due)
    == model.route(puzzle, layers, goal)
}

test "a route whose positions fill the word is the model's" (wide: Wide, tiny: TinyPlan) {
  puzzle = wide.puzzle()
  layers = model.first_layers(puzzle, 200)
  goal = model.preferred(puzzle, layers[layers.size - 1])
  expect route_to(goal, Puzzle { ..puzzle, goal }, tiny.plan(), false)
    == model.route(puzzle, layers, goal)
}

// Each cell has one position, so the blocks end inside layers.
test "a route whose layers take several blocks is the model's" {
  set_time_limit(120s)
  puzzle = puzzle_file.parse(
    "pegs A B C D E\ndisks 6\nlink all\nstart B 6 3\nstart A 5 2\nstart E 4\nstart D 1"
  )
  layers = model.layers(puzzle)
  end = model.preferred(puzzle, layers[layers.size - 1])
  plan = Plan {
    ..Plan.new(64 << 20, plan.min_memory, 1),
    shape: layout.Shape { cell_disks: 0, window_disks: 3 },
  }

  expect route_to(end, puzzle, plan, each(false, true)) == model.route(puzzle, layers, end)
  expect io.read(path_in(".", trail_name)).size > 16 << 10
}
