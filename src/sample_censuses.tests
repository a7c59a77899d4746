// Helpers for the tests that take a whole census on a simulated machine, under a tiny plan.
import cli
import io
import sim
import server/scenarios { CommandResult, run_command }
import ./census { take_census }
import ./checkpoint { Checkpoint }
import ./model
import ./plan { Plan }
import ./puzzle { Puzzle }
import ./puzzle_file
import ./sample_answers { Answer }
import ./sample_plans { TinyPlan }

// With two-way links there are layers to discard, and otherwise old layers to merge. A move of the
// fourth takes two to undo, so it has both. Two more have goals. The last has links both ways, but
// the larger disk can't go back.
pub table Example | text: Str {
  two_way         | "pegs A B C\ndisks 2\nlink all"
  in_a_line       | "pegs A B C\ndisks 2\nlink A <-> B <-> C"
  one_way         | "pegs A B C\ndisks 2\nlink A -> B -> C -> A\nlink B -> A"
  detour          | "pegs A B C\ndisks 2\nlink A -> B -> C -> A\noverhang 1"
  with_goal       | "pegs A B C\ndisks 2\nlink all\ngoal C 2\ngoal B 1"
  no_way          | "pegs A B C\ndisks 2\nlink A -> B -> C\ngoal B all"
  restricted      | "pegs A B C\ndisks 2\nlink A -> B -> C -> A\nlink all for 1"
}

pub fn Example.puzzle(self) -> Puzzle {
  puzzle_file.parse(@text) catch _ { panic("the examples are valid") }
}

// How a census searches its layers, and where it keeps them.
pub type Style = files | held | stretches | trickles | parallel

pub fn Style.plan(self) -> Plan {
  // With no disks in a window, every move leaves its own, so batches are sorted and merged too.
  by_layers = TinyPlan { batch_cells: 1, max_runs: 2, holds_runs: false, shape: :small(0, 0) }
  by_series = TinyPlan { ..by_layers, batch_cells: 8, held_kilobytes: 200, shape: :small(1, 0) }
  tiny = match self {
    :files => by_layers
    :held => TinyPlan { ..by_layers, holds_runs: true }
    :stretches => TinyPlan { ..by_series, methods: :stretches }
    :trickles => TinyPlan { ..by_series, methods: :trickles }
    :parallel => TinyPlan { ..by_layers, batch_cells: 8, is_parallel: true }
  }

  tiny.plan()
}

// One run of a census in the folder `work`.
pub data Command { example: Example, style: Style, route: Bool, save_every: Duration }

Command is cli.Cli { example as "--example", style as "--style" }

pub fn Command.new(
  example: Example,
  style: Style,
  route: Bool = false,
  save_every: Duration = 0s,
) -> Command {
  Command { example, style, route, save_every }
}

pub fn Command.run(self) -> CommandResult {
  route = if @route { " --route" } else { "" }
  run_command("--example {@example.name} --style {@style.name} --save-every {@save_every}{route}")
}

// Stands in for main, which can't be given such small plans.
fn program() -> u8 {
  Command { example, style, route, save_every } = cli.read<Command>("census") catch e {
    panic("{e}")
  }

  take_census(example.puzzle(), "work", style.plan(), save_every, route) catch e {
    return io.report(1, "{e}")
  }

  0
}

pub fn with_program(scene: fn()) { scenarios.run(program, autostart: false, scene) }

// The distance at which the tests take up an unfinished census.
pub const halfway = 2

// Works out the whole answer from the model.
pub fn Example.answer(self, route: Bool = false) -> Answer {
  puzzle = @puzzle()
  layers = model.layers(puzzle)
  var answer = Answer {
    counts: layers.map(layer => Int(layer.size)),
    farthest: puzzle.describe(model.preferred(puzzle, layers[layers.size - 1])),
  }

  if puzzle.goal is not none {
    answer.goal = match model.goal_distance(puzzle, layers) {
      some(distance) => :at(distance)
      none => :out_of_reach
    }
  }

  if route and model.end_of_route(puzzle, layers) is some(end) {
    var position = copy puzzle.start, moves = ""
    for link in model.route(puzzle, layers, end) {
      disk = position[link.from].pop() else panic("the model's moves are legal")
      position[link.to].push(disk)
      moves.add("{disk}:{puzzle.pegs[link.from].name}>{puzzle.pegs[link.to].name} ")
    }

    answer.route = moves
  }

  answer
}

// The contents of each file, by its path.
pub type Files = Map<Text, List<u8>>

pub fn work_files() -> Files {
  var files = scenarios.main_host().edit_disk(disk => copy disk.files)
  files.retain((path, _) => path.starts_with("work/"))
  files
}

pub fn replace_work_files(files: Files) {
  scenarios.main_host().edit_disk(disk => {
    disk.files.retain((path, _) => not path.starts_with("work/"))
    for path, contents in files { disk.files[path] = contents }
  })
}

// Returns the files of the save that a real run makes halfway.
pub fn unfinished_files(example: Example, route: Bool = false) -> Files {
  for operation in 1..10_000 by 20 {
    replace_work_files(Files())
    (_, paused) = sim.pause_at_file_operation(
      operation,
      1m,
      () => Command(example, :files, route).run(),
      _ => work_files(),
    )

    var files = paused else break
    saved = Checkpoint.decode(files.get("work/checkpoint") else continue) else continue
    if saved.stage is :in_cells(_, layers) and layers.distance == halfway {
      names = saved.file_names()
      files.retain((path, _) => {
        path is "work/checkpoint" | "work/counts" or names.has(path.trim_prefix("work/"))
      })

      return files
    }
  }

  panic("it saves every layer")
}

// Returns the folder as a run leaves it just before each new checkpoint replaces the last, and at
// its end. So each has lost work in it, apart from the last.
pub fn folders_of(command: Command) -> List<Files> {
  var folders = List<Files>()
  for operation in 1..10_000 {
    replace_work_files(Files())
    (_, paused) = sim.pause_at_file_operation(operation, 1m, () => command.run(), _ => work_files())
    files = paused else break
    saved = files.get("work/checkpoint") else continue
    if folders.last() is some(last) and last["work/checkpoint"] == saved { folders.pop() }
    folders.push(files)
  }

  folders
}

pub fn checkpoint_in(files: Files) -> Checkpoint {
  Checkpoint.decode(files["work/checkpoint"]) else panic("it isn't damaged")
}
