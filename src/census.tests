// Stops a census in every way that the simulated machine can, and resumes it under another plan.
import cli
import crc
import file_details
import io
import sim
import server/scenarios { CommandResult, run_command }
import ./checkpoint { Stage }
import ./layers { Layers, OldLayers }
import ./layout
import ./model
import ./move_table { MoveTable }
import ./page
import ./puzzle { Position }
import ./puzzle_file
import ./runs { Run, Writer }
import ./sample_answers { Answer }
import ./sample_plans { TinyPlan }
import ./sample_runs { joined }
import ./undo

// With two-way links there are layers to discard, and otherwise old layers to merge. A move of the
// fourth takes two to undo, so it has both. Two more have goals. The last has links both ways, but
// the larger disk can't go back.
table Example | text: Str {
  two_way     | "pegs A B C\ndisks 2\nlink all"
  in_a_line   | "pegs A B C\ndisks 2\nlink A <-> B <-> C"
  one_way     | "pegs A B C\ndisks 2\nlink A -> B -> C -> A\nlink B -> A"
  detour      | "pegs A B C\ndisks 2\nlink A -> B -> C -> A\noverhang 1"
  with_goal   | "pegs A B C\ndisks 2\nlink all\ngoal C 2\ngoal B 1"
  no_way      | "pegs A B C\ndisks 2\nlink A -> B -> C\ngoal B all"
  restricted  | "pegs A B C\ndisks 2\nlink A -> B -> C -> A\nlink all for 1"
}

fn Example.puzzle(self) -> Puzzle {
  puzzle_file.parse(@text) catch _ { panic("the examples are valid") }
}

// How a census searches its layers, and where it keeps them.
type Style = files | held | stretches | trickles | parallel

fn Style.plan(self) -> Plan {
  // With no disks in a window, every move leaves its own, so batches are sorted and merged too.
  by_layers = TinyPlan { batch_cells: 1, max_runs: 2, holds_runs: false, shape: :small(0, 0) }
  by_series = TinyPlan { ..by_layers, batch_cells: 8, held_kilobytes: 200, shape: :small(1, 0) }
  tiny = match self {
    :files => by_layers
    :held => TinyPlan { ..by_layers, holds_runs: true }
    :stretches => TinyPlan { ..by_series, methods: :stretches }
    :trickles => TinyPlan { ..by_series, methods: :trickles }
    :parallel => TinyPlan { ..by_layers, batch_cells: 8, is_parallel: true }
  }

  tiny.plan()
}

// One run of a census in the folder `work`.
data Command { example: Example, style: Style, route: Bool, save_every: Duration }

Command is cli.Cli { example as "--example", style as "--style" }

fn Command.new(
  example: Example,
  style: Style,
  route: Bool = false,
  save_every: Duration = 0s,
) -> Command {
  Command { example, style, route, save_every }
}

fn Command.run(self) -> CommandResult {
  route = if @route { " --route" } else { "" }
  run_command("--example {@example.name} --style {@style.name} --save-every {@save_every}{route}")
}

// Stands in for main, which can't be given such small plans.
fn program() -> u8 {
  Command { example, style, route, save_every } = cli.read<Command>("census") catch e {
    panic("{e}")
  }

  take_census(example.puzzle(), "work", style.plan(), save_every, route) catch e {
    return io.report(1, "{e}")
  }

  0
}

fn with_program(scene: fn()) { scenarios.run(program, autostart: false, scene) }

// The distance at which `leave_census` leaves one.
const halfway = 2

// Leaves a folder as a census in this style might have saved it, once `alter` has changed its
// stage.
fn leave_census(example: Example, style: Style, alter: concurrent fn(edit Stage)) {
  scenarios.main_host().run_function(() => {
    {
      var stage = in_pieces(example.puzzle(), style.plan())
      alter(edit stage)
      save_halfway(example.puzzle(), stage)
    } catch e {
      panic("{e}")
    }
  })
}

fn save_halfway(puzzle: Puzzle, take stage: Stage) {
  var (workspace, checkpoint) =
    Workspace.open("work", Checkpoint.beginning(puzzle, wants_route: false))
  var tally = Tally.open("work", checkpoint.counts, _ => {})
  tally.add(model.layers(puzzle)[..halfway].map(layer => u64(layer.size)))
  if edit stage is :in_cells(_, layers) {
    layers.frontier.store("work", 0)
    for edit older in layers.older { older.run.store("work", 0) }
  }

  workspace.save(Checkpoint { ..checkpoint, counts: tally.sync(), stage })
}

// Makes a run of each of the model's layers.
fn halfway_layers<E>(puzzle: Puzzle, run_of: fn(Str, [Position]) -> Run fails E) -> Layers {
  positions = model.layers(puzzle)
  var older = List<OldLayers>()
  for newest in 0..halfway {
    older.push(OldLayers {
      run: run_of("layer-{newest}", positions[newest]),
      oldest: newest,
      newest,
    })
  }

  Layers { distance: halfway, frontier: run_of("layer-{halfway}", positions[halfway]), older }
}

// A layer is only divided among workers if it has several pages, so each cell gets its own.
fn in_pieces(puzzle: Puzzle, plan: Plan) -> Stage {
  table = MoveTable.new(puzzle, Rules.new(puzzle), plan.shape)
  :in_cells(table.layout.shape, halfway_layers(puzzle, (label, positions) => {
    words = positions.map(position => table.rules.packing.pack(position))
    var run = Run {}
    for cell in joined(
      words.filter(word => table.is_leading(word)).map(word => table.layout.cell_of(word))
    ) {
      var writer = Writer.new("work", "{label}-{cell.key}", 1, 1 << 20)
      writer.add_all([cell])
      run.pieces.append(writer.finish().pieces)
    }

    run
  }))
}

// Works out the whole answer from the model.
fn Example.answer(self, route: Bool = false) -> Answer {
  puzzle = @puzzle()
  layers = model.layers(puzzle)
  var answer = Answer {
    counts: layers.map(layer => Int(layer.size)),
    farthest: puzzle.describe(model.preferred(puzzle, layers[layers.size - 1])),
  }

  if puzzle.goal is not none {
    answer.goal = match model.goal_distance(puzzle, layers) {
      some(distance) => :at(distance)
      none => :out_of_reach
    }
  }

  if route and model.end_of_route(puzzle, layers) is some(end) {
    var position = copy puzzle.start, moves = ""
    for link in model.route(puzzle, layers, end) {
      disk = position[link.from].pop() else panic("the model's moves are legal")
      position[link.to].push(disk)
      moves.add("{disk}:{puzzle.pegs[link.from].name}>{puzzle.pegs[link.to].name} ")
    }

    answer.route = moves
  }

  answer
}

// The contents of each file, by its path.
type Files = Map<Text, List<u8>>

fn work_files() -> Files {
  var files = scenarios.main_host().edit_disk(disk => copy disk.files)
  files.retain((path, _) => path.starts_with("work/"))
  files
}

fn replace_work_files(files: Files) {
  scenarios.main_host().edit_disk(disk => {
    disk.files.retain((path, _) => not path.starts_with("work/"))
    for path, contents in files { disk.files[path] = contents }
  })
}

// Returns the files of the save that a real run makes halfway.
fn unfinished_files(example: Example, route: Bool = false) -> Files {
  for operation in 1..10_000 by 20 {
    replace_work_files(Files())
    (_, paused) = sim.pause_at_file_operation(
      operation,
      1m,
      () => Command(example, :files, route).run(),
      _ => work_files(),
    )

    var files = paused else break
    saved = Checkpoint.decode(files.get("work/checkpoint") else continue) else continue
    if saved.stage is :in_cells(_, layers) and layers.distance == halfway {
      names = saved.file_names()
      files.retain((path, _) => {
        path is "work/checkpoint" | "work/counts" or names.has(path.trim_prefix("work/"))
      })

      return files
    }
  }

  panic("it saves every layer")
}

// Runs a command while things go wrong, and then again in another style, with every layer saved.
fn expect_to_resume(first: Command, next_style: Style) {
  expected = first.example.answer(first.route).output()
  stopped = simulate(() => first.run())
  expect expected.starts_with(stopped.stdout)
  expect stopped.exit_code != 0 or stopped.stdout == expected

  expect Command(first.example, next_style, first.route).run() == CommandResult { stdout: expected }
  expect work_files().keys().sorted() == ["work/checkpoint", "work/counts"]
}

test "a census resumes to the same answer, whatever stops it" with scenarios {
  set_time_limit(300s)
  example = each(Example.two_way, :one_way)
  (first, next_style) = each(
    (Command(example, :files), Style.held),
    (Command(example, :held), Style.files),
    (Command(example, :files, save_every: 1h), Style.files),
    (Command(example, :stretches), Style.files),
  )

  with_program(() => expect_to_resume(first, next_style))
}

test "a census that keeps two old layers resumes to the same answer" with scenarios {
  set_time_limit(300s)
  expect undo.undo_limit(Example.detour.puzzle()) == 2
  (style, next_style) = each((Style.files, Style.stretches), (Style.stretches, Style.held))
  with_program(() => expect_to_resume(Command(:detour, style), next_style))
}

test "a census that goes by trickles resumes to the same answer" with scenarios {
  set_time_limit(300s)
  (first, next_style) = each(
    (Command(:one_way, :trickles), Style.stretches),
    (Command(:with_goal, :trickles, route: true), Style.trickles),
  )

  with_program(() => expect_to_resume(first, next_style))
}

test "a census whose layers are shared by two workers resumes to the same answer" with scenarios {
  set_time_limit(300s)
  with_program(() => {
    leave_census(:detour, :parallel, _ => {})
    expect_to_resume(Command(:detour, :parallel), :held)
  })
}

test "a census with a goal or a route resumes to the same answer" with scenarios {
  set_time_limit(300s)
  (first, next_style) = each(
    (Command(:with_goal, :stretches), Style.held),
    (Command(:with_goal, :held, route: true), Style.stretches),
    (Command(:two_way, :stretches, route: true), Style.files),
    (Command(:one_way, :files, route: true, save_every: 1h), Style.held),
    (Command(:no_way, :held, route: true), Style.held),
    (Command(:restricted, :stretches, route: true), Style.files),
  )

  with_program(() => expect_to_resume(first, next_style))
}

// Returns the folder as a run leaves it just before each new checkpoint replaces the last, and at
// its end. So each has lost work in it, apart from the last.
fn folders_of(command: Command) -> List<Files> {
  var folders = List<Files>()
  for operation in 1..10_000 {
    replace_work_files(Files())
    (_, paused) = sim.pause_at_file_operation(operation, 1m, () => command.run(), _ => work_files())
    files = paused else break
    saved = files.get("work/checkpoint") else continue
    if folders.last() is some(last) and last["work/checkpoint"] == saved { folders.pop() }
    folders.push(files)
  }

  folders
}

fn stage_of(files: Files) -> Stage {
  saved = Checkpoint.decode(files["work/checkpoint"]) else panic("it isn't damaged")
  saved.stage
}

test "a route survives a run without it, from any save" with scenarios {
  set_time_limit(120s)
  example = each(Example.two_way, :with_goal, :no_way)
  with_program(() => {
    folders = folders_of(Command(example, :held, route: true))
    tracing = folders.count(files => stage_of(files) is :tracing(_, _, _))
    expect tracing == match example {
      :two_way => 3
      :with_goal => 2
      else => 0
    }

    for files in folders {
      replace_work_files(files)
      expect Command(example, :stretches).run() == example.answer().printed()
      expect work_files().keys().sorted() == ["work/checkpoint", "work/counts"]
      expect Command(example, :held, route: true).run() == example.answer(route: true).printed()
    }
  })
}

test "a folder begun without a route refuses one at any save, and is unchanged" with scenarios {
  set_time_limit(120s)
  with_program(() => {
    for files in folders_of(Command(:with_goal, :held)) {
      replace_work_files(files)
      refusal = Command(:with_goal, :held, route: true).run()
      expect refusal.stderr.contains("no_route") and refusal.stdout == "" and work_files() == files
    }
  })
}

// Reads each name in a folder, since `work_files` has a file under only one of its names.
fn files_in(folder: Path) -> Files {
  scenarios.main_host().run_function(() => {
    Map.of(io.list_names(folder), name => (name, io.read("{folder}/{name}"))) catch e {
      panic("{e}")
    }
  })
}

// Does what `cp -al work other` does, and returns the files.
fn link_to_other() -> Files {
  scenarios.main_host().run_function(() => {
    {
      io.make_folders("other")
      for name in io.list_names("work") {
        file_details.make_hard_link("work/{name}", "other/{name}")
      }

      io.sync_tree("other")
    } catch e {
      panic("{e}")
    }
  })

  files_in("other")
}

fn change_places() {
  scenarios.main_host().run_function(() => {
    _ = io.swap("work", "other") catch e { panic("{e}") }
  })
}

fn remove_other() {
  scenarios.main_host().run_function(() => io.remove_tree("other") catch e { panic("{e}") })
}

// Links a copy to these files, calls `first`, and then finishes the folder and its copy in turn.
fn expect_to_spare_a_copy(files: Files, route: Bool, first: fn()) {
  expected = Example.two_way.answer(route).printed()
  replace_work_files(files)
  linked = link_to_other()
  first()
  expect files_in("other") == linked
  expect Command(:two_way, :held, route).run() == expected and files_in("other") == linked

  finished = files_in("work")
  expect finished.keys() == ["checkpoint", "counts"]
  change_places()
  expect Command(:two_way, :files, route).run() == expected and files_in("other") == finished
  remove_other()
}

test "a folder leaves its hard-linked copy as it was, from any save" with scenarios {
  set_time_limit(120s)
  route = each(false, true)
  with_program(() => {
    for files in folders_of(Command(:two_way, :files, route)) {
      expect_to_spare_a_copy(files, route, () => {})
    }
  })
}

test "so it does whatever stops it" with scenarios {
  set_time_limit(300s)
  route = each(false, true)
  with_program(() => {
    expect_to_spare_a_copy(unfinished_files(:two_way, route), route, () => {
      _ = simulate(() => Command(:two_way, :held, route).run())
    })
  })
}

// The one file that's being written at that moment may still grow in the copy.
test "so does one that's copied while it runs, and both have the answer" with scenarios {
  set_time_limit(300s)
  expected = Example.two_way.answer(route: true).printed()
  with_program(() => {
    for operation in 1..10_000 {
      replace_work_files(Files())
      (result, paused) = sim.pause_at_file_operation(
        operation,
        1m,
        () => Command(:two_way, :held, route: true).run(),
        _ => {
          if work_files().has("work/checkpoint") { link_to_other() } else { Files() }
        },
      )

      linked = paused else break
      expect result == expected
      if linked.is_empty() { continue }
      expect files_in("other").count((name, contents) => contents != linked[name]) <= 1

      finished = files_in("work")
      change_places()
      expect Command(:two_way, :held, route: true).run() == expected
        and files_in("other") == finished
      remove_other()
    }
  })
}

type Harm = changed | cut_short | emptied | removed | from_another_puzzle

test "harm to the part of a trail or a route that a save needs is refused" with scenarios {
  set_time_limit(120s)
  expected = Example.two_way.answer(route: true).output()
  with_program(() => {
    others = folders_of(Command(:in_a_line, :held, route: true))
    for save, whole in folders_of(Command(:two_way, :held, route: true)) {
      saved = Checkpoint.decode(whole["work/checkpoint"]) else panic("it isn't damaged")
      trail_size = saved.trail?.size else panic("it was begun with a route")
      for (path, size) in [
        ("work/counts", saved.counts.size),
        ("work/older-0.census", trail_size),
      ] {
        if size == 0 { continue }
        var harmed = List.filled(size + 3, whole)
        for at in 0..size { harmed[at][path][at] ^= 1 }
        harmed[size][path].truncate(size - 1)
        _ = harmed[size + 1].swap_remove(path)
        harmed[size + 2][path] = others[max(save, 2)][path]
        for files in harmed {
          if files.get(path)?.first_items(size) == whole[path][..size] { continue }
          replace_work_files(files)
          resumed = Command(:two_way, :held, route: true).run()
          expect resumed.exit_code == 1 and expected.starts_with(resumed.stdout)
        }
      }
    }
  })
}

test "harm to any file of an unfinished census is refused" with scenarios {
  expected = Example.two_way.answer().output()
  with_program(() => {
    others = unfinished_files(:in_a_line)
    whole = unfinished_files(:two_way)
    expect whole.size == 4  // The checkpoint, the counts, the frontier and the layer before it.
    for harm in Harm.all {
      for path, contents in whole {
        var files = copy whole
        match harm {
          :changed => files[path][contents.size / 100] ^= 1
          :cut_short => files[path].truncate(contents.size / 2)
          :emptied => files[path].clear()
          :removed => _ = files.swap_remove(path)
          :from_another_puzzle => files[path] = others[path]
        }

        replace_work_files(files)
        resumed = Command(:two_way, :held).run()
        expect resumed.exit_code == 1 and expected.starts_with(resumed.stdout)
      }
    }
  })
}

// Makes these files of a census what a version from before the stamps would have written.
fn without_stamps(take files: Files, names: [Text]) -> Files {
  var saved = Checkpoint.decode(files["work/checkpoint"]) else panic("it isn't damaged")
  if edit saved.stage is :in_cells(_, layers) {
    remove_stamps(edit layers.frontier, names)
    for edit older in layers.older { remove_stamps(edit older.run, names) }
  }

  files["work/checkpoint"] = saved.encode()
  for name in names {
    edit pages = files["work/{name}"]
    for i in 0..pages.size / page.size {
      page.seal(edit pages.chunk(i, page.size), crc.crc32(0, name) +% u32(i))
    }
  }

  files
}

fn remove_stamps(edit run: Run, names: [Text]) {
  for edit piece in run.pieces {
    if names.has(piece.name) { piece.stamp = 0 }
  }
}

fn subsets(names: [Text]) -> List<List<Text>> {
  first = names.first() else return [[]]
  subsets(names[1..]).flat_map(rest => [rest, rest + [first]])
}

test "no mix of run files, with stamps or without, gives a wrong count" with scenarios {
  expected = Example.two_way.answer().output()
  with_program(() => {
    others = unfinished_files(:in_a_line)
    whole = unfinished_files(:two_way)
    names: List<Text> = whole.keys()
      .filter(path => path.ends_with(".census"))
      .map(path => copy path.trim_prefix("work/"))
    for unstamped in subsets(names) {
      for foreign in [others, without_stamps(others, names)] {
        for swapped in subsets(names) {
          var files = without_stamps(whole, unstamped)
          for name in swapped { files["work/{name}"] = foreign["work/{name}"] }
          files["work/layer-9-0.census"] = copy "left over".bytes
          files["work/counts"].extend("9\n")
          replace_work_files(files)
          resumed = Command(:two_way, :held).run()
          expect expected.starts_with(resumed.stdout)
          expect resumed.exit_code != 0 or resumed.stdout == expected
          expect (resumed.exit_code == 0) == (unstamped + swapped).is_empty()
          expect resumed.stderr.contains("too_old") == not unstamped.is_empty()
          expect unstamped.is_empty() or (resumed.stdout == "" and work_files() == files)
        }
      }
    }
  })
}

test "a checkpoint is refused if it lacks a layer that a move may lead back to" with scenarios {
  with_program(() => {
    (example, is_needed) =
      each((Example.two_way, false), (Example.detour, true), (Example.one_way, true))
    leave_census(example, :held, (edit stage) => {
      if edit stage is :in_cells(_, layers) { layers.older.remove(0) }
    })

    resumed = Command(example, :held).run()
    if is_needed {
      expect resumed.exit_code == 1 and resumed.stderr.contains("Damaged")
    } else {
      expect resumed == example.answer().printed()
    }
  })
}

test "so is one whose cells have a shape that this puzzle's can't" with scenarios {
  with_program(() => {
    leave_census(:two_way, :held, (edit stage) => {
      if edit stage is :in_cells(shape, _) { shape = layout.any_shape }
    })

    resumed = Command(:two_way, :held).run()
    expect resumed.exit_code == 1 and resumed.stderr.contains("Damaged")
  })
}
