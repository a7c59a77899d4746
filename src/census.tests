// Stops a census in every way that the simulated machine can, and resumes it under another plan.
import crc
import file_details
import io
import sim
import server/scenarios { CommandResult, run_command }
import ./checkpoint { Stage }
import ./layers { Layers, OldLayers }
import ./layout
import ./model
import ./move_table { MoveTable }
import ./page
import ./puzzle { Position }
import ./puzzle_file
import ./runs { Run, Writer }
import ./sample_plans { Methods, TinyPlan }
import ./sample_runs { joined }
import ./undo

// With two-way links there are layers to discard, and otherwise old layers to merge. A move of the
// fourth takes two to undo, so it has both. Two more have goals. The last has links both ways, but
// the larger disk can't go back.
table Example | text: Str {
  two_way     | "pegs A B C\ndisks 2\nlink all"
  in_a_line   | "pegs A B C\ndisks 2\nlink A <-> B <-> C"
  one_way     | "pegs A B C\ndisks 2\nlink A -> B -> C -> A\nlink B -> A"
  detour      | "pegs A B C\ndisks 2\nlink A -> B -> C -> A\noverhang 1"
  with_goal   | "pegs A B C\ndisks 2\nlink all\ngoal C 2\ngoal B 1"
  no_way      | "pegs A B C\ndisks 2\nlink A -> B -> C\ngoal B all"
  restricted  | "pegs A B C\ndisks 2\nlink A -> B -> C -> A\nlink all for 1"
}

fn Example.puzzle(self) -> Puzzle {
  puzzle_file.parse(@text) catch _ { panic("the examples are valid") }
}

// Stands in for main, with the arguments EXAMPLE STYLE [route].
fn program() -> u8 {
  [name, style, ..] = Env.args() else panic("expected two arguments")
  wants_route = Env.args().size > 2
  save_every = if style == "seldom" { 1h } else { 0s }
  example = Example.from_name(name) else panic("no such example")

  // With no disks in a window, every move leaves its own, so batches are sorted and merged too.
  var tiny = TinyPlan {
    batch_cells: 1,
    max_runs: 2,
    holds_runs: style == "held",
    shape: :small(0, 0),
  }

  if style is "stretches" | "trickles" {
    methods = Methods.from_name(style) else panic("it's one of them")
    tiny = TinyPlan { ..tiny, batch_cells: 8, held_kilobytes: 200, shape: :small(1, 0), methods }
  }

  if style == "parallel" {
    tiny = TinyPlan { ..tiny, batch_cells: 8, is_parallel: true }
  }

  puzzle = example.puzzle()
  {
    match style {
      "leave_gap" => leave_census(puzzle, without_the_first_layer(in_pieces(puzzle, tiny.plan())))
      "leave_shape" => leave_census(puzzle, with_any_shape(in_pieces(puzzle, tiny.plan())))
      "leave_pieces" => leave_census(puzzle, in_pieces(puzzle, tiny.plan()))
      else => take_census(puzzle, "work", tiny.plan(), save_every, wants_route)
    }
  } catch e {
    return io.report(1, "{e}")
  }

  0
}

// The distance at which `leave_census` leaves one.
const halfway = 2

fn leave_census(puzzle: Puzzle, take stage: Stage) {
  var (workspace, checkpoint) =
    Workspace.open("work", Checkpoint.beginning(puzzle, wants_route: false))
  var tally = Tally.open("work", checkpoint.counts, _ => {})
  tally.add(model.layers(puzzle)[..halfway].map(layer => u64(layer.size)))
  if edit stage is :in_cells(_, layers) {
    layers.frontier.store("work", 0)
    for edit older in layers.older { older.run.store("work", 0) }
  }

  workspace.save(Checkpoint { ..checkpoint, counts: tally.sync(), stage })
}

// Makes a run of each of the model's layers.
fn halfway_layers<E>(puzzle: Puzzle, run_of: fn(Str, [Position]) -> Run fails E) -> Layers {
  positions = model.layers(puzzle)
  var older = List<OldLayers>()
  for newest in 0..halfway {
    older.push(OldLayers {
      run: run_of("layer-{newest}", positions[newest]),
      oldest: newest,
      newest,
    })
  }

  Layers { distance: halfway, frontier: run_of("layer-{halfway}", positions[halfway]), older }
}

// A layer is only divided among workers if it has several pages, so each cell gets its own.
fn in_pieces(puzzle: Puzzle, plan: Plan) -> Stage {
  table = MoveTable.new(puzzle, Rules.new(puzzle), plan.shape)
  :in_cells(table.layout.shape, halfway_layers(puzzle, (label, positions) => {
    words = positions.map(position => table.rules.packing.pack(position))
    var run = Run {}
    for cell in joined(
      words.filter(word => table.is_leading(word)).map(word => table.layout.cell_of(word))
    ) {
      var writer = Writer.new("work", "{label}-{cell.key}", 1, 1 << 20)
      writer.add_all([cell])
      run.pieces.append(writer.finish().pieces)
    }

    run
  }))
}

fn without_the_first_layer(take stage: Stage) -> Stage {
  if edit stage is :in_cells(_, layers) { layers.older.remove(0) }
  stage
}

fn with_any_shape(take stage: Stage) -> Stage {
  if edit stage is :in_cells(shape, _) { shape = layout.any_shape }
  stage
}

// Works out the whole output from the model.
fn expected_output(example: Example, wants_route: Bool = false) -> Text {
  puzzle = example.puzzle()
  layers = model.layers(puzzle)
  var output = "distance      positions\n"
  for distance, layer in layers {
    output.add("{"{distance}".pad_start(8)}{"{layer.size}".pad_start(15)}\n")
  }

  farthest = model.preferred(puzzle, layers[layers.size - 1])
  output.add("   total{"{layers.flatten().size}".pad_start(15)}\n\n")
  output.add("A farthest position, at distance {layers.size - 1}, from the bottom up:\n")
  output.add(puzzle.describe(farthest).join("\n") + "\n")
  if puzzle.goal is not none {
    output.add(match model.goal_distance(puzzle, layers) {
      some(distance) => "\nThe goal is at distance {distance}.\n"
      none => "\nThe goal can't be reached.\n"
    })
  }

  if wants_route and model.end_of_route(puzzle, layers) is some(end) {
    name = if puzzle.goal is none { "that position" } else { "the goal" }
    output.add("\nA shortest route to {name}:\n")
    var position = copy puzzle.start
    for i, link in model.route(puzzle, layers, end) {
      disk = position[link.from].pop() else panic("the model's moves are legal")
      position[link.to].push(disk)
      (from, to) = (puzzle.pegs[link.from].name, puzzle.pegs[link.to].name)
      output.add("{i + 1}. disk {disk}: {from} -> {to}\n")
    }
  }

  output
}

// The contents of each file, by its path.
type Files = Map<Text, List<u8>>

fn work_files() -> Files {
  var files = scenarios.main_host().edit_disk(disk => copy disk.files)
  files.retain((path, _) => path.starts_with("work/"))
  files
}

fn replace_work_files(files: Files) {
  scenarios.main_host().edit_disk(disk => {
    disk.files.retain((path, _) => not path.starts_with("work/"))
    for path, contents in files { disk.files[path] = contents }
  })
}

// Returns the files of the save that a real run makes halfway.
fn unfinished_files(example: Example, route: Str = "") -> Files {
  for operation in 1..10_000 by 20 {
    replace_work_files(Files())
    (_, paused) = sim.pause_at_file_operation(
      operation,
      1m,
      () => run_command("{example.name} files{route}"),
      _ => work_files(),
    )

    var files = paused else break
    saved = Checkpoint.decode(files.get("work/checkpoint") else continue) else continue
    if saved.stage is :in_cells(_, layers) and layers.distance == halfway {
      names = saved.file_names()
      files.retain((path, _) => {
        path is "work/checkpoint" | "work/counts" or names.has(path.trim_prefix("work/"))
      })

      return files
    }
  }

  panic("it saves every layer")
}

// Runs a command in the style `first` while things go wrong, and then one in the style `second`.
fn expect_to_resume(example: Example, first: Str, second: Str) {
  expected = expected_output(example, second.ends_with(" route"))
  stopped = simulate(() => run_command("{example.name} {first}"))
  expect expected.starts_with(stopped.stdout)
  expect stopped.exit_code != 0 or stopped.stdout == expected

  expect run_command("{example.name} {second}") == CommandResult { stdout: expected }
  expect work_files().keys().sorted() == ["work/checkpoint", "work/counts"]
}

test "whatever stops it, it resumes to the same answer" with scenarios {
  set_time_limit(300s)
  example = each(Example.two_way, :one_way)
  (first, second) =
    each(("files", "held"), ("held", "files"), ("seldom", "files"), ("stretches", "files"))
  scenarios.run(program, autostart: false, () => expect_to_resume(example, first, second))
}

test "so does a census that keeps two old layers" with scenarios {
  set_time_limit(300s)
  expect undo.undo_limit(Example.detour.puzzle()) == 2
  (first, second) = each(("files", "stretches"), ("stretches", "held"))
  scenarios.run(program, autostart: false, () => expect_to_resume(:detour, first, second))
}

test "so does one that goes by trickles" with scenarios {
  set_time_limit(300s)
  (example, first, second) = each(
    (Example.one_way, "trickles", "stretches"),
    (Example.with_goal, "trickles route", "trickles route"),
  )

  scenarios.run(program, autostart: false, () => expect_to_resume(example, first, second))
}

test "so does one whose layers are shared by two workers" with scenarios {
  set_time_limit(300s)
  scenarios.run(program, autostart: false, () => {
    expect run_command("detour leave_pieces") == CommandResult {}
    expect_to_resume(:detour, "parallel", "held")
  })
}

test "so does one that has a goal, or is asked for a route" with scenarios {
  set_time_limit(300s)
  (example, first, second) = each(
    (Example.with_goal, "stretches", "held"),
    (Example.with_goal, "held route", "stretches route"),
    (Example.two_way, "stretches route", "files route"),
    (Example.one_way, "seldom route", "held route"),
    (Example.no_way, "held route", "held route"),
    (Example.restricted, "stretches route", "files route"),
  )

  scenarios.run(program, autostart: false, () => expect_to_resume(example, first, second))
}

// Returns the folder as a run leaves it just before each new checkpoint replaces the last, and at
// its end. So each has lost work in it, apart from the last.
fn folders_of(arguments: Str) -> List<Files> {
  var folders = List<Files>()
  for operation in 1..10_000 {
    replace_work_files(Files())
    (_, paused) =
      sim.pause_at_file_operation(operation, 1m, () => run_command(arguments), _ => work_files())
    files = paused else break
    saved = files.get("work/checkpoint") else continue
    if folders.last() is some(last) and last["work/checkpoint"] == saved { folders.pop() }
    folders.push(files)
  }

  folders
}

fn stage_of(files: Files) -> Stage {
  saved = Checkpoint.decode(files["work/checkpoint"]) else panic("it isn't damaged")
  saved.stage
}

test "a route survives a run without it, from any save" with scenarios {
  set_time_limit(120s)
  example = each(Example.two_way, :with_goal, :no_way)
  scenarios.run(program, autostart: false, () => {
    folders = folders_of("{example.name} held route")
    tracing = folders.count(files => stage_of(files) is :tracing(_, _, _))
    expect tracing == match example {
      :two_way => 3
      :with_goal => 2
      else => 0
    }

    for files in folders {
      replace_work_files(files)
      expect run_command("{example.name} stretches")
        == CommandResult { stdout: expected_output(example) }
      expect work_files().keys().sorted() == ["work/checkpoint", "work/counts"]
      expect run_command("{example.name} held route")
        == CommandResult { stdout: expected_output(example, true) }
    }
  })
}

test "a folder begun without a route refuses one at any save, and is unchanged" with scenarios {
  set_time_limit(120s)
  scenarios.run(program, autostart: false, () => {
    for files in folders_of("with_goal held") {
      replace_work_files(files)
      refusal = run_command("with_goal held route")
      expect refusal.stderr.contains("no_route") and refusal.stdout == "" and work_files() == files
    }
  })
}

// Reads each name in a folder, since `work_files` has a file under only one of its names.
fn files_in(folder: Path) -> Files {
  scenarios.main_host().run_function(() => {
    Map.of(io.list_names(folder), name => (name, io.read("{folder}/{name}"))) catch e {
      panic("{e}")
    }
  })
}

// Does what `cp -al work other` does, and returns the files.
fn link_to_other() -> Files {
  scenarios.main_host().run_function(() => {
    {
      io.make_folders("other")
      for name in io.list_names("work") {
        file_details.make_hard_link("work/{name}", "other/{name}")
      }

      io.sync_tree("other")
    } catch e {
      panic("{e}")
    }
  })

  files_in("other")
}

fn change_places() {
  scenarios.main_host().run_function(() => {
    _ = io.swap("work", "other") catch e { panic("{e}") }
  })
}

fn remove_other() {
  scenarios.main_host().run_function(() => io.remove_tree("other") catch e { panic("{e}") })
}

// Links a copy to these files, calls `first`, and then finishes the folder and its copy in turn.
fn expect_to_spare_a_copy(files: Files, route: Str, first: fn()) {
  expected = CommandResult { stdout: expected_output(:two_way, route != "") }
  replace_work_files(files)
  linked = link_to_other()
  first()
  expect files_in("other") == linked
  expect run_command("two_way held{route}") == expected and files_in("other") == linked

  finished = files_in("work")
  expect finished.keys() == ["checkpoint", "counts"]
  change_places()
  expect run_command("two_way files{route}") == expected and files_in("other") == finished
  remove_other()
}

test "a folder leaves its hard-linked copy as it was, from any save" with scenarios {
  set_time_limit(120s)
  route = each("", " route")
  scenarios.run(program, autostart: false, () => {
    for files in folders_of("two_way files{route}") {
      expect_to_spare_a_copy(files, route, () => {})
    }
  })
}

test "so it does whatever stops it" with scenarios {
  set_time_limit(300s)
  route = each("", " route")
  scenarios.run(program, autostart: false, () => {
    expect_to_spare_a_copy(unfinished_files(:two_way, route), route, () => {
      _ = simulate(() => run_command("two_way held{route}"))
    })
  })
}

// The one file that's being written at that moment may still grow in the copy.
test "so does one that's copied while it runs, and both have the answer" with scenarios {
  set_time_limit(300s)
  expected = CommandResult { stdout: expected_output(:two_way, true) }
  scenarios.run(program, autostart: false, () => {
    for operation in 1..10_000 {
      replace_work_files(Files())
      (result, paused) = sim.pause_at_file_operation(
        operation,
        1m,
        () => run_command("two_way held route"),
        _ => {
          if work_files().has("work/checkpoint") { link_to_other() } else { Files() }
        },
      )

      linked = paused else break
      expect result == expected
      if linked.is_empty() { continue }
      expect files_in("other").count((name, contents) => contents != linked[name]) <= 1

      finished = files_in("work")
      change_places()
      expect run_command("two_way held route") == expected and files_in("other") == finished
      remove_other()
    }
  })
}

type Harm = changed | cut_short | emptied | removed | from_another_puzzle

test "harm to the part of a trail or a route that a save needs is refused" with scenarios {
  set_time_limit(120s)
  expected = expected_output(:two_way, true)
  scenarios.run(program, autostart: false, () => {
    others = folders_of("in_a_line held route")
    for save, whole in folders_of("two_way held route") {
      saved = Checkpoint.decode(whole["work/checkpoint"]) else panic("it isn't damaged")
      trail_size = saved.trail?.size else panic("it was begun with a route")
      for (path, size) in [
        ("work/counts", saved.counts.size),
        ("work/older-0.census", trail_size),
      ] {
        if size == 0 { continue }
        var harmed = List.filled(size + 3, whole)
        for at in 0..size { harmed[at][path][at] ^= 1 }
        harmed[size][path].truncate(size - 1)
        _ = harmed[size + 1].swap_remove(path)
        harmed[size + 2][path] = others[max(save, 2)][path]
        for files in harmed {
          if files.get(path)?.first_items(size) == whole[path][..size] { continue }
          replace_work_files(files)
          resumed = run_command("two_way held route")
          expect resumed.exit_code == 1 and expected.starts_with(resumed.stdout)
        }
      }
    }
  })
}

test "harm to any file of an unfinished census is refused" with scenarios {
  expected = expected_output(:two_way)
  scenarios.run(program, autostart: false, () => {
    others = unfinished_files(:in_a_line)
    whole = unfinished_files(:two_way)
    expect whole.size == 4  // The checkpoint, the counts, the frontier and the layer before it.
    for harm in Harm.all {
      for path, contents in whole {
        var files = copy whole
        match harm {
          :changed => files[path][contents.size / 100] ^= 1
          :cut_short => files[path].truncate(contents.size / 2)
          :emptied => files[path].clear()
          :removed => _ = files.swap_remove(path)
          :from_another_puzzle => files[path] = others[path]
        }

        replace_work_files(files)
        resumed = run_command("two_way held")
        expect resumed.exit_code == 1 and expected.starts_with(resumed.stdout)
      }
    }
  })
}

// Makes these files of a census what a version from before the stamps would have written.
fn without_stamps(take files: Files, names: [Text]) -> Files {
  var saved = Checkpoint.decode(files["work/checkpoint"]) else panic("it isn't damaged")
  if edit saved.stage is :in_cells(_, layers) {
    remove_stamps(edit layers.frontier, names)
    for edit older in layers.older { remove_stamps(edit older.run, names) }
  }

  files["work/checkpoint"] = saved.encode()
  for name in names {
    edit pages = files["work/{name}"]
    for i in 0..pages.size / page.size {
      page.seal(edit pages.chunk(i, page.size), crc.crc32(0, name) +% u32(i))
    }
  }

  files
}

fn remove_stamps(edit run: Run, names: [Text]) {
  for edit piece in run.pieces {
    if names.has(piece.name) { piece.stamp = 0 }
  }
}

fn subsets(names: [Text]) -> List<List<Text>> {
  first = names.first() else return [[]]
  subsets(names[1..]).flat_map(rest => [rest, rest + [first]])
}

test "no mix of run files, with stamps or without, gives a wrong count" with scenarios {
  expected = expected_output(:two_way)
  scenarios.run(program, autostart: false, () => {
    others = unfinished_files(:in_a_line)
    whole = unfinished_files(:two_way)
    names: List<Text> = whole.keys()
      .filter(path => path.ends_with(".census"))
      .map(path => copy path.trim_prefix("work/"))
    for unstamped in subsets(names) {
      for foreign in [others, without_stamps(others, names)] {
        for swapped in subsets(names) {
          var files = without_stamps(whole, unstamped)
          for name in swapped { files["work/{name}"] = foreign["work/{name}"] }
          files["work/layer-9-0.census"] = copy "left over".bytes
          files["work/counts"].extend("9\n")
          replace_work_files(files)
          resumed = run_command("two_way held")
          expect expected.starts_with(resumed.stdout)
          expect resumed.exit_code != 0 or resumed.stdout == expected
          expect (resumed.exit_code == 0) == (unstamped + swapped).is_empty()
          expect resumed.stderr.contains("too_old") == not unstamped.is_empty()
          expect unstamped.is_empty() or (resumed.stdout == "" and work_files() == files)
        }
      }
    }
  })
}

test "a checkpoint is refused if it lacks a layer that a move may lead back to" with scenarios {
  scenarios.run(program, autostart: false, () => {
    (example, is_needed) =
      each((Example.two_way, false), (Example.detour, true), (Example.one_way, true))
    expect run_command("{example.name} leave_gap") == CommandResult {}
    resumed = run_command("{example.name} held")
    if is_needed {
      expect resumed.exit_code == 1 and resumed.stderr.contains("Damaged")
    } else {
      expect resumed == CommandResult { stdout: expected_output(example) }
    }
  })
}

test "so is one whose cells have a shape that this puzzle's can't" with scenarios {
  scenarios.run(program, autostart: false, () => {
    expect run_command("two_way leave_shape") == CommandResult {}
    resumed = run_command("two_way held")
    expect resumed.exit_code == 1 and resumed.stderr.contains("Damaged")
  })
}
