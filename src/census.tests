// Stops a census in every way that the simulated machine can, and resumes it under another plan.
import io
import sim
import server/scenarios { CommandResult, run_command }
import ./model
import ./puzzle_file
import ./sample_plans { TinyPlan }

// With two-way links there are layers to discard, and otherwise old layers to merge.
table Example | text: Str {
  two_way     | "pegs A B C\ndisks 2\nlink all"
  in_a_line   | "pegs A B C\ndisks 2\nlink A <-> B <-> C"
  one_way     | "pegs A B C\ndisks 2\nlink A -> B -> C -> A\nlink B -> A"
}

fn Example.puzzle(self) -> Puzzle {
  puzzle_file.parse(@text) catch _ { panic("the examples are valid") }
}

// Stands in for main, with the arguments EXAMPLE STYLE.
fn program() -> u8 {
  [name, style] = Env.args() else panic("expected two arguments")
  example = Example.from_name(name) else panic("no such example")

  // With no disks in a window, every move leaves its own, so batches are sorted and merged too.
  var tiny = TinyPlan {
    batch_cells: 1,
    max_runs: 2,
    holds_runs: style == "held",
    shape: :small(0, 0),
  }

  if style == "stretches" {
    tiny = TinyPlan { ..tiny, batch_cells: 8, held_kilobytes: 200, shape: :small(1, 0) }
  }

  puzzle = example.puzzle()
  take_census(puzzle, "work", tiny.plan(), if style == "seldom" { 1h } else { 0s }) catch e {
    return io.report(1, "{e}")
  }

  0
}

// Works out the whole output from the model.
fn expected_output(example: Example) -> Text {
  puzzle = example.puzzle()
  layers = model.layers(puzzle)
  var output = "distance      positions\n"
  for distance, layer in layers {
    output.add("{"{distance}".pad_start(8)}{"{layer.size}".pad_start(15)}\n")
  }

  // Of the farthest, it's the one whose largest disks are on the earliest pegs.
  farthest = layers[layers.size - 1].min_by(position => {
    List.filled_by(
      puzzle.disks,
      i => position.find_where(stack => stack.has(puzzle.disks - i)) else 0,
    )
  }) else panic("no layer is empty")

  output.add("   total{"{layers.flatten().size}".pad_start(15)}\n\n")
  output.add("A farthest position, at distance {layers.size - 1}, from the bottom up:\n")
  output + puzzle.describe(farthest).join("\n") + "\n"
}

// The contents of each file, by its path.
type Files = Map<Text, List<u8>>

fn work_files() -> Files {
  var files = scenarios.main_host().edit_disk(disk => copy disk.files)
  files.retain((path, _) => path.starts_with("work/"))
  files
}

fn replace_work_files(files: Files) {
  scenarios.main_host().edit_disk(disk => {
    disk.files.retain((path, _) => not path.starts_with("work/"))
    for path, contents in files { disk.files[path] = contents }
  })
}

// Returns what a kill would leave soon after the save at distance 2.
fn unfinished_files(example: Example) -> Files {
  for operation in 1..10_000 by 20 {
    replace_work_files(Files())
    (_, paused) = sim.pause_at_file_operation(
      operation,
      1m,
      () => run_command("{example.name} files"),
      _ => work_files(),
    )

    files = paused else break
    saved = Checkpoint.decode(files.get("work/checkpoint") else continue) else continue
    if saved.stage is :in_cells(_, layers) and layers.distance == 2 { return files }
  }

  panic("it saves every layer")
}

test "whatever stops it, it resumes to the same answer" with scenarios {
  set_time_limit(300s)
  example = each(Example.two_way, :one_way)
  (first, second) =
    each(("files", "held"), ("held", "files"), ("seldom", "files"), ("stretches", "files"))
  expected = expected_output(example)
  scenarios.run(program, autostart: false, () => {
    stopped = simulate(() => run_command("{example.name} {first}"))
    expect expected.starts_with(stopped.stdout)
    expect stopped.exit_code != 0 or stopped.stdout == expected

    expect run_command("{example.name} {second}") == CommandResult { stdout: expected }
    expect work_files().keys().sorted() == ["work/checkpoint", "work/counts"]
  })
}

type Harm = changed | cut_short | emptied | removed | from_another_puzzle

test "harm to a file of an unfinished census never gives a wrong count" with scenarios {
  expected = expected_output(:two_way)
  scenarios.run(program, autostart: false, () => {
    others = unfinished_files(:in_a_line)
    whole = unfinished_files(:two_way)
    for harm in Harm.all {
      var refusals = 0
      for path, contents in whole {
        var files = copy whole
        match harm {
          :changed => if not contents.is_empty() { files[path][contents.size / 100] ^= 1 }
          :cut_short => files[path].truncate(contents.size / 2)
          :emptied => files[path].clear()
          :removed => _ = files.swap_remove(path)
          :from_another_puzzle => files[path] = others.get(path) else continue
        }

        // It may finish, since some files are left from work that wasn't saved.
        replace_work_files(files)
        resumed = run_command("two_way held")
        if resumed.exit_code == 0 {
          expect resumed.stdout == expected
        } else {
          expect resumed.exit_code == 1 and expected.starts_with(resumed.stdout)
          refusals += 1
        }
      }

      // Those are the checkpoint, the counts, the frontier and the layer before it.
      expect refusals == 4
    }
  })
}
