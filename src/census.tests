// Stops a census in every way that the simulated machine can, and resumes it under another plan.
import io
import server/scenarios { CommandResult, run_command }
import ./model
import ./puzzle_file
import ./sample_plans { TinyPlan }

// One has layers to discard, and the other has old layers to merge.
table Example | text: Str {
  two_way     | "pegs A B C\ndisks 2\nlink all"
  one_way     | "pegs A B C\ndisks 2\nlink A -> B -> C -> A\nlink B -> A"
}

fn Example.puzzle(self) -> Puzzle {
  puzzle_file.parse(@text) catch _ { panic("the examples are valid") }
}

// Stands in for main, with the arguments EXAMPLE STYLE.
fn program() -> u8 {
  [name, style] = Env.args() else panic("expected two arguments")
  example = Example.from_name(name) else panic("no such example")

  // With no disks in a window, every move leaves its own, so batches are sorted and merged too.
  var tiny = TinyPlan {
    batch_cells: 1,
    max_runs: 2,
    holds_runs: style == "held",
    shape: :small(0, 0),
  }

  if style == "stretches" {
    tiny = TinyPlan { ..tiny, batch_cells: 8, held_kilobytes: 200, shape: :small(1, 0) }
  }

  puzzle = example.puzzle()
  take_census(puzzle, "work", tiny.plan(), if style == "seldom" { 1h } else { 0s }) catch e {
    return io.report(1, "{e}")
  }

  0
}

// Works out the whole output from the model.
fn expected_output(example: Example) -> Text {
  puzzle = example.puzzle()
  layers = model.layers(puzzle)
  var output = "distance      positions\n"
  for distance, layer in layers {
    output.add("{"{distance}".pad_start(8)}{"{layer.size}".pad_start(15)}\n")
  }

  // Of the farthest, it's the one whose largest disks are on the earliest pegs.
  farthest = layers[layers.size - 1].min_by(position => {
    List.filled_by(
      puzzle.disks,
      i => position.find_where(stack => stack.has(puzzle.disks - i)) else 0,
    )
  }) else panic("no layer is empty")

  output.add("   total{"{layers.flatten().size}".pad_start(15)}\n\n")
  output.add("A farthest position, at distance {layers.size - 1}, from the bottom up:\n")
  output + puzzle.describe(farthest).join("\n") + "\n"
}

fn work_files() -> List<Text> {
  scenarios.main_host()
    .edit_disk(disk => disk.files.keys().filter(name => name.starts_with("work/")))
}

test "whatever stops it, it resumes to the same answer" with scenarios {
  set_time_limit(300s)
  example = each(Example.all)
  (first, second) =
    each(("files", "held"), ("held", "files"), ("seldom", "files"), ("stretches", "files"))
  expected = expected_output(example)
  scenarios.run(program, autostart: false, () => {
    stopped = simulate(() => run_command("{example.name} {first}"))
    expect expected.starts_with(stopped.stdout)
    expect stopped.exit_code != 0 or stopped.stdout == expected

    expect run_command("{example.name} {second}") == CommandResult { stdout: expected }
    expect work_files().sorted() == ["work/checkpoint", "work/counts"]
  })
}
