// Stops a census in every way that the simulated machine can, and resumes it under another plan.
import server/scenarios { CommandResult }
import ./checkpoint { Stage }
import ./layers { Layers, OldLayers }
import ./layout
import ./model
import ./runs { Run, Writer }
import ./sample_censuses {
  Command, Example, Style, checkpoint_in, folders_of, halfway, replace_work_files, with_program,
  work_files,
}
import ./sample_runs { joined }
import ./undo

// Leaves a folder as a census in this style might have saved it, once `alter` has changed its
// stage.
fn leave_census(example: Example, style: Style, alter: concurrent fn(edit Stage)) {
  scenarios.main_host().run_function(() => {
    {
      var stage = in_pieces(example.puzzle(), style.plan())
      alter(edit stage)
      save_halfway(example.puzzle(), stage)
    } catch e {
      panic("{e}")
    }
  })
}

fn save_halfway(puzzle: Puzzle, take stage: Stage) {
  var (workspace, checkpoint) =
    Workspace.open("work", Checkpoint.beginning(puzzle, wants_route: false))
  var tally = Tally.open("work", checkpoint.counts, _ => {})
  tally.add(model.layers(puzzle)[..halfway].map(layer => u64(layer.size)))
  if edit stage is :in_cells(_, layers) {
    layers.frontier.store("work", 0)
    for edit older in layers.older { older.run.store("work", 0) }
  }

  workspace.save(Checkpoint { ..checkpoint, counts: tally.sync(), stage })
}

// Makes a run of each of the model's layers.
fn halfway_layers<E>(puzzle: Puzzle, run_of: fn(Str, [Position]) -> Run fails E) -> Layers {
  positions = model.layers(puzzle)
  var older = List<OldLayers>()
  for newest in 0..halfway {
    older.push(OldLayers {
      run: run_of("layer-{newest}", positions[newest]),
      oldest: newest,
      newest,
    })
  }

  Layers { distance: halfway, frontier: run_of("layer-{halfway}", positions[halfway]), older }
}

// A layer is only divided among workers if it has several pages, so each cell gets its own.
fn in_pieces(puzzle: Puzzle, plan: Plan) -> Stage {
  table = MoveTable.new(puzzle, Rules.new(puzzle), plan.shape)
  :in_cells(table.layout.shape, halfway_layers(puzzle, (label, positions) => {
    words = positions.map(position => table.rules.packing.pack(position))
    var run = Run {}
    for cell in joined(
      words.filter(word => table.is_leading(word)).map(word => table.layout.cell_of(word))
    ) {
      var writer = Writer.new("work", "{label}-{cell.key}", 1, 1 << 20)
      writer.add_all([cell])
      run.pieces.append(writer.finish().pieces)
    }

    run
  }))
}

// Runs a command while things go wrong, and then again in another style, with every layer saved.
fn expect_to_resume(first: Command, next_style: Style) {
  expected = first.example.answer(first.route).output()
  stopped = simulate(() => first.run())
  expect expected.starts_with(stopped.stdout)
  expect stopped.exit_code != 0 or stopped.stdout == expected

  expect Command(first.example, next_style, first.route).run() == CommandResult { stdout: expected }
  expect work_files().keys().sorted() == ["work/checkpoint", "work/counts"]
}

test "a census resumes to the same answer, whatever stops it" with scenarios {
  set_time_limit(300s)
  example = each(Example.two_way, :one_way)
  (first, next_style) = each(
    (Command(example, :files), Style.held),
    (Command(example, :held), Style.files),
    (Command(example, :files, save_every: 1h), Style.files),
    (Command(example, :stretches), Style.files),
  )

  with_program(() => expect_to_resume(first, next_style))
}

test "a census that keeps two old layers resumes to the same answer" with scenarios {
  set_time_limit(300s)
  expect undo.undo_limit(Example.detour.puzzle()) == 2
  (style, next_style) = each((Style.files, Style.stretches), (Style.stretches, Style.held))
  with_program(() => expect_to_resume(Command(:detour, style), next_style))
}

test "a census that goes by trickles resumes to the same answer" with scenarios {
  set_time_limit(300s)
  (first, next_style) = each(
    (Command(:one_way, :trickles), Style.stretches),
    (Command(:with_goal, :trickles, route: true), Style.trickles),
  )

  with_program(() => expect_to_resume(first, next_style))
}

test "a census whose layers are shared by two workers resumes to the same answer" with scenarios {
  set_time_limit(300s)
  with_program(() => {
    leave_census(:detour, :parallel, _ => {})
    expect_to_resume(Command(:detour, :parallel), :held)
  })
}

test "a census with a goal or a route resumes to the same answer" with scenarios {
  set_time_limit(300s)
  (first, next_style) = each(
    (Command(:with_goal, :stretches), Style.held),
    (Command(:with_goal, :held, route: true), Style.stretches),
    (Command(:two_way, :stretches, route: true), Style.files),
    (Command(:one_way, :files, route: true, save_every: 1h), Style.held),
    (Command(:no_way, :held, route: true), Style.held),
    (Command(:restricted, :stretches, route: true), Style.files),
  )

  with_program(() => expect_to_resume(first, next_style))
}

test "a route survives a run without it, from any save" with scenarios {
  set_time_limit(120s)
  example = each(Example.two_way, :with_goal, :no_way)
  with_program(() => {
    folders = folders_of(Command(example, :held, route: true))
    tracing = folders.count(files => checkpoint_in(files).stage is :tracing(_, _, _))
    expect tracing == match example {
      :two_way => 3
      :with_goal => 2
      else => 0
    }

    for files in folders {
      replace_work_files(files)
      expect Command(example, :stretches).run() == example.answer().printed()
      expect work_files().keys().sorted() == ["work/checkpoint", "work/counts"]
      expect Command(example, :held, route: true).run() == example.answer(route: true).printed()
    }
  })
}

test "a folder begun without a route refuses one at any save, and is unchanged" with scenarios {
  set_time_limit(120s)
  with_program(() => {
    for files in folders_of(Command(:with_goal, :held)) {
      replace_work_files(files)
      refusal = Command(:with_goal, :held, route: true).run()
      expect refusal.stderr.contains("no_route") and refusal.stdout == "" and work_files() == files
    }
  })
}

test "a checkpoint is refused if it lacks a layer that a move may lead back to" with scenarios {
  with_program(() => {
    (example, is_needed) =
      each((Example.two_way, false), (Example.detour, true), (Example.one_way, true))
    leave_census(example, :held, (edit stage) => {
      if edit stage is :in_cells(_, layers) { layers.older.remove(0) }
    })

    resumed = Command(example, :held).run()
    if is_needed {
      expect resumed.exit_code == 1 and resumed.stderr.contains("Damaged")
    } else {
      expect resumed == example.answer().printed()
    }
  })
}

test "a checkpoint is refused if its cells have a shape that this puzzle's can't" with scenarios {
  with_program(() => {
    leave_census(:two_way, :held, (edit stage) => {
      if edit stage is :in_cells(shape, _) { shape = layout.any_shape }
    })

    resumed = Command(:two_way, :held).run()
    expect resumed.exit_code == 1 and resumed.stderr.contains("Damaged")
  })
}
