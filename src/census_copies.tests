// A census never spoils a copy of its folder, even one that shares its files by hard links.
import file_details
import io
import sim
import server/scenarios
import ./sample_censuses {
  Command, Example, Files, folders_of, replace_work_files, unfinished_files, with_program,
  work_files,
}

// Reads each name in a folder, since `work_files` has a file under only one of its names.
fn files_in(folder: Path) -> Files {
  scenarios.main_host().run_function(() => {
    Map.of(io.list_names(folder), name => (name, io.read("{folder}/{name}"))) catch e {
      panic("{e}")
    }
  })
}

// Does what `cp -al work other` does, and returns the files.
fn link_to_other() -> Files {
  scenarios.main_host().run_function(() => {
    {
      io.make_folders("other")
      for name in io.list_names("work") {
        file_details.make_hard_link("work/{name}", "other/{name}")
      }

      io.sync_tree("other")
    } catch e {
      panic("{e}")
    }
  })

  files_in("other")
}

fn change_places() {
  scenarios.main_host().run_function(() => {
    _ = io.swap("work", "other") catch e { panic("{e}") }
  })
}

fn remove_other() {
  scenarios.main_host().run_function(() => io.remove_tree("other") catch e { panic("{e}") })
}

// Links a copy to these files, calls `first`, and then finishes the folder and its copy in turn.
fn expect_to_spare_a_copy(files: Files, route: Bool, first: fn()) {
  expected = Example.two_way.answer(route).printed()
  replace_work_files(files)
  linked = link_to_other()
  first()
  expect files_in("other") == linked
  expect Command(:two_way, :held, route).run() == expected and files_in("other") == linked

  finished = files_in("work")
  expect finished.keys() == ["checkpoint", "counts"]
  change_places()
  expect Command(:two_way, :files, route).run() == expected and files_in("other") == finished
  remove_other()
}

test "a folder leaves its hard-linked copy as it was, from any save" with scenarios {
  set_time_limit(120s)
  route = each(false, true)
  with_program(() => {
    for files in folders_of(Command(:two_way, :files, route)) {
      expect_to_spare_a_copy(files, route, () => {})
    }
  })
}

test "a folder leaves its hard-linked copy as it was, whatever stops it" with scenarios {
  set_time_limit(300s)
  route = each(false, true)
  with_program(() => {
    expect_to_spare_a_copy(unfinished_files(:two_way, route), route, () => {
      _ = simulate(() => Command(:two_way, :held, route).run())
    })
  })
}

// The one file that's being written at that moment may still grow in the copy.
test "a folder that's hard-linked while it runs has the answer, and so does its copy"
    with scenarios {
  set_time_limit(300s)
  expected = Example.two_way.answer(route: true).printed()
  with_program(() => {
    for operation in 1..10_000 {
      replace_work_files(Files())
      (result, paused) = sim.pause_at_file_operation(
        operation,
        1m,
        () => Command(:two_way, :held, route: true).run(),
        _ => {
          if work_files().has("work/checkpoint") { link_to_other() } else { Files() }
        },
      )

      linked = paused else break
      expect result == expected
      if linked.is_empty() { continue }
      expect files_in("other").count((name, contents) => contents != linked[name]) <= 1

      finished = files_in("work")
      change_places()
      expect Command(:two_way, :held, route: true).run() == expected
        and files_in("other") == finished
      remove_other()
    }
  })
}
