// A damaged file, or another census's, is refused and never turns into a wrong answer.
import crc
import server/scenarios
import ./page
import ./runs { Run }
import ./sample_censuses {
  Command, Example, Files, checkpoint_in, folders_of, replace_work_files, unfinished_files,
  with_program, work_files,
}

type Harm = changed | cut_short | emptied | removed | from_another_puzzle

// Makes these files of a census what a version from before the stamps would have written.
fn without_stamps(take files: Files, names: [Text]) -> Files {
  var saved = checkpoint_in(files)
  if edit saved.stage is :in_cells(_, layers) {
    remove_stamps(edit layers.frontier, names)
    for edit older in layers.older { remove_stamps(edit older.run, names) }
  }

  files["work/checkpoint"] = saved.encode()
  for name in names {
    edit pages = files["work/{name}"]
    for i in 0..pages.size / page.size {
      page.seal(edit pages.chunk(i, page.size), crc.crc32(0, name) +% u32(i))
    }
  }

  files
}

fn remove_stamps(edit run: Run, names: [Text]) {
  for edit piece in run.pieces {
    if names.has(piece.name) { piece.stamp = 0 }
  }
}

fn subsets(names: [Text]) -> List<List<Text>> {
  first = names.first() else return [[]]
  subsets(names[1..]).flat_map(rest => [rest, rest + [first]])
}

test "harm to any file of an unfinished census is refused" with scenarios {
  expected = Example.two_way.answer().output()
  with_program(() => {
    others = unfinished_files(:in_a_line)
    whole = unfinished_files(:two_way)
    expect whole.size == 4  // The checkpoint, the counts, the frontier and the layer before it.
    for harm in Harm.all {
      for path, contents in whole {
        var files = copy whole
        match harm {
          :changed => files[path][contents.size / 100] ^= 1
          :cut_short => files[path].truncate(contents.size / 2)
          :emptied => files[path].clear()
          :removed => _ = files.swap_remove(path)
          :from_another_puzzle => files[path] = others[path]
        }

        replace_work_files(files)
        resumed = Command(:two_way, :held).run()
        expect resumed.exit_code == 1 and expected.starts_with(resumed.stdout)
      }
    }
  })
}

test "harm to the part of a trail or a route that a save needs is refused" with scenarios {
  set_time_limit(120s)
  expected = Example.two_way.answer(route: true).output()
  with_program(() => {
    others = folders_of(Command(:in_a_line, :held, route: true))
    for save, whole in folders_of(Command(:two_way, :held, route: true)) {
      saved = checkpoint_in(whole)
      trail_size = saved.trail?.size else panic("it was begun with a route")
      for (path, size) in [
        ("work/counts", saved.counts.size),
        ("work/older-0.census", trail_size),
      ] {
        if size == 0 { continue }
        var harmed = List.filled(size + 3, whole)
        for at in 0..size { harmed[at][path][at] ^= 1 }
        harmed[size][path].truncate(size - 1)
        _ = harmed[size + 1].swap_remove(path)
        harmed[size + 2][path] = others[max(save, 2)][path]
        for files in harmed {
          if files.get(path)?.first_items(size) == whole[path][..size] { continue }
          replace_work_files(files)
          resumed = Command(:two_way, :held, route: true).run()
          expect resumed.exit_code == 1 and expected.starts_with(resumed.stdout)
        }
      }
    }
  })
}

test "no mix of run files, with stamps or without, gives a wrong count" with scenarios {
  expected = Example.two_way.answer().output()
  with_program(() => {
    others = unfinished_files(:in_a_line)
    whole = unfinished_files(:two_way)
    names: List<Text> = whole.keys()
      .filter(path => path.ends_with(".census"))
      .map(path => copy path.trim_prefix("work/"))
    for unstamped in subsets(names) {
      for foreign in [others, without_stamps(others, names)] {
        for swapped in subsets(names) {
          var files = without_stamps(whole, unstamped)
          for name in swapped { files["work/{name}"] = foreign["work/{name}"] }
          files["work/layer-9-0.census"] = copy "left over".bytes
          files["work/counts"].extend("9\n")
          replace_work_files(files)
          resumed = Command(:two_way, :held).run()
          expect expected.starts_with(resumed.stdout)
          expect resumed.exit_code != 0 or resumed.stdout == expected
          expect (resumed.exit_code == 0) == (unstamped + swapped).is_empty()
          expect resumed.stderr.contains("too_old") == not unstamped.is_empty()
          expect unstamped.is_empty() or (resumed.stdout == "" and work_files() == files)
        }
      }
    }
  })
}
