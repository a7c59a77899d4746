// Checks which folders the real main takes or refuses, and what it leaves in them.
import file_details
import io
import server/scenarios { check_concurrent, read_file, read_file_bytes, run_command, write_file }
import ./main { expect_failure, hanoi, hanoi_answer, with_puzzle }
import ./sample_answers { Answer }

// The folder's name

test "a plain file is refused as a folder, and left as it is" with scenarios {
  with_puzzle(hanoi, () => {
    write_file("notes", "my notes\n")
    expect_failure("puzzle notes", 2, "notes isn't a folder")
    expect read_file("notes") == "my notes\n"
  })
}

test "`work/.` is made, resumed or refused as `work` is" with scenarios {
  with_puzzle("pegs A B C\ndisks 2\nlink all\ngoal C all\n", () => {
    answer = Answer {
      counts: [1, 2, 2, 4],
      farthest: ["A: 1", "B: 2", "C:"],
      goal: :at(3),
      route: "1:A>B 2:A>C 1:B>C",
    }

    expect run_command("puzzle work/. --route") == answer.printed()
    expect run_command("puzzle work --route") == answer.printed()
    expect run_command("puzzle work/.") == answer.without_route().printed()

    write_file("mine/notes.txt", "my notes\n")
    expect_failure("puzzle mine/.", 2, "mine/. isn't empty, and has no census in it")
  })
}

test "a folder that can't be made is reported" with scenarios {
  with_puzzle(hanoi, () => {
    result = run_command("puzzle puzzle/work")
    expect result.exit_code == 1 and result.stdout == "" and result.stderr.contains("puzzle/work")
  })
}

// Which census a folder resumes

test "a finished census is printed again, but only for the same puzzle" with scenarios {
  with_puzzle(hanoi, () => {
    expect run_command("puzzle work") == hanoi_answer.printed()
    write_file("puzzle", "pegs A B C\ndisks 3\nlink A <-> B <-> C")
    expect_failure("puzzle work", 2, "work has the census of a different puzzle")
    write_file("puzzle", "# The same rules\npegs A B C\ndisks 3\nlink C <-> B <-> A <-> C")
    expect run_command("puzzle work") == hanoi_answer.printed()
  })
}

test "a folder with another goal, or none, is a different puzzle's" with scenarios {
  (first, second) = each(("", "goal C all"), ("goal C all", ""), ("goal C all", "goal B all"))
  with_puzzle(hanoi + first, () => {
    answer = run_command("puzzle work")
    write_file("puzzle", hanoi + second)
    expect_failure("puzzle work", 2, "work has the census of a different puzzle")
    write_file("puzzle", hanoi + first.replace("all", "3 2 1"))
    expect answer.exit_code == 0 and run_command("puzzle work") == answer
  })
}

test "a shortcut for one disk is the same puzzle however it's written, but not for two"
    with scenarios {
  answer = Answer {
    counts: [1, 2, 2, 4, 2, 4, 2, 4, 2, 4],
    farthest: ["A: 3 2 1", "B:", "C:"],
    goal: :at(9),
    route: "1:B>C 2:B>A 1:C>A 3:B>C 1:A>C 2:A>B 1:C>A 2:B>C 1:A>C",
  }

  with_puzzle(
    "pegs A B C\ndisks 3\nlink A <-> B <-> C\nlink A <-> C for 1\nstart B all\ngoal C all\n",
    () => {
      expect run_command("puzzle work --route") == answer.printed()
      write_file(
        "puzzle",
        "pegs A B C\ndisks 3\nlink all for 1 7..9\nlink C <-> B <-> A for 3..2\nstart B all\ngoal C all\n",
      )
      expect run_command("puzzle work") == answer.without_route().printed()
      write_file(
        "puzzle",
        "pegs A B C\ndisks 3\nlink A <-> B <-> C\nlink A <-> C for 1..2\nstart B all\ngoal C all\n",
      )
      expect_failure("puzzle work", 2, "work has the census of a different puzzle")
    },
  )
}

test "a list of every disk is the same puzzle as no list, and a shorter one isn't" with scenarios {
  with_puzzle(hanoi, () => {
    expect run_command("puzzle work") == hanoi_answer.printed()
    write_file("puzzle", hanoi.replace("all", "all for 1..2"))
    expect_failure("puzzle work", 2, "work has the census of a different puzzle")
    write_file("puzzle", hanoi.replace("all", "all for 1..64"))
    expect run_command("puzzle work") == hanoi_answer.printed()
  })
}

test "a folder begun without a route refuses one, and is left as it is" with scenarios {
  with_puzzle(hanoi + each("", "goal A all"), () => {
    answer = run_command("puzzle work")
    write_file("work/layer-7-0.census", "left over")
    expect_failure(
      "puzzle work --route",
      2,
      "work was begun without --route, so start again with --route in an empty folder",
    )

    expect read_file("work/layer-7-0.census") == "left over"
    expect answer.exit_code == 0 and run_command("puzzle work") == answer
  })
}

// The user's files

test "the user's files are left alone" with scenarios {
  with_puzzle(hanoi, () => {
    expect_failure("puzzle .", 2, ". isn't empty, and has no census in it")
    expect read_file("checkpoint") is none

    expect run_command("puzzle work").exit_code == 0
    write_file("work/notes", "mine")
    expect run_command("puzzle work").exit_code == 0
    expect read_file("work/notes") == "mine" and read_file("puzzle") == hanoi
  })
}

test "the user's files are left alone even if their names end in .census" with scenarios {
  with_puzzle(hanoi, () => {
    expect run_command("puzzle work").exit_code == 0
    write_file("work/hanoi.census", hanoi)
    write_file("work/answer.census", hanoi_answer.output())
    expect run_command("work/hanoi.census work") == hanoi_answer.printed()
    expect read_file("work/hanoi.census") == hanoi
    expect read_file("work/answer.census") == hanoi_answer.output()
  })
}

test "a route takes no name of the user's, and is printed again on a full disk" with scenarios {
  with_puzzle(hanoi, () => {
    answer = run_command("puzzle work --route")
    for name in ["route", "trail", "moves"] { write_file("work/{name}", "mine") }
    scenarios.main_host().edit_disk(disk => { disk.free_bytes = 0 })
    expect answer.exit_code == 0 and run_command("puzzle work --route") == answer
    for name in ["route", "trail", "moves"] { expect read_file("work/{name}") == "mine" }
  })
}

// Damage and full disks

test "a damaged file is reported" with scenarios {
  with_puzzle(hanoi, () => {
    name = each("work/checkpoint", "work/counts")
    expect run_command("puzzle work").exit_code == 0
    write_file(name, "1\n")
    expect_failure("puzzle work", 1, "{name} is damaged")
  })
}

test "a file that was copied over the counts is refused whole" with scenarios {
  with_puzzle(hanoi, () => {
    expect run_command("puzzle work").exit_code == 0
    write_file("work/counts", hanoi_answer.output())
    expect_failure("puzzle work", 1, "work/counts is damaged")
    expect read_file("work/counts") == hanoi_answer.output()
  })
}

test "a long census with a route is printed again from its folder, until its counts are damaged"
    with scenarios {
  puzzle = """
    pegs A B C D
    disks 15
    link A -> B -> C -> A
    start A 15..10
    start D 9..1
    goal B 15..10
    goal D 9..1
    """
  answer = Answer {
    counts: [
      1, 1, 1, 1, 1, 2, 1, 1, 1, 1, 1, 1, 1, 2, 2, 2, 1, 1, 1, 2, 1, 1, 1, 1, 1, 1, 1, 2, 1, 1, 1,
      1, 1, 1, 1, 2, 2, 2, 2, 2, 2, 3, 2, 3, 1, 1, 1, 1, 1, 1, 1, 2, 2, 2, 1, 1, 1, 2, 1, 1, 1, 1,
      1, 1, 1, 2, 1, 1, 1, 1, 1, 1, 1, 2, 2, 2, 1, 1, 1, 2, 1, 1, 1, 1, 1, 1, 1, 2, 1, 1, 1, 1, 1,
      1, 1, 2, 2, 2, 2, 2, 2, 3, 2, 3, 2, 2, 2, 2, 2, 3, 2, 3, 3, 3, 2, 2, 2, 4, 3, 3, 1, 1, 1, 2,
      1, 1, 1, 1, 1, 1, 1, 2, 1, 1, 1, 1, 1, 1, 1, 2, 2, 2, 2, 2, 2, 3, 2, 3, 1, 1, 1, 1, 1, 1, 1,
      2, 2, 2, 1, 1, 1, 2, 1, 1, 1, 1, 1, 1, 1, 2, 1, 1, 1, 1, 1, 1, 1, 2, 2, 2, 1, 1, 1, 2, 1, 1,
      1, 1, 1, 1, 1, 2, 1, 1, 1, 1, 1, 1, 1, 2, 2, 2, 2, 2, 2, 3, 2, 3, 1, 1, 1, 1, 1, 1, 1, 2, 2,
      2, 1, 1, 1, 2, 1, 1, 1, 1, 1, 1, 1, 2, 1, 1, 1, 1, 1, 1, 1, 2, 2, 2, 1, 1, 1, 2, 1, 1, 1, 1,
      1, 1, 1, 2, 1, 1, 1, 1, 1, 1, 1, 2, 2, 2, 2, 2, 2, 3, 2, 3, 2, 2, 2, 2, 2, 3, 2, 3, 3, 3, 2,
      2, 2, 4, 3, 3, 2, 2, 2, 3, 2, 3, 2, 2, 2, 2, 2, 3, 2, 3, 3, 3, 2, 2, 2, 4, 3, 3, 3, 3, 3, 4,
      3, 5, 2, 2, 2, 2, 2, 2, 2, 4, 4, 4, 3, 3, 3, 5, 3, 4, 1, 1, 1, 1, 1, 1, 1, 2, 2, 2, 1, 1, 1,
      2, 1, 1, 1, 1, 1, 1, 1, 2, 1, 1, 1, 1, 1, 1, 1, 2, 2, 2, 1, 1, 1, 2, 1, 1, 1, 1, 1, 1, 1, 2,
      1, 1, 1, 1, 1, 1, 1, 2, 2, 2, 2, 2, 2, 3, 2, 3, 2, 2, 2, 2, 2, 3, 2, 3, 3, 3, 2, 2, 2, 4, 3,
      3, 1, 1, 1, 2, 1, 1, 1, 1, 1, 1, 1, 2, 1, 1, 1, 1, 1, 1, 1, 2, 2, 2, 2, 2, 2, 3, 2, 3, 1, 1,
      1, 1, 1, 1, 1, 2, 2, 2, 1, 1, 1, 2, 1, 1,
    ],
    farthest: ["A:", "B:", "C: 15 14 13 12 11 10", "D: 9 8 7 6 5 4 3 2 1"],
    goal: :at(327),
    route: """
      10:A>B 10:B>C 11:A>B 10:C>A 11:B>C 10:A>B 10:B>C 12:A>B 10:C>A 10:A>B 11:C>A 10:B>C 10:C>A
      12:B>C 10:A>B 10:B>C 11:A>B 10:C>A 11:B>C 10:A>B 10:B>C 13:A>B 10:C>A 10:A>B 11:C>A 10:B>C
      11:A>B 10:C>A 10:A>B 12:C>A 10:B>C 10:C>A 11:B>C 10:A>B 11:C>A 10:B>C 10:C>A 13:B>C 10:A>B
      10:B>C 11:A>B 10:C>A 11:B>C 10:A>B 10:B>C 12:A>B 10:C>A 10:A>B 11:C>A 10:B>C 10:C>A 12:B>C
      10:A>B 10:B>C 11:A>B 10:C>A 11:B>C 10:A>B 10:B>C 14:A>B 10:C>A 10:A>B 11:C>A 10:B>C 11:A>B
      10:C>A 10:A>B 12:C>A 10:B>C 10:C>A 11:B>C 10:A>B 10:B>C 12:A>B 10:C>A 10:A>B 11:C>A 10:B>C
      11:A>B 10:C>A 10:A>B 13:C>A 10:B>C 10:C>A 11:B>C 10:A>B 11:C>A 10:B>C 10:C>A 12:B>C 10:A>B
      10:B>C 11:A>B 10:C>A 10:A>B 12:C>A 10:B>C 10:C>A 11:B>C 10:A>B 11:C>A 10:B>C 10:C>A 14:B>C
      10:A>B 10:B>C 11:A>B 10:C>A 11:B>C 10:A>B 10:B>C 12:A>B 10:C>A 10:A>B 11:C>A 10:B>C 10:C>A
      12:B>C 10:A>B 10:B>C 11:A>B 10:C>A 11:B>C 10:A>B 10:B>C 13:A>B 10:C>A 10:A>B 11:C>A 10:B>C
      11:A>B 10:C>A 10:A>B 12:C>A 10:B>C 10:C>A 11:B>C 10:A>B 11:C>A 10:B>C 10:C>A 13:B>C 10:A>B
      10:B>C 11:A>B 10:C>A 11:B>C 10:A>B 10:B>C 12:A>B 10:C>A 10:A>B 11:C>A 10:B>C 10:C>A 12:B>C
      10:A>B 10:B>C 11:A>B 10:C>A 11:B>C 10:A>B 10:B>C 15:A>B 10:C>A 10:A>B 11:C>A 10:B>C 11:A>B
      10:C>A 10:A>B 12:C>A 10:B>C 10:C>A 11:B>C 10:A>B 10:B>C 12:A>B 10:C>A 10:A>B 11:C>A 10:B>C
      11:A>B 10:C>A 10:A>B 13:C>A 10:B>C 10:C>A 11:B>C 10:A>B 11:C>A 10:B>C 10:C>A 12:B>C 10:A>B
      10:B>C 11:A>B 10:C>A 11:B>C 10:A>B 10:B>C 13:A>B 10:C>A 10:A>B 11:C>A 10:B>C 11:A>B 10:C>A
      10:A>B 12:C>A 10:B>C 10:C>A 11:B>C 10:A>B 10:B>C 12:A>B 10:C>A 10:A>B 11:C>A 10:B>C 11:A>B
      10:C>A 10:A>B 14:C>A 10:B>C 10:C>A 11:B>C 10:A>B 11:C>A 10:B>C 10:C>A 12:B>C 10:A>B 10:B>C
      11:A>B 10:C>A 10:A>B 12:C>A 10:B>C 10:C>A 11:B>C 10:A>B 11:C>A 10:B>C 10:C>A 13:B>C 10:A>B
      10:B>C 11:A>B 10:C>A 11:B>C 10:A>B 10:B>C 12:A>B 10:C>A 10:A>B 11:C>A 10:B>C 10:C>A 12:B>C
      10:A>B 10:B>C 11:A>B 10:C>A 11:B>C 10:A>B 10:B>C 14:A>B 10:C>A 10:A>B 11:C>A 10:B>C 11:A>B
      10:C>A 10:A>B 12:C>A 10:B>C 10:C>A 11:B>C 10:A>B 10:B>C 12:A>B 10:C>A 10:A>B 11:C>A 10:B>C
      11:A>B 10:C>A 10:A>B 13:C>A 10:B>C 10:C>A 11:B>C 10:A>B 11:C>A 10:B>C 10:C>A 12:B>C 10:A>B
      10:B>C 11:A>B 10:C>A 11:B>C 10:A>B 10:B>C 13:A>B 10:C>A 10:A>B 11:C>A 10:B>C 11:A>B 10:C>A
      10:A>B 12:C>A 10:B>C 10:C>A 11:B>C 10:A>B 10:B>C 12:A>B 10:C>A 10:A>B 11:C>A 10:B>C 11:A>B
      10:C>A 10:A>B
      """,
  }

  with_puzzle(puzzle, () => {
    expect run_command("puzzle work --route -m 8M") == answer.printed()
    write_file("work/parked.census", puzzle)
    expect run_command("work/parked.census work") == answer.without_route().printed()
    write_file("work/counts", "1\n2\n")
    expect_failure("work/parked.census work --route", 1, "work/counts is damaged")
  })
}

test "a finished census clears out its leftovers and answers on a full disk" with scenarios {
  with_puzzle(hanoi, () => {
    expect run_command("puzzle work").exit_code == 0
    write_file("work/layer-7-0.census", "left over")
    scenarios.main_host().edit_disk(disk => { disk.free_bytes = 0 })
    expect run_command("puzzle work") == hanoi_answer.printed()
    expect read_file("work/layer-7-0.census") is none
  })
}

test "a finished census answers on a full disk even if its counts are hard-linked" with scenarios {
  with_puzzle(hanoi, () => {
    answer = run_command("puzzle work --route")
    counts = concat([read_file_bytes("work/counts") else [], each("", "9\n")])
    write_file("work/counts", counts)
    scenarios.main_host().run_function(() => {
      file_details.make_hard_link("work/counts", "linked") catch e { panic("{e}") }
    })

    scenarios.main_host().edit_disk(disk => { disk.free_bytes = 0 })
    expect answer.exit_code == 0 and run_command("puzzle work --route") == answer
    expect scenarios.main_host().run_function(() => io.read("linked") catch _ { [] }) == counts
  })
}

// Two commands at once

test "two commands on one folder take turns" with scenarios {
  with_puzzle("pegs A B C\ndisks 1\nlink all", () => {
    check_concurrent("puzzle work", "puzzle work", busy: ["in use by another census"])
  })
}

test "two commands that want a route from one folder take turns" with scenarios {
  with_puzzle("pegs A B C\ndisks 1\nlink all", () => {
    check_concurrent("puzzle work --route", "puzzle work --route", busy: [
      "in use by another census",
    ])
  })
}
