// These tests run the real main on a simulated machine.
import crc
import file_details
import server/scenarios {
  CommandResult, check_concurrent, read_file, read_file_bytes, run_command, write_file,
}

const hanoi = "pegs A B C\ndisks 3\nlink all\n"

const hanoi_census = """
  distance      positions
         0              1
         1              2
         2              2
         3              4
         4              2
         5              4
         6              4
         7              8
     total             27

  A farthest position, at distance 7, from the bottom up:
  A: 2 1
  B: 3
  C:

  """

fn with_puzzle(text: Str, scene: fn()) {
  scenarios.run(main, autostart: false, files: [("puzzle", text)], scene)
}

fn expect_failure(arguments: Str, exit_code: u8, message: Str) {
  expect run_command(arguments) == CommandResult { exit_code, stderr: "census: {message}\n" }
}

test "the Tower of Hanoi" with scenarios {
  with_puzzle(hanoi, () => {
    expect run_command("puzzle work {each("", "-m 8M", "--memory 1000G")}")
      == CommandResult { stdout: hanoi_census }
  })
}

test "the farthest position goes by the larger disks above a disk, then by its peg" with scenarios {
  with_puzzle(
    "pegs A B C\ndisks 3\noverhang 2\nlink A -> B -> C -> A\nstart B 3\nstart C 2 1\n",
    () => {
      expect run_command("puzzle work").stdout == """
        distance      positions
               0              1
               1              2
               2              4
               3              6
               4              9
               5              9
               6             11
               7             13
               8              5
           total             60

        A farthest position, at distance 8, from the bottom up:
        A: 3
        B:
        C: 1 2

        """
    },
  )
}

test "a puzzle with no moves has one position" with scenarios {
  with_puzzle(each("pegs A\ndisks 2", "pegs A B\ndisks 2\nlink B -> A"), () => {
    expect run_command("puzzle work").stdout.contains(
      "total              1\n\nA farthest position, at distance 0, from the bottom up:\nA: 2 1\n"
    )
  })
}

test "a goal's distance follows the census, and a finished folder prints it again" with scenarios {
  (goal, distance) = each(("goal A all", 0), ("goal A 3 2\ngoal C 1", 1), ("goal C all", 7))
  with_puzzle(hanoi + goal, () => {
    answer = CommandResult { stdout: "{hanoi_census}\nThe goal is at distance {distance}.\n" }
    for _ in 0..2 { expect run_command("puzzle work") == answer }
  })
}

test "a goal may be out of reach" with scenarios {
  with_puzzle("pegs A B C\ndisks 2\nlink A -> B -> C\ngoal B all\n", () => {
    expect run_command("puzzle work") == CommandResult {
      stdout: """
        distance      positions
               0              1
               1              1
               2              1
               3              1
           total              4

        A farthest position, at distance 3, from the bottom up:
        A:
        B: 2
        C: 1

        The goal can't be reached.

        """,
    }
  })
}

test "a bad command or puzzle is refused" with scenarios {
  with_puzzle(hanoi, () => {
    expect run_command("--help").stdout.contains("usage")
    expect run_command("puzzle").exit_code == 2
    expect_failure("other work", 2, "other: no such file or folder")
    for size in ["8191K", "lots"] {
      expect_failure(
        "puzzle work -m {size}",
        2,
        "--memory takes a size of at least 8M, such as 64M or 2G",
      )
    }

    write_file("puzzle", "pegs A B\ndisks 3\nlink A -> C")
    expect_failure("puzzle work", 2, "puzzle:3: no peg is called `C`")
    write_file("puzzle", "pegs A B")
    expect_failure("puzzle work", 2, "puzzle: there's no `disks` line")
    write_file("puzzle", hanoi + "goal C 2 3 1\n")
    expect_failure(
      "puzzle work",
      2,
      "puzzle: the goal breaks the rules: disk 3 is too large to be above disk 2",
    )
    write_file("puzzle", "pegs A B C\ndisks 33")
    expect_failure("puzzle work", 2, "a position would take 66 bits, and a word has 64")
  })
}

test "a puzzle that needs more memory is refused, and its folder is left as it is" with scenarios {
  names = List.filled_by(100, i => "P{i}").join(" ")
  with_puzzle(each("pegs {names}\ndisks 1\nlink all", hanoi + "#".repeat(2 << 20)), () => {
    refusal = run_command("puzzle work -m 8M")
    expect refusal.exit_code == 2 and refusal.stdout == ""
    expect refusal.stderr.contains("puzzle needs a larger --memory")
    expect read_file_bytes("work/checkpoint") is none

    answer = run_command("puzzle work -m 16M")
    write_file("work/layer-7-0.census", "left over")
    expect run_command("puzzle work -m 8M") == refusal
    expect read_file("work/layer-7-0.census") == "left over"
    expect answer.exit_code == 0 and run_command("puzzle work -m 1G") == answer
  })
}

test "the least limit is the one that the README's rule gives" with scenarios {
  names = List.filled_by(100, i => "P{i.zero_pad(2)}").join(" ")
  text = "pegs {names}\ndisks 1\nlink all\n" + "#".repeat(each(0, 300_000))
  rules = 100 * 8192 + 300 * 32 + 9900 * 512
  least = (8 << 20) + rules - (3 << 20) + 4 * max(text.size - (256 << 10), 0)
  with_puzzle(text, () => {
    expect_failure(
      "puzzle work -m {least - 1}",
      2,
      "puzzle: the puzzle needs a larger --memory, of at least 11M",
    )

    expect run_command("puzzle work -m {least}").exit_code == 0
  })
}

test "a finished census is printed again, but only for the same puzzle" with scenarios {
  with_puzzle(hanoi, () => {
    expect run_command("puzzle work").stdout == hanoi_census
    write_file("puzzle", "pegs A B C\ndisks 3\nlink A <-> B <-> C")
    expect_failure("puzzle work", 2, "work has the census of a different puzzle")
    write_file("puzzle", "# The same rules\npegs A B C\ndisks 3\nlink C <-> B <-> A <-> C")
    expect run_command("puzzle work") == CommandResult { stdout: hanoi_census }
  })
}

test "a folder with another goal, or none, is a different puzzle's" with scenarios {
  (first, second) = each(("", "goal C all"), ("goal C all", ""), ("goal C all", "goal B all"))
  with_puzzle(hanoi + first, () => {
    answer = run_command("puzzle work")
    write_file("puzzle", hanoi + second)
    expect_failure("puzzle work", 2, "work has the census of a different puzzle")
    write_file("puzzle", hanoi + first.replace("all", "3 2 1"))
    expect answer.exit_code == 0 and run_command("puzzle work") == answer
  })
}

test "the user's files are left alone" with scenarios {
  with_puzzle(hanoi, () => {
    expect_failure("puzzle .", 2, ". isn't empty, and has no census in it")
    expect read_file("checkpoint") is none

    expect run_command("puzzle work").exit_code == 0
    write_file("work/notes", "mine")
    expect run_command("puzzle work").exit_code == 0
    expect read_file("work/notes") == "mine" and read_file("puzzle") == hanoi
  })
}

test "so are a puzzle and an answer that are named after the program" with scenarios {
  with_puzzle(hanoi, () => {
    expect run_command("puzzle work").exit_code == 0
    write_file("work/hanoi.census", hanoi)
    write_file("work/answer.census", hanoi_census)
    expect run_command("work/hanoi.census work") == CommandResult { stdout: hanoi_census }
    expect read_file("work/hanoi.census") == hanoi
    expect read_file("work/answer.census") == hanoi_census
  })
}

test "a damaged file is reported" with scenarios {
  with_puzzle(hanoi, () => {
    name = each("work/checkpoint", "work/counts")
    expect run_command("puzzle work").exit_code == 0
    write_file(name, "1\n")
    expect_failure("puzzle work", 1, "{name} is damaged")
  })
}

test "a file that was copied over the counts is refused whole" with scenarios {
  with_puzzle(hanoi, () => {
    expect run_command("puzzle work").exit_code == 0
    write_file("work/counts", hanoi_census)
    expect_failure("puzzle work", 1, "work/counts is damaged")
    expect read_file("work/counts") == hanoi_census
  })
}

test "a full disk doesn't keep it from clearing out its leftovers and answering" with scenarios {
  with_puzzle(hanoi, () => {
    expect run_command("puzzle work").exit_code == 0
    write_file("work/layer-7-0.census", "left over")
    scenarios.main_host().edit_disk(disk => { disk.free_bytes = 0 })
    expect run_command("puzzle work") == CommandResult { stdout: hanoi_census }
    expect read_file("work/layer-7-0.census") is none
  })
}

test "nor does a hard link to its counts, even if they've been added to" with scenarios {
  with_puzzle(hanoi, () => {
    answer = run_command("puzzle work --route")
    counts = concat([read_file_bytes("work/counts") else [], each("", "9\n")])
    write_file("work/counts", counts)
    scenarios.main_host().run_function(() => {
      file_details.make_hard_link("work/counts", "linked") catch e { panic("{e}") }
    })

    scenarios.main_host().edit_disk(disk => { disk.free_bytes = 0 })
    expect answer.exit_code == 0 and run_command("puzzle work --route") == answer
    expect scenarios.main_host().run_function(() => io.read("linked") catch _ { [] }) == counts
  })
}

test "a plain file is refused as a folder, and left as it is" with scenarios {
  with_puzzle(hanoi, () => {
    write_file("notes", "my notes\n")
    expect_failure("puzzle notes", 2, "notes isn't a folder")
    expect read_file("notes") == "my notes\n"
  })
}

test "`work/.` is made, resumed or refused as `work` is" with scenarios {
  with_puzzle("pegs A B C\ndisks 2\nlink all\ngoal C all\n", () => {
    census = answer_of([1, 2, 2, 4], """
      A farthest position, at distance 3, from the bottom up:
      A: 1
      B: 2
      C:

      The goal is at distance 3.

      """)
    moves = "1. disk 1: A -> B\n2. disk 2: A -> C\n3. disk 1: B -> C\n"
    whole = CommandResult { stdout: "{census.stdout}\nA shortest route to the goal:\n{moves}" }
    expect run_command("puzzle work/. --route") == whole
    expect run_command("puzzle work --route") == whole
    expect run_command("puzzle work/.") == census

    write_file("mine/notes.txt", "my notes\n")
    expect_failure("puzzle mine/.", 2, "mine/. isn't empty, and has no census in it")
  })
}

test "a folder that can't be made is reported" with scenarios {
  with_puzzle(hanoi, () => {
    result = run_command("puzzle puzzle/work")
    expect result.exit_code == 1 and result.stdout == "" and result.stderr.contains("puzzle/work")
  })
}

test "two commands on one folder take turns" with scenarios {
  with_puzzle("pegs A B C\ndisks 1\nlink all", () => {
    check_concurrent("puzzle work", "puzzle work", busy: ["in use by another census"])
  })
}

// Its moves were once missed, where disk 5 is on disk 2, and so its census never ended.
test "a large overhang with gaps" with scenarios {
  with_puzzle("pegs A B C D E\ndisks 6\noverhang 3\nlink all\ngaps 1 3 4 5 6", () => {
    expect run_command("puzzle work").stdout
      .contains("      12             75\n   total          36075\n")
  })
}

const five_pegs = "pegs A B C D E\ndisks 5\nlink all\nstart B all\ngoal E 5 2\ngoal C 4 3 1\n"

const five_pegs_census = """
  distance      positions
         0              1
         1              4
         2             12
         3             32
         4             84
         5            232
         6            372
         7            920
         8            972
         9            408
        10             80
        11              8
     total           3125

  A farthest position, at distance 11, from the bottom up:
  A: 5 4 3 2 1
  B:
  C:
  D:
  E:

  The goal is at distance 8.

  """

const five_pegs_route = """
  A shortest route to the goal:
  1. disk 1: B -> A
  2. disk 2: B -> D
  3. disk 3: B -> E
  4. disk 4: B -> C
  5. disk 3: E -> C
  6. disk 5: B -> E
  7. disk 2: D -> E
  8. disk 1: A -> C

  """

test "a route follows the goal, in just the runs that ask for it" with scenarios {
  with_puzzle(five_pegs, () => {
    for _ in 0..2 {
      expect run_command("puzzle work --route")
        == CommandResult { stdout: "{five_pegs_census}\n{five_pegs_route}" }
      expect run_command("puzzle work") == CommandResult { stdout: five_pegs_census }
    }
  })
}

test "with no goal, it leads to the farthest position" with scenarios {
  with_puzzle("pegs A B C D\ndisks 3\nlink A -> B -> C -> D -> A\n", () => {
    result = run_command("puzzle work --route --memory 8M --save-every 0s")
    expect result.exit_code == 0 and result.stdout.ends_with("""
      A farthest position, at distance 21, from the bottom up:
      A:
      B:
      C:
      D: 3 2 1

      A shortest route to that position:
      1. disk 1: A -> B
      2. disk 1: B -> C
      3. disk 1: C -> D
      4. disk 2: A -> B
      5. disk 2: B -> C
      6. disk 3: A -> B
      7. disk 1: D -> A
      8. disk 2: C -> D
      9. disk 1: A -> B
      10. disk 2: D -> A
      11. disk 1: B -> C
      12. disk 1: C -> D
      13. disk 3: B -> C
      14. disk 2: A -> B
      15. disk 1: D -> A
      16. disk 3: C -> D
      17. disk 2: B -> C
      18. disk 2: C -> D
      19. disk 1: A -> B
      20. disk 1: B -> C
      21. disk 1: C -> D

      """)
  })
}

test "a route obeys every kind of rule" with scenarios {
  puzzle = """
    pegs A B C siding
    disks 4
    link A -> B -> C -> A
    link C <-> siding
    overhang 1
    gaps 1..2
    peg siding holds 1..2
    goal B 3 4 2
    goal siding 1
    """
  with_puzzle(puzzle, () => {
    result = run_command("puzzle work --route")
    expect result.exit_code == 0 and result.stdout.ends_with("""
      A farthest position, at distance 16, from the bottom up:
      A: 3 4 2 1
      B:
      C:
      siding:

      The goal is at distance 9.

      A shortest route to the goal:
      1. disk 1: A -> B
      2. disk 1: B -> C
      3. disk 1: C -> siding
      4. disk 2: A -> B
      5. disk 2: B -> C
      6. disk 3: A -> B
      7. disk 4: A -> B
      8. disk 2: C -> A
      9. disk 2: A -> B

      """)
  })
}

test "a route of no moves is its heading, and a goal that's out of reach has none" with scenarios {
  (lines, added) = each(
    ("link all\ngoal A all", "\nA shortest route to the goal:\n"),
    ("link B -> A", "\nA shortest route to that position:\n"),
    ("link A -> B -> C\ngoal B all", ""),
  )

  with_puzzle("pegs A B C\ndisks 2\n{lines}", () => {
    answer = CommandResult { stdout: run_command("puzzle plain").stdout + added }
    for _ in 0..2 { expect run_command("puzzle work --route") == answer }
    expect read_file_bytes("work/older-0.census") is none
  })
}

test "a folder begun without a route refuses one, and is left as it is" with scenarios {
  with_puzzle(hanoi + each("", "goal A all"), () => {
    answer = run_command("puzzle work")
    write_file("work/layer-7-0.census", "left over")
    expect_failure(
      "puzzle work --route",
      2,
      "work was begun without --route, so start again with --route in an empty folder",
    )

    expect read_file("work/layer-7-0.census") == "left over"
    expect answer.exit_code == 0 and run_command("puzzle work") == answer
  })
}

test "a route takes no name of the user's, and is printed again on a full disk" with scenarios {
  with_puzzle(hanoi, () => {
    answer = run_command("puzzle work --route")
    for name in ["route", "trail", "moves"] { write_file("work/{name}", "mine") }
    scenarios.main_host().edit_disk(disk => { disk.free_bytes = 0 })
    expect answer.exit_code == 0 and run_command("puzzle work --route") == answer
    for name in ["route", "trail", "moves"] { expect read_file("work/{name}") == "mine" }
  })
}

test "two commands that want a route take turns too" with scenarios {
  with_puzzle("pegs A B C\ndisks 1\nlink all", () => {
    check_concurrent("puzzle work --route", "puzzle work --route", busy: [
      "in use by another census",
    ])
  })
}

// `rest` is what follows the table of counts.
fn answer_of(counts: [Int], rest: Str) -> CommandResult {
  var stdout = "distance      positions\n"
  for distance, count in counts {
    stdout.add("{"{distance}".pad_start(8)}{"{count}".pad_start(15)}\n")
  }

  CommandResult { stdout: "{stdout}   total{"{counts.sum()}".pad_start(15)}\n\n{rest}" }
}

test "a shortcut for one disk is the same puzzle however it's written, but not for two"
    with scenarios {
  counts = [1, 2, 2, 4, 2, 4, 2, 4, 2, 4]
  census = """
    A farthest position, at distance 9, from the bottom up:
    A: 3 2 1
    B:
    C:

    The goal is at distance 9.

    """

  route = """
    A shortest route to the goal:
    1. disk 1: B -> C
    2. disk 2: B -> A
    3. disk 1: C -> A
    4. disk 3: B -> C
    5. disk 1: A -> C
    6. disk 2: A -> B
    7. disk 1: C -> A
    8. disk 2: B -> C
    9. disk 1: A -> C

    """

  with_puzzle(
    "pegs A B C\ndisks 3\nlink A <-> B <-> C\nlink A <-> C for 1\nstart B all\ngoal C all\n",
    () => {
      expect run_command("puzzle work --route") == answer_of(counts, "{census}\n{route}")
      write_file(
        "puzzle",
        "pegs A B C\ndisks 3\nlink all for 1 7..9\nlink C <-> B <-> A for 3..2\nstart B all\ngoal C all\n",
      )
      expect run_command("puzzle work") == answer_of(counts, census)
      write_file(
        "puzzle",
        "pegs A B C\ndisks 3\nlink A <-> B <-> C\nlink A <-> C for 1..2\nstart B all\ngoal C all\n",
      )
      expect_failure("puzzle work", 2, "work has the census of a different puzzle")
    },
  )
}

test "a list of every disk is the same puzzle as no list, and a shorter one isn't" with scenarios {
  with_puzzle(hanoi, () => {
    expect run_command("puzzle work").stdout == hanoi_census
    write_file("puzzle", hanoi.replace("all", "all for 1..2"))
    expect_failure("puzzle work", 2, "work has the census of a different puzzle")
    write_file("puzzle", hanoi.replace("all", "all for 1..64"))
    expect run_command("puzzle work") == CommandResult { stdout: hanoi_census }
  })
}

test "a disk that no link carries stays where it is" with scenarios {
  counts = [1, 2, 2, 4]
  rest = """
    A farthest position, at distance 3, from the bottom up:
    A: 3 1
    B: 2
    C:

    The goal can't be reached.

    """

  with_puzzle("pegs A B C\ndisks 3\nlink all for 1..2\ngoal C all\n", () => {
    expect run_command("puzzle work --route") == answer_of(counts, rest)
  })
}

test "a link's lists add up, and the size rules still apply" with scenarios {
  counts = [1, 2, 5, 10, 12, 19, 30, 36, 46, 45, 54, 20, 10, 1]
  rest = """
    A farthest position, at distance 13, from the bottom up:
    A: 2 3
    B: 1
    C: 4
    D:

    A shortest route to that position:
    1. disk 1: A -> C
    2. disk 1: C -> D
    3. disk 2: A -> C
    4. disk 3: A -> B
    5. disk 3: B -> C
    6. disk 4: A -> B
    7. disk 3: C -> B
    8. disk 2: C -> A
    9. disk 1: D -> C
    10. disk 3: B -> A
    11. disk 1: C -> A
    12. disk 4: B -> C
    13. disk 1: A -> B

    """

  puzzle = """
    pegs A B C D
    disks 4
    overhang 1
    gaps 1..2
    peg D holds 1..3
    link A <-> B <-> C <-> D
    link A <-> C for even
    link C <-> A for 1  # and the smallest
    """
  with_puzzle(puzzle, () => {
    expect run_command("puzzle work --route --save-every 0s") == answer_of(counts, rest)
  })
}

test "a peg may be called `for`" with scenarios {
  counts = [1, 1, 1, 1, 1, 2, 1, 1, 1, 1, 2, 2, 2, 1, 1, 1, 1, 1, 1, 2, 1, 1]
  rest = """
    A farthest position, at distance 21, from the bottom up:
    A:
    for:
    C: 3 2 1

    The goal is at distance 11.

    A shortest route to the goal:
    1. disk 1: A -> for
    2. disk 1: for -> C
    3. disk 2: A -> for
    4. disk 1: C -> A
    5. disk 2: for -> C
    6. disk 1: A -> for
    7. disk 1: for -> C
    8. disk 3: A -> for
    9. disk 1: C -> A
    10. disk 2: C -> for
    11. disk 1: A -> for

    """

  with_puzzle(
    "pegs A for C\ndisks 3\nlink A -> for -> C -> A\nlink C <-> for for 2\ngoal for all\n",
    () => {
      expect run_command("puzzle work --route") == answer_of(counts, rest)
    },
  )
}

test "a shortcut may be for small disks and a large one" with scenarios {
  counts = [
    1, 2, 3, 7, 7, 14, 18, 21, 33, 46, 48, 35, 44, 48, 53, 62, 77, 72, 61, 78, 94, 108, 108, 132,
    158, 164, 162, 181, 200, 191, 197, 225, 249, 287, 306, 311, 345, 391, 464, 535, 619, 751, 872,
    1007, 1175, 1319, 1428, 1561, 1656, 1783, 1915, 2076, 2298, 2502, 2594, 2711, 2909, 3098, 3335,
    3577, 3788, 3959, 4232, 4384, 4480, 4499, 4666, 4773, 4902, 4978, 5106, 5077, 5133, 5262, 5395,
    5583, 5900, 6092, 6004, 6037, 5901, 5645, 5416, 5235, 5066, 4995, 4991, 4946, 4763, 4623, 4322,
    3904, 3554, 3235, 3012, 3035, 2945, 2865, 2890, 2849, 2775, 2694, 2529, 2380, 2367, 2300, 2257,
    2080, 1907, 1780, 1639, 1479, 1337, 1217, 1038, 781, 574, 442, 323, 223, 182, 170, 153, 99, 71,
    53, 45, 31, 19, 14, 10, 6, 2, 1,
  ]
  rest = """
    A farthest position, at distance 133, from the bottom up:
    A:
    B:
    C:
    D: 9 8 7 6 5 4 3 2 1

    The goal is at distance 133.

    """

  with_puzzle(
    "pegs A B C D\ndisks 9\nlink A <-> B <-> C <-> D\nlink A <-> C for 1..4 8\ngoal D all\n",
    () => {
      expect run_command("puzzle work --memory 8M") == answer_of(counts, rest)
    },
  )
}

test "a `for` with no sizes is refused, with its line's number" with scenarios {
  with_puzzle("pegs A B C\ndisks 3\nlink A <-> B\nlink B <-> C for\n", () => {
    expect_failure("puzzle work", 2, "puzzle:4: expected some sizes")
  })
}

// The answer is too long to write out, so `checksum` is the CRC-32 of all of it.
fn expect_long_answer(text: Str, options: Str, parts: [Str], checksum: u32) {
  with_puzzle(text, () => {
    result = run_command("puzzle work {options}")
    expect result.exit_code == 0 and parts.all(part => result.stdout.contains(part))
    expect crc.crc32(0, result.stdout) == checksum
  })
}

test "the top one of some parked disks may still move" with scenarios {
  text = """
    pegs A B C D E
    disks 21
    link A -> B -> C -> A
    link D <-> E
    start A 21..19
    start D 18..1
    """
  parts: [Str; 3] = ["total             54\n", "\n1. disk 1: D -> E\n", "\n22. disk 19: B -> C\n"]
  expect_long_answer(text, "--route", parts, 0xeaacecd0)
}

test "smaller disks may land on parked ones" with scenarios {
  text = """
    pegs A B C D
    disks 14
    link A -> B -> C -> A
    link C -> D
    start A 14 13 2 1
    start D 12..3
    goal B 14 13
    goal D 12..1
    """
  parts: [Str; 3] = [
    "total            144\n",
    "The goal is at distance 14.",
    "\n6. disk 2: C -> D\n",
  ]
  expect_long_answer(text, "--route --memory 8M", parts, 0x3e5c56a8)
}

test "a peg that disks can't leave, with every layer saved" with scenarios {
  set_time_limit(120s)
  text = """
    pegs A B C D
    disks 6
    link A <-> B <-> C
    link C -> D
    goal D all
    """
  parts: [Str; 2] = ["total           4096\n", "The goal is at distance 734."]
  expect_long_answer(text, "--memory 8M --save-every 0s", parts, 0x6495154b)
}

test "a long one-way ring" with scenarios {
  set_time_limit(120s)
  names = List.filled_by(200, i => "{i + 1}")
  text = "pegs {names.join(" ")}\ndisks 2\nlink {names.join(" -> ")} -> 1\n"
  parts: [Str; 2] = ["total          40000\n", "\n200: 2 1\n"]
  expect_long_answer(text, "--memory 2G", parts, 0xc5f9f08b)
}
