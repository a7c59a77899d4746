// Checks what the real main prints: the counts, a farthest position, a goal's distance and a route.
import server/scenarios { CommandResult, read_file_bytes, run_command }
import ./main { hanoi, hanoi_answer, with_puzzle }
import ./sample_answers { Answer }

fn expect_answer(puzzle: Str, options: Str, answer: Answer) {
  with_puzzle(puzzle, () => {
    expect run_command("puzzle work {options}") == answer.printed()
  })
}

// Counts and the farthest position

test "the Tower of Hanoi has the same census under any limit" with scenarios {
  expect_answer(hanoi, each("", "-m 8M", "--memory 1000G"), hanoi_answer)
}

test "the farthest position goes by the larger disks above a disk, then by its peg" with scenarios {
  puzzle = """
    pegs A B C
    disks 3
    overhang 2
    link A -> B -> C -> A
    start B 3
    start C 2 1
    """
  expect_answer(puzzle, "", Answer {
    counts: [1, 2, 4, 6, 9, 9, 11, 13, 5],
    farthest: ["A: 3", "B:", "C: 1 2"],
  })
}

test "a puzzle with no moves has one position" with scenarios {
  (puzzle, answer) = each(
    ("pegs A\ndisks 2", Answer { counts: [1], farthest: ["A: 2 1"] }),
    ("pegs A B\ndisks 2\nlink B -> A", Answer { counts: [1], farthest: ["A: 2 1", "B:"] }),
  )

  expect_answer(puzzle, "", answer)
}

// Its moves were once missed, where disk 5 is on disk 2, and so its census never ended.
test "a puzzle with a large overhang and gaps is counted to its end" with scenarios {
  puzzle = "pegs A B C D E\ndisks 6\noverhang 3\nlink all\ngaps 1 3 4 5 6"
  expect_answer(puzzle, "", Answer {
    counts: [1, 4, 16, 56, 212, 704, 2185, 5480, 10156, 11140, 5106, 940, 75],
    farthest: ["A: 3 6 5 4 1 2", "B:", "C:", "D:", "E:"],
  })
}

// Goals and routes

test "a goal's distance follows the census, and a finished folder prints it again" with scenarios {
  (goal, distance) = each(("goal A all", 0), ("goal A 3 2\ngoal C 1", 1), ("goal C all", 7))
  with_puzzle(hanoi + goal, () => {
    answer = Answer { ..hanoi_answer, goal: :at(distance) }.printed()
    for _ in 0..2 { expect run_command("puzzle work") == answer }
  })
}

test "a goal may be out of reach" with scenarios {
  puzzle = "pegs A B C\ndisks 2\nlink A -> B -> C\ngoal B all\n"
  expect_answer(puzzle, "", Answer {
    counts: [1, 1, 1, 1],
    farthest: ["A:", "B: 2", "C: 1"],
    goal: :out_of_reach,
  })
}

test "a route follows the goal, in just the runs that ask for it" with scenarios {
  answer = Answer {
    counts: [1, 4, 12, 32, 84, 232, 372, 920, 972, 408, 80, 8],
    farthest: ["A: 5 4 3 2 1", "B:", "C:", "D:", "E:"],
    goal: :at(8),
    route: "1:B>A 2:B>D 3:B>E 4:B>C 3:E>C 5:B>E 2:D>E 1:A>C",
  }

  with_puzzle("pegs A B C D E\ndisks 5\nlink all\nstart B all\ngoal E 5 2\ngoal C 4 3 1\n", () => {
    for _ in 0..2 {
      expect run_command("puzzle work --route") == answer.printed()
      expect run_command("puzzle work") == answer.without_route().printed()
    }
  })
}

test "with no goal, a route leads to the farthest position" with scenarios {
  puzzle = "pegs A B C D\ndisks 3\nlink A -> B -> C -> D -> A\n"
  expect_answer(puzzle, "--route --memory 8M --save-every 0s", Answer {
    counts: [1, 1, 1, 2, 1, 2, 3, 3, 4, 4, 4, 4, 5, 5, 5, 5, 4, 3, 3, 2, 1, 1],
    farthest: ["A:", "B:", "C:", "D: 3 2 1"],
    route: """
      1:A>B 1:B>C 1:C>D 2:A>B 2:B>C 3:A>B 1:D>A 2:C>D 1:A>B 2:D>A 1:B>C 1:C>D 3:B>C 2:A>B 1:D>A
      3:C>D 2:B>C 2:C>D 1:A>B 1:B>C 1:C>D
      """,
  })
}

test "a route obeys every kind of rule" with scenarios {
  puzzle = """
    pegs A B C siding
    disks 4
    link A -> B -> C -> A
    link C <-> siding
    overhang 1
    gaps 1..2
    peg siding holds 1..2
    goal B 3 4 2
    goal siding 1
    """
  expect_answer(puzzle, "--route", Answer {
    counts: [1, 1, 2, 3, 6, 7, 10, 12, 18, 20, 31, 36, 32, 26, 18, 6, 1],
    farthest: ["A: 3 4 2 1", "B:", "C:", "siding:"],
    goal: :at(9),
    route: "1:A>B 1:B>C 1:C>siding 2:A>B 2:B>C 3:A>B 4:A>B 2:C>A 2:A>B",
  })
}

test "a route of no moves is its heading, and a goal that's out of reach has none" with scenarios {
  (lines, added) = each(
    ("link all\ngoal A all", "\nA shortest route to the goal:\n"),
    ("link B -> A", "\nA shortest route to that position:\n"),
    ("link A -> B -> C\ngoal B all", ""),
  )

  with_puzzle("pegs A B C\ndisks 2\n{lines}", () => {
    answer = CommandResult { stdout: run_command("puzzle plain").stdout + added }
    for _ in 0..2 { expect run_command("puzzle work --route") == answer }
    expect read_file_bytes("work/older-0.census") is none
  })
}

test "a route obeys rules that are given in any order, and go past the largest disk"
    with scenarios {
  puzzle = """
    # The lines may come in any order.
    start mid 2 4
    peg right holds odd 8..64
    gaps 1 2 40

    link left <-> mid -> right -> left
    overhang 9  # past the largest disk
    start left 1 3 5
    disks 5
    pegs left mid right
    """
  expect_answer(puzzle, "--route", Answer {
    counts: [
      1, 2, 3, 4, 6, 3, 5, 6, 8, 7, 11, 12, 14, 14, 15, 14, 12, 10, 9, 5, 3, 2, 2, 4, 3, 2, 1,
    ],
    farthest: ["left: 1", "mid: 5 3 2 4", "right:"],
    route: """
      5:left>mid 3:left>mid 1:left>mid 1:mid>right 3:mid>right 5:mid>left 4:mid>left 2:mid>left
      3:right>left 1:right>left 1:left>mid 3:left>mid 2:left>mid 4:left>mid 5:left>mid 5:mid>right
      4:mid>left 2:mid>left 3:mid>left 5:right>left 1:mid>right 5:left>mid 3:left>mid 2:left>mid
      4:left>mid 1:right>left
      """,
  })
}

test "a position that fills the word and can't move has a route of no moves" with scenarios {
  puzzle = "pegs A B C D\ndisks 32\n"
  expect_answer(puzzle, "--route", Answer {
    counts: [1],
    farthest: ["A: {List.filled_by(32, i => "{32 - i}").join(" ")}", "B:", "C:", "D:"],
    route: "",
  })
}

// Links that carry only some disks

test "a disk that no link carries stays where it is" with scenarios {
  puzzle = "pegs A B C\ndisks 3\nlink all for 1..2\ngoal C all\n"
  expect_answer(puzzle, "--route", Answer {
    counts: [1, 2, 2, 4],
    farthest: ["A: 3 1", "B: 2", "C:"],
    goal: :out_of_reach,
  })
}

test "a link's lists add up, and the size rules still apply" with scenarios {
  puzzle = """
    pegs A B C D
    disks 4
    overhang 1
    gaps 1..2
    peg D holds 1..3
    link A <-> B <-> C <-> D
    link A <-> C for even
    link C <-> A for 1  # and the smallest
    """
  expect_answer(puzzle, "--route --save-every 0s", Answer {
    counts: [1, 2, 5, 10, 12, 19, 30, 36, 46, 45, 54, 20, 10, 1],
    farthest: ["A: 2 3", "B: 1", "C: 4", "D:"],
    route: "1:A>C 1:C>D 2:A>C 3:A>B 3:B>C 4:A>B 3:C>B 2:C>A 1:D>C 3:B>A 1:C>A 4:B>C 1:A>B",
  })
}

test "a peg may be called `for`" with scenarios {
  puzzle = """
    pegs A for C
    disks 3
    link A -> for -> C -> A
    link C <-> for for 2
    goal for all
    """
  expect_answer(puzzle, "--route", Answer {
    counts: [1, 1, 1, 1, 1, 2, 1, 1, 1, 1, 2, 2, 2, 1, 1, 1, 1, 1, 1, 2, 1, 1],
    farthest: ["A:", "for:", "C: 3 2 1"],
    goal: :at(11),
    route: "1:A>for 1:for>C 2:A>for 1:C>A 2:for>C 1:A>for 1:for>C 3:A>for 1:C>A 2:C>for 1:A>for",
  })
}

test "a shortcut may be for small disks and a large one" with scenarios {
  puzzle = """
    pegs A B C D
    disks 9
    link A <-> B <-> C <-> D
    link A <-> C for 1..4 8
    goal D all
    """
  expect_answer(puzzle, "--memory 8M", Answer {
    counts: [
      1, 2, 3, 7, 7, 14, 18, 21, 33, 46, 48, 35, 44, 48, 53, 62, 77, 72, 61, 78, 94, 108, 108, 132,
      158, 164, 162, 181, 200, 191, 197, 225, 249, 287, 306, 311, 345, 391, 464, 535, 619, 751, 872,
      1007, 1175, 1319, 1428, 1561, 1656, 1783, 1915, 2076, 2298, 2502, 2594, 2711, 2909, 3098,
      3335, 3577, 3788, 3959, 4232, 4384, 4480, 4499, 4666, 4773, 4902, 4978, 5106, 5077, 5133,
      5262, 5395, 5583, 5900, 6092, 6004, 6037, 5901, 5645, 5416, 5235, 5066, 4995, 4991, 4946,
      4763, 4623, 4322, 3904, 3554, 3235, 3012, 3035, 2945, 2865, 2890, 2849, 2775, 2694, 2529,
      2380, 2367, 2300, 2257, 2080, 1907, 1780, 1639, 1479, 1337, 1217, 1038, 781, 574, 442, 323,
      223, 182, 170, 153, 99, 71, 53, 45, 31, 19, 14, 10, 6, 2, 1,
    ],
    farthest: ["A:", "B:", "C:", "D: 9 8 7 6 5 4 3 2 1"],
    goal: :at(133),
  })
}

// Parked disks, and censuses with many thin layers

test "the top one of some parked disks may still move" with scenarios {
  puzzle = """
    pegs A B C D E
    disks 21
    link A -> B -> C -> A
    link D <-> E
    start A 21..19
    start D 18..1
    """
  expect_answer(puzzle, "--route", Answer {
    counts: [1, 2, 2, 2, 2, 3, 3, 2, 2, 2, 2, 2, 2, 3, 4, 4, 3, 2, 2, 3, 3, 2, 1],
    farthest: ["A:", "B:", "C: 21 20 19", "D: 18 17 16 15 14 13 12 11 10 9 8 7 6 5 4 3 2", "E: 1"],
    route: """
      1:D>E 19:A>B 19:B>C 20:A>B 19:C>A 20:B>C 19:A>B 19:B>C 21:A>B 19:C>A 19:A>B 20:C>A 19:B>C
      19:C>A 21:B>C 19:A>B 19:B>C 20:A>B 19:C>A 20:B>C 19:A>B 19:B>C
      """,
  })
}

test "smaller disks may land on parked ones" with scenarios {
  puzzle = """
    pegs A B C D
    disks 14
    link A -> B -> C -> A
    link C -> D
    start A 14 13 2 1
    start D 12..3
    goal B 14 13
    goal D 12..1
    """
  expect_answer(puzzle, "--route --memory 8M", Answer {
    counts: [
      1, 1, 1, 2, 2, 3, 3, 3, 4, 4, 4, 5, 4, 5, 6, 5, 5, 4, 4, 5, 4, 4, 4, 3, 3, 3, 2, 3, 1, 1, 1,
      1, 1, 1, 1, 2, 2, 2, 2, 2, 2, 3, 2, 3, 1, 1, 1, 1, 1, 1, 1, 2, 2, 2, 1, 1, 1, 2, 1, 1,
    ],
    farthest: ["A:", "B:", "C: 14 13 2 1", "D: 12 11 10 9 8 7 6 5 4 3"],
    goal: :at(14),
    route: """
      1:A>B 1:B>C 2:A>B 1:C>A 2:B>C 2:C>D 1:A>B 1:B>C 1:C>D 13:A>B 13:B>C 14:A>B 13:C>A 13:A>B
      """,
  })
}

test "a route leads to a goal that's hundreds of layers into the Tower of Hanoi" with scenarios {
  puzzle = "pegs A B C\ndisks 9\nlink all\ngoal C 9 8\ngoal A 7..1\n"
  expect_answer(puzzle, "--route", Answer {
    counts: List.filled_by(512, distance => 1 << u64(distance).count_ones()),
    farthest: ["A: 8 7 6 5 4 3 2 1", "B: 9", "C:"],
    goal: :at(384),
    route: """
      1:A>C 2:A>B 1:C>B 3:A>C 1:B>A 2:B>C 1:A>C 4:A>B 1:C>B 2:C>A 1:B>A 3:C>B 1:A>C 2:A>B 1:C>B
      5:A>C 1:B>A 2:B>C 1:A>C 3:B>A 1:C>B 2:C>A 1:B>A 4:B>C 1:A>C 2:A>B 1:C>B 3:A>C 1:B>A 2:B>C
      1:A>C 6:A>B 1:C>B 2:C>A 1:B>A 3:C>B 1:A>C 2:A>B 1:C>B 4:C>A 1:B>A 2:B>C 1:A>C 3:B>A 1:C>B
      2:C>A 1:B>A 5:C>B 1:A>C 2:A>B 1:C>B 3:A>C 1:B>A 2:B>C 1:A>C 4:A>B 1:C>B 2:C>A 1:B>A 3:C>B
      1:A>C 2:A>B 1:C>B 7:A>C 1:B>A 2:B>C 1:A>C 3:B>A 1:C>B 2:C>A 1:B>A 4:B>C 1:A>C 2:A>B 1:C>B
      3:A>C 1:B>A 2:B>C 1:A>C 5:B>A 1:C>B 2:C>A 1:B>A 3:C>B 1:A>C 2:A>B 1:C>B 4:C>A 1:B>A 2:B>C
      1:A>C 3:B>A 1:C>B 2:C>A 1:B>A 6:B>C 1:A>C 2:A>B 1:C>B 3:A>C 1:B>A 2:B>C 1:A>C 4:A>B 1:C>B
      2:C>A 1:B>A 3:C>B 1:A>C 2:A>B 1:C>B 5:A>C 1:B>A 2:B>C 1:A>C 3:B>A 1:C>B 2:C>A 1:B>A 4:B>C
      1:A>C 2:A>B 1:C>B 3:A>C 1:B>A 2:B>C 1:A>C 8:A>B 1:C>B 2:C>A 1:B>A 3:C>B 1:A>C 2:A>B 1:C>B
      4:C>A 1:B>A 2:B>C 1:A>C 3:B>A 1:C>B 2:C>A 1:B>A 5:C>B 1:A>C 2:A>B 1:C>B 3:A>C 1:B>A 2:B>C
      1:A>C 4:A>B 1:C>B 2:C>A 1:B>A 3:C>B 1:A>C 2:A>B 1:C>B 6:C>A 1:B>A 2:B>C 1:A>C 3:B>A 1:C>B
      2:C>A 1:B>A 4:B>C 1:A>C 2:A>B 1:C>B 3:A>C 1:B>A 2:B>C 1:A>C 5:B>A 1:C>B 2:C>A 1:B>A 3:C>B
      1:A>C 2:A>B 1:C>B 4:C>A 1:B>A 2:B>C 1:A>C 3:B>A 1:C>B 2:C>A 1:B>A 7:C>B 1:A>C 2:A>B 1:C>B
      3:A>C 1:B>A 2:B>C 1:A>C 4:A>B 1:C>B 2:C>A 1:B>A 3:C>B 1:A>C 2:A>B 1:C>B 5:A>C 1:B>A 2:B>C
      1:A>C 3:B>A 1:C>B 2:C>A 1:B>A 4:B>C 1:A>C 2:A>B 1:C>B 3:A>C 1:B>A 2:B>C 1:A>C 6:A>B 1:C>B
      2:C>A 1:B>A 3:C>B 1:A>C 2:A>B 1:C>B 4:C>A 1:B>A 2:B>C 1:A>C 3:B>A 1:C>B 2:C>A 1:B>A 5:C>B
      1:A>C 2:A>B 1:C>B 3:A>C 1:B>A 2:B>C 1:A>C 4:A>B 1:C>B 2:C>A 1:B>A 3:C>B 1:A>C 2:A>B 1:C>B
      9:A>C 1:B>A 2:B>C 1:A>C 3:B>A 1:C>B 2:C>A 1:B>A 4:B>C 1:A>C 2:A>B 1:C>B 3:A>C 1:B>A 2:B>C
      1:A>C 5:B>A 1:C>B 2:C>A 1:B>A 3:C>B 1:A>C 2:A>B 1:C>B 4:C>A 1:B>A 2:B>C 1:A>C 3:B>A 1:C>B
      2:C>A 1:B>A 6:B>C 1:A>C 2:A>B 1:C>B 3:A>C 1:B>A 2:B>C 1:A>C 4:A>B 1:C>B 2:C>A 1:B>A 3:C>B
      1:A>C 2:A>B 1:C>B 5:A>C 1:B>A 2:B>C 1:A>C 3:B>A 1:C>B 2:C>A 1:B>A 4:B>C 1:A>C 2:A>B 1:C>B
      3:A>C 1:B>A 2:B>C 1:A>C 7:B>A 1:C>B 2:C>A 1:B>A 3:C>B 1:A>C 2:A>B 1:C>B 4:C>A 1:B>A 2:B>C
      1:A>C 3:B>A 1:C>B 2:C>A 1:B>A 5:C>B 1:A>C 2:A>B 1:C>B 3:A>C 1:B>A 2:B>C 1:A>C 4:A>B 1:C>B
      2:C>A 1:B>A 3:C>B 1:A>C 2:A>B 1:C>B 6:C>A 1:B>A 2:B>C 1:A>C 3:B>A 1:C>B 2:C>A 1:B>A 4:B>C
      1:A>C 2:A>B 1:C>B 3:A>C 1:B>A 2:B>C 1:A>C 5:B>A 1:C>B 2:C>A 1:B>A 3:C>B 1:A>C 2:A>B 1:C>B
      4:C>A 1:B>A 2:B>C 1:A>C 3:B>A 1:C>B 2:C>A 1:B>A 8:B>C
      """,
  })
}

test "a puzzle with a peg that disks can't leave is counted with every layer saved" with scenarios {
  set_time_limit(120s)
  puzzle = "pegs A B C D\ndisks 6\nlink A <-> B <-> C\nlink C -> D\ngoal D all"
  expect_answer(puzzle, "--memory 8M --save-every 0s", Answer {
    counts: [
      1, 1, 1, 2, 2, 2, 2, 3, 3, 3, 4, 4, 4, 4, 4, 4, 4, 4, 4, 5, 5, 5, 6, 6, 6, 6, 7, 7, 7, 8, 8,
      8, 8, 8, 8, 8, 8, 8, 8, 8, 8, 8, 8, 8, 8, 8, 8, 8, 8, 8, 8, 8, 8, 8, 8, 9, 8, 8, 9, 9, 9, 9,
      10, 10, 10, 11, 11, 11, 11, 11, 11, 11, 11, 11, 12, 12, 12, 13, 13, 13, 13, 14, 14, 14, 15,
      15, 15, 15, 15, 15, 15, 14, 13, 12, 12, 12, 12, 12, 12, 12, 12, 12, 12, 11, 10, 10, 10, 9, 8,
      8, 8, 8, 8, 8, 8, 8, 8, 8, 8, 8, 8, 8, 8, 8, 8, 8, 8, 8, 8, 8, 8, 8, 8, 8, 8, 8, 8, 8, 8, 7,
      7, 7, 7, 6, 6, 6, 6, 6, 6, 6, 6, 6, 6, 6, 6, 5, 5, 5, 5, 5, 5, 5, 5, 6, 6, 6, 7, 7, 7, 7, 8,
      8, 8, 9, 9, 9, 9, 9, 9, 9, 9, 9, 10, 10, 10, 11, 11, 11, 11, 12, 12, 12, 13, 13, 13, 13, 13,
      13, 13, 13, 12, 11, 11, 11, 11, 11, 11, 11, 11, 11, 11, 11, 10, 10, 10, 10, 9, 9, 10, 10, 10,
      11, 11, 11, 11, 12, 12, 12, 13, 13, 13, 13, 13, 13, 13, 13, 13, 13, 13, 13, 14, 14, 14, 14,
      15, 15, 14, 14, 13, 12, 10, 9, 8, 7, 7, 7, 7, 7, 7, 7, 7, 7, 6, 5, 4, 4, 4, 4, 4, 4, 4, 4, 4,
      4, 4, 4, 4, 4, 4, 4, 4, 4, 4, 4, 4, 4, 4, 4, 4, 4, 4, 4, 4, 4, 4, 4, 4, 4, 3, 2, 2, 2, 2, 2,
      2, 2, 2, 2, 2, 2, 2, 2, 2, 2, 2, 2, 2, 2, 2, 2, 2, 2, 2, 2, 2, 2, 2, 2, 2, 2, 2, 2, 2, 2, 2,
      2, 2, 2, 2, 2, 2, 2, 2, 2, 2, 2, 2, 2, 2, 2, 2, 2, 2, 2, 2, 2, 2, 2, 2, 2, 2, 2, 2, 2, 2, 2,
      2, 2, 2, 2, 2, 2, 2, 2, 2, 2, 2, 2, 2, 2, 2, 2, 2, 2, 2, 2, 2, 2, 2, 2, 2, 2, 2, 2, 2, 2, 2,
      2, 2, 2, 2, 2, 2, 2, 2, 2, 1, 1, 1, 1, 1, 1, 1, 1, 1, 1, 1, 1, 1, 1, 1, 1, 1, 1, 1, 1, 1, 1,
      1, 1, 1, 1, 1, 1, 1, 1, 1, 1, 1, 1, 1, 1, 1, 1, 1, 1, 1, 1, 1, 1, 1, 1, 1, 1, 1, 1, 1, 1, 1,
      1, 1, 1, 1, 1, 1, 1, 1, 1, 1, 1, 1, 1, 1, 1, 1, 1, 1, 1, 1, 1, 1, 1, 1, 1, 1, 1, 1, 2, 2, 2,
      3, 3, 3, 3, 4, 4, 4, 5, 5, 5, 5, 5, 5, 5, 5, 5, 6, 6, 6, 7, 7, 7, 7, 8, 8, 8, 9, 9, 9, 9, 9,
      9, 9, 9, 8, 7, 7, 7, 7, 7, 7, 7, 7, 7, 7, 7, 6, 6, 6, 6, 5, 5, 6, 6, 6, 7, 7, 7, 7, 8, 8, 8,
      9, 9, 9, 9, 9, 9, 9, 9, 9, 9, 9, 9, 10, 10, 10, 10, 11, 11, 11, 11, 10, 9, 8, 7, 6, 5, 5, 5,
      5, 5, 5, 5, 5, 5, 5, 4, 3, 3, 3, 3, 3, 3, 3, 3, 3, 3, 3, 3, 3, 3, 3, 3, 3, 3, 3, 3, 3, 3, 3,
      3, 3, 3, 3, 3, 3, 3, 3, 3, 3, 3, 3, 2, 2, 2, 2, 2, 2, 2, 2, 2, 2, 2, 2, 2, 2, 2, 2, 2, 2, 2,
      2, 2, 2, 2, 2, 2, 2, 2, 3, 3, 3, 4, 4, 4, 4, 5, 5, 5, 6, 6, 6, 6, 6, 6, 6, 6, 6, 6, 6, 6, 7,
      7, 7, 7, 8, 8, 8, 9, 8, 7, 6, 6, 5, 4, 4, 4, 4, 4, 4, 4, 4, 4, 4, 4, 3, 3, 3, 3, 3, 3, 3, 3,
      3, 4, 4, 4, 5, 5, 5, 5, 6, 6, 6, 7, 7, 6, 5, 5, 5, 4, 4, 4, 5, 5, 5, 6, 6, 5, 3, 3, 2, 1, 1,
    ],
    farthest: ["A:", "B:", "C:", "D: 6 5 4 3 2 1"],
    goal: :at(734),
  })
}

test "a one-way ring of 200 pegs is counted under a large limit" with scenarios {
  set_time_limit(120s)
  names = List.filled_by(200, i => "{i + 1}")
  puzzle = "pegs {names.join(" ")}\ndisks 2\nlink {names.join(" -> ")} -> 1\n"
  expect_answer(puzzle, "--memory 2G", Answer {
    counts: [
      1, 1, 1, 2, 2, 3, 3, 4, 4, 5, 5, 6, 6, 7, 7, 8, 8, 9, 9, 10, 10, 11, 11, 12, 12, 13, 13, 14,
      14, 15, 15, 16, 16, 17, 17, 18, 18, 19, 19, 20, 20, 21, 21, 22, 22, 23, 23, 24, 24, 25, 25,
      26, 26, 27, 27, 28, 28, 29, 29, 30, 30, 31, 31, 32, 32, 33, 33, 34, 34, 35, 35, 36, 36, 37,
      37, 38, 38, 39, 39, 40, 40, 41, 41, 42, 42, 43, 43, 44, 44, 45, 45, 46, 46, 47, 47, 48, 48,
      49, 49, 50, 50, 51, 51, 52, 52, 53, 53, 54, 54, 55, 55, 56, 56, 57, 57, 58, 58, 59, 59, 60,
      60, 61, 61, 62, 62, 63, 63, 64, 64, 65, 65, 66, 66, 67, 67, 68, 68, 69, 69, 70, 70, 71, 71,
      72, 72, 73, 73, 74, 74, 75, 75, 76, 76, 77, 77, 78, 78, 79, 79, 80, 80, 81, 81, 82, 82, 83,
      83, 84, 84, 85, 85, 86, 86, 87, 87, 88, 88, 89, 89, 90, 90, 91, 91, 92, 92, 93, 93, 94, 94,
      95, 95, 96, 96, 97, 97, 98, 98, 99, 99, 100, 99, 100, 100, 100, 100, 100, 100, 100, 100, 100,
      100, 100, 100, 100, 100, 100, 100, 100, 100, 100, 100, 100, 100, 100, 100, 100, 100, 100, 100,
      100, 100, 100, 100, 100, 100, 100, 100, 100, 100, 100, 100, 100, 100, 100, 100, 100, 100, 100,
      100, 100, 100, 100, 100, 100, 100, 100, 100, 100, 100, 100, 100, 100, 100, 100, 100, 100, 100,
      100, 100, 100, 100, 100, 100, 100, 100, 100, 100, 100, 100, 100, 100, 100, 100, 100, 100, 100,
      100, 100, 100, 100, 100, 100, 100, 100, 100, 100, 100, 100, 100, 100, 100, 100, 100, 100, 100,
      100, 100, 100, 100, 100, 100, 100, 100, 100, 100, 100, 100, 100, 100, 100, 100, 100, 100, 100,
      100, 100, 100, 100, 100, 100, 100, 100, 100, 100, 100, 100, 100, 100, 100, 100, 100, 100, 100,
      100, 100, 100, 100, 100, 100, 100, 100, 100, 100, 100, 100, 100, 100, 100, 100, 100, 100, 100,
      100, 100, 100, 100, 100, 100, 100, 100, 100, 100, 100, 100, 100, 100, 100, 100, 100, 100, 100,
      100, 100, 100, 100, 100, 100, 100, 100, 100, 100, 100, 100, 100, 100, 100, 100, 100, 100, 100,
      100, 99, 99, 98, 98, 97, 97, 96, 96, 95, 95, 94, 94, 93, 93, 92, 92, 91, 91, 90, 90, 89, 89,
      88, 88, 87, 87, 86, 86, 85, 85, 84, 84, 83, 83, 82, 82, 81, 81, 80, 80, 79, 79, 78, 78, 77,
      77, 76, 76, 75, 75, 74, 74, 73, 73, 72, 72, 71, 71, 70, 70, 69, 69, 68, 68, 67, 67, 66, 66,
      65, 65, 64, 64, 63, 63, 62, 62, 61, 61, 60, 60, 59, 59, 58, 58, 57, 57, 56, 56, 55, 55, 54,
      54, 53, 53, 52, 52, 51, 51, 50, 50, 49, 49, 48, 48, 47, 47, 46, 46, 45, 45, 44, 44, 43, 43,
      42, 42, 41, 41, 40, 40, 39, 39, 38, 38, 37, 37, 36, 36, 35, 35, 34, 34, 33, 33, 32, 32, 31,
      31, 30, 30, 29, 29, 28, 28, 27, 27, 26, 26, 25, 25, 24, 24, 23, 23, 22, 22, 21, 21, 20, 20,
      19, 19, 18, 18, 17, 17, 16, 16, 15, 15, 14, 14, 13, 13, 12, 12, 11, 11, 10, 10, 9, 9, 8, 8, 7,
      7, 6, 6, 5, 5, 4, 4, 3, 3, 2, 2, 1, 1,
    ],
    farthest: names[..199].map(name => "{name}:") + ["200: 2 1"],
  })
}
