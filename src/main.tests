// Runs the real main on a simulated machine, and checks which commands and puzzles it refuses.
// main_answers.tests and main_folders.tests use these helpers too.
import server/scenarios { CommandResult, read_file, read_file_bytes, run_command, write_file }
import ./sample_answers { Answer }

pub const hanoi = "pegs A B C\ndisks 3\nlink all\n"

pub const hanoi_answer = Answer {
  counts: [1, 2, 2, 4, 2, 4, 4, 8],
  farthest: ["A: 2 1", "B: 3", "C:"],
}

pub fn with_puzzle(text: Str, scene: fn()) {
  scenarios.run(main, autostart: false, files: [("puzzle", text)], scene)
}

pub fn expect_failure(arguments: Str, exit_code: u8, message: Str) {
  expect run_command(arguments) == CommandResult { exit_code, stderr: "census: {message}\n" }
}

test "a bad command or puzzle is refused" with scenarios {
  with_puzzle(hanoi, () => {
    expect run_command("--help").stdout.contains("usage")
    expect run_command("puzzle").exit_code == 2
    expect_failure("other work", 2, "other: no such file or folder")
    for size in ["8191K", "lots"] {
      expect_failure(
        "puzzle work -m {size}",
        2,
        "--memory takes a size of at least 8M, such as 64M or 2G",
      )
    }

    write_file("puzzle", "pegs A B\ndisks 3\nlink A -> C")
    expect_failure("puzzle work", 2, "puzzle:3: no peg is called `C`")
    write_file("puzzle", "pegs A B")
    expect_failure("puzzle work", 2, "puzzle: there's no `disks` line")
    write_file("puzzle", hanoi + "goal C 2 3 1\n")
    expect_failure(
      "puzzle work",
      2,
      "puzzle: the goal breaks the rules: disk 3 is too large to be above disk 2",
    )
    write_file("puzzle", "pegs A B C\ndisks 33")
    expect_failure("puzzle work", 2, "a position would take 66 bits, and a word has 64")
  })
}

test "an overhang's bits count toward the 64 of a position" with scenarios {
  with_puzzle("pegs A B C D\ndisks 22\noverhang 1\nlink all\n", () => {
    expect_failure("puzzle work", 2, "a position would take 66 bits, and a word has 64")
  })
}

test "a start that has a disk twice is refused" with scenarios {
  with_puzzle(hanoi + "start A 3 2\nstart B 2 1\n", () => {
    expect_failure("puzzle work", 2, "puzzle: the start has disk 2 2 times")
  })
}

test "a puzzle that needs more memory is refused, and its folder is left as it is" with scenarios {
  names = List.filled_by(100, i => "P{i}").join(" ")
  with_puzzle(each("pegs {names}\ndisks 1\nlink all", hanoi + "#".repeat(2 << 20)), () => {
    refusal = run_command("puzzle work -m 8M")
    expect refusal.exit_code == 2 and refusal.stdout == ""
    expect refusal.stderr.contains("puzzle needs a larger --memory")
    expect read_file_bytes("work/checkpoint") is none

    answer = run_command("puzzle work -m 16M")
    write_file("work/layer-7-0.census", "left over")
    expect run_command("puzzle work -m 8M") == refusal
    expect read_file("work/layer-7-0.census") == "left over"
    expect answer.exit_code == 0 and run_command("puzzle work -m 1G") == answer
  })
}

test "the least limit is the one that the README's rule gives" with scenarios {
  names = List.filled_by(100, i => "P{i.zero_pad(2)}").join(" ")
  text = "pegs {names}\ndisks 1\nlink all\n" + "#".repeat(each(0, 300_000))
  rules = 100 * 8192 + 300 * 32 + 9900 * 512
  least = (8 << 20) + rules - (3 << 20) + 4 * max(text.size - (256 << 10), 0)
  with_puzzle(text, () => {
    expect_failure(
      "puzzle work -m {least - 1}",
      2,
      "puzzle: the puzzle needs a larger --memory, of at least 11M",
    )

    expect run_command("puzzle work -m {least}").exit_code == 0
  })
}

test "a `for` with no sizes is refused, with its line's number" with scenarios {
  with_puzzle("pegs A B C\ndisks 3\nlink A <-> B\nlink B <-> C for\n", () => {
    expect_failure("puzzle work", 2, "puzzle:4: expected some sizes")
  })
}
