#!/usr/bin/env python3
# Has the built program find long routes, and routes through wide layers, within its memory limit.
# Each has to be legal and as short as is known, however the run is limited or stopped.
import os
import re
import shutil
import subprocess
import time

from measure import K, KILLED, M, census, write
from puzzle_text import numbered, puzzle_text, ring


# Plays a route under Hanoi's rule, from a tower on A to a tower on `end`, and returns its length.
def moves_in(out, disks, end, is_linked):
    tower = list(range(disks, 0, -1))
    stacks = {peg: [] for peg in "BCD"} | {"A": tower[:]}
    lines = out.split("\nA shortest route to the goal:\n")[1].splitlines()
    for number, line in enumerate(lines, 1):
        source, target = line[-6], line[-1]
        disk = stacks[source].pop()
        assert line == f"{number}. disk {disk}: {source} -> {target}" and is_linked(source, target)
        assert not stacks[target] or stacks[target][-1] > disk, line
        stacks[target].append(disk)
    assert stacks[end] == tower
    return len(lines)


def answer(puzzle, folder, limit, *options, cores=4):
    result = census(puzzle, folder, limit, *options, cores=cores)
    assert (result.code, result.err) == (0, ""), result.err
    assert sorted(os.listdir(folder)) == ["checkpoint", "counts"]
    return result.out


def fresh_answer(*arguments, **options):
    shutil.rmtree("work", ignore_errors=True)
    return answer(arguments[0], "work", *arguments[1:], **options)


# Returns the answer with its route.
def check(rules, goal, distance):
    puzzle = write("puzzle", rules + goal)
    plain = fresh_answer(write("plain", rules), 64 * M)
    with_goal = fresh_answer(puzzle, 8 * M)
    assert with_goal == plain + f"\nThe goal is at distance {distance}.\n"
    refusal = census(puzzle, "work", 8 * M, "--route")
    assert (refusal.code, refusal.out) == (2, "") and "--route" in refusal.err

    whole = fresh_answer(puzzle, 8 * M, "--route")
    assert whole.startswith(with_goal + "\nA shortest route")
    assert answer(puzzle, "work", 8 * M) == with_goal
    assert answer(puzzle, "work", 8 * M, "--route") == whole
    for limit, cores in [(32 * M, 4), (256 * M, 1), (256 * M, 3)]:
        assert fresh_answer(puzzle, limit, "--route", cores=cores) == whole

    # The kills come a little later each time, so they land in the search, the tracing and the printing.
    shutil.rmtree("work")
    for attempt in range(1, 1000):
        limit = [8 * M, 64 * M, 20 * M][attempt % 3]
        result = census(puzzle, "work", limit, "--route", "--save-every", "5ms", kill_after=0.01 * attempt)
        assert result.code in [0, KILLED] and whole.startswith(result.out), result.err
        if result.code == 0:
            break
    assert result.out == whole
    return whole


reve = check("pegs A B C D\ndisks 15\nlink all\n", "goal D all\n", 129)
assert "at distance 130, from the bottom up:\nA: 14 10 9 7\nB: 15 11 8 4\nC: 13\nD: 12 6 5 3 2 1\n" in reve
assert moves_in(reve, 15, "D", lambda a, b: a != b) == 129

line = check("pegs A B C\ndisks 13\nlink A <-> B <-> C\n", "goal C all\n", 3**13 - 1)
assert moves_in(line, 13, "C", lambda a, b: abs(ord(a) - ord(b)) == 1) == 1_594_322

# The route isn't piled up in memory while nobody reads it.
command = [os.environ["PROGRAM"], "puzzle", "work", "--memory", "8M", "--route"]
with subprocess.Popen(command, stdout=subprocess.PIPE, text=True) as process:
    assert "1. disk 1: A -> B\n" in process.stdout
    time.sleep(0.5)
    with open(f"/proc/{process.pid}/status") as status:
        assert int(re.search(r"VmHWM:\s*(\d+)", status.read())[1]) * K <= 8 * M
    process.kill()

# Its frontier is shared among the cores in stretches. The only shortest route is the well-known one.
hanoi = check("pegs A B C\ndisks 16\nlink all\n", "goal C all\n", 2**16 - 1)
assert moves_in(hanoi, 16, "C", lambda a, b: a != b) == 2**16 - 1

# Large puzzles need no more for a goal and a route than README.md gives for their census.
long_names = [name.ljust(256, "x") for name in numbered(64)]
for names, disks, links, limit, moves in [
    (long_names, 10, "link all", 8 * M, 19),
    (numbered(256), 3, "link all", 39 * M, 5),
    (numbered(10_000), 1, ring(numbered(10_000), "<->"), 95 * M, 5000),
]:
    goal = names[len(names) // 2]
    text = puzzle_text(names, disks, links, f"goal {goal} all")
    last = fresh_answer(write("puzzle", text), limit, "--route").splitlines()[-1]
    assert last.startswith(f"{moves}. disk 1: ") and last.endswith(f" -> {goal}")
