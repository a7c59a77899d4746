#!/usr/bin/env python3
# A puzzle that doesn't fit in the memory limit is refused, within that limit.
import os

from measure import K, KILLED, M, census, write
from puzzle_text import numbered, puzzle_text, ring_puzzle


def expect_refusal(puzzle, folder, limit):
    result = census(puzzle, folder, limit)
    assert (result.code, result.out) == (2, "") and "needs a larger --memory" in result.err, result


def expect_total(puzzle, folder, limit, total):
    result = census(puzzle, folder, limit)
    assert result.code == 0 and f"   total {total:14}\n" in result.out, result
    return result.out


small = write("small", "pegs A B C\ndisks 2\nlink all\n")
wide = write("wide", puzzle_text(numbered(1000), 1, "link all"))
huge = write("huge", puzzle_text(numbered(3000), 1, "link all"))
ring = write("ring", ring_puzzle(numbered(10_000), 1, "<->"))
wordy = write("wordy", "pegs A B C\ndisks 2\nlink all\n" + f"# {'x' * 61}\n" * (50 * M // 64))

for puzzle in [wide, huge, ring, wordy]:
    expect_refusal(puzzle, "work", 8 * M)
    assert not os.path.exists("work")

expect_total(small, "work", 8 * M, 9)
expect_total(wordy, "wordy-work", 256 * M, 9)
expect_total(ring, "ring-work", 256 * M, 10_000)

answer = "distance      positions\n       0              1\n       1            999\n"
answer += "   total           1000\n\nA farthest position, at distance 1, from the bottom up:\n"
answer += "P1:\nP2: 1\n" + "".join(f"P{peg}:\n" for peg in range(3, 1001))
assert expect_total(wide, "wide-work", 1024 * M, 1000) == answer
expect_refusal(wide, "wide-work", 8 * M)
assert expect_total(wide, "wide-work", 1024 * M, 1000) == answer

# The checkpoint has its own puzzle in it, which doesn't fit either.
result = census(small, "wide-work", 8 * M)
assert (result.code, result.out) == (2, "") and "a different puzzle" in result.err, result
with open("work/checkpoint", "a") as checkpoint:
    checkpoint.write("x" * (20 * M))
result = census(small, "work", 8 * M)
assert (result.code, result.out) == (1, "") and "checkpoint is damaged" in result.err, result

# 64 pegs fit in the least limit, even if each link has a line and a comment of its own.
answer = "distance      positions\n       0              1\n       1             63\n"
answer += "       2           3906\n       3            126\n   total           4096\n\n"
answer += "A farthest position, at distance 3, from the bottom up:\n"
answer += "P1: 1\nP2: 2\n" + "".join(f"P{peg}:\n" for peg in range(3, 65))
pairs = [(a, b) for a in range(1, 65) for b in range(1, 65) if a != b]
listed = "\n".join(f"link P{a} -> P{b}  # a disk may go from peg {a} to peg {b}" for a, b in pairs)
for number, links in enumerate(["link all", listed]):
    puzzle = write("sixty-four", puzzle_text(numbered(64), 2, links))
    assert expect_total(puzzle, f"work-{number}", 8 * M, 4096) == answer

# Lists need no more memory, even on every link. 92 pegs have just over 8,192 links, so their tables
# have just doubled, and with a ring no two pegs are twins.
for count, disks, limit in [(64, 10, 8 * M), (92, 9, 10 * M), (256, 8, 39 * M)]:
    puzzle = write("lists", ring_puzzle(numbered(count), disks, "->", f"link all for 1..{disks - 1}"))
    for _ in range(2):
        result = census(puzzle, f"lists-{count}", limit, "--save-every", "100ms", kill_after=1)
        assert result.code == KILLED, result
    result = census(small, f"lists-{count}", 8 * M)
    assert (result.code, result.out) == (2, "") and "a different puzzle" in result.err, result

huge_list = write("huge-list", puzzle_text(numbered(3000), 2, "link all for 1"))
expect_refusal(huge_list, "huge-list-work", 8 * M)

# A search that takes much of 8M leaves no room for a megabyte of text, even once that's freed.
busy = "pegs A B C\ndisks 12\noverhang 5\nlink all\n"
expect_refusal(write("busy", busy.ljust(1 * M, "#")), "busy-work", 8 * M)
assert census(write("busy", busy.ljust(256 * K, "#")), "busy-work", 8 * M, kill_after=3).code == KILLED
