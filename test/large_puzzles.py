#!/usr/bin/env python3
# A puzzle that doesn't fit in the memory limit is refused, within that limit.
import os

from measure import KILLED, census, write

M = 1024


def pegs(count):
    return "pegs " + " ".join(f"P{peg + 1}" for peg in range(count)) + "\n"


def expect_refusal(puzzle, folder, kilobytes):
    result = census(puzzle, folder, kilobytes)
    assert (result.code, result.out) == (2, "") and "needs a larger --memory" in result.err, result


def expect_total(puzzle, folder, kilobytes, total):
    result = census(puzzle, folder, kilobytes)
    assert result.code == 0 and f"   total {total:14}\n" in result.out, result
    return result.out


small = write("small", "pegs A B C\ndisks 2\nlink all\n")
wide = write("wide", pegs(1000) + "disks 1\nlink all\n")
huge = write("huge", pegs(3000) + "disks 1\nlink all\n")
ring = write("ring", pegs(10_000) + "disks 1\nlink P10000"
             + "".join(f" <-> P{peg + 1}" for peg in range(10_000)))
wordy = write("wordy", "pegs A B C\ndisks 2\nlink all\n" + f"# {'x' * 61}\n" * (50 << 14))

for puzzle in [wide, huge, ring, wordy]:
    expect_refusal(puzzle, "work", 8 * M)
    assert not os.path.exists("work")

expect_total(small, "work", 8 * M, 9)
expect_total(wordy, "wordy-work", 256 * M, 9)
expect_total(ring, "ring-work", 256 * M, 10_000)

answer = "distance      positions\n       0              1\n       1            999\n"
answer += "   total           1000\n\nA farthest position, at distance 1, from the bottom up:\n"
answer += "P1:\nP2: 1\n" + "".join(f"P{peg}:\n" for peg in range(3, 1001))
assert expect_total(wide, "wide-work", 1024 * M, 1000) == answer
expect_refusal(wide, "wide-work", 8 * M)
assert expect_total(wide, "wide-work", 1024 * M, 1000) == answer

# The checkpoint has its own puzzle in it, which doesn't fit either.
result = census(small, "wide-work", 8 * M)
assert (result.code, result.out) == (2, "") and "a different puzzle" in result.err, result
with open("work/checkpoint", "a") as checkpoint:
    checkpoint.write("x" * (20 << 20))
result = census(small, "work", 8 * M)
assert (result.code, result.out) == (1, "") and "checkpoint is damaged" in result.err, result

# 64 pegs fit in the least limit, even if each link has a line and a comment of its own.
answer = "distance      positions\n       0              1\n       1             63\n"
answer += "       2           3906\n       3            126\n   total           4096\n\n"
answer += "A farthest position, at distance 3, from the bottom up:\n"
answer += "P1: 1\nP2: 2\n" + "".join(f"P{peg}:\n" for peg in range(3, 65))
pairs = [(a, b) for a in range(1, 65) for b in range(1, 65) if a != b]
listed = "".join(f"link P{a} -> P{b}  # a disk may go from peg {a} to peg {b}\n" for a, b in pairs)
for number, links in enumerate(["link all\n", listed]):
    puzzle = write("sixty-four", pegs(64) + "disks 2\n" + links)
    assert expect_total(puzzle, f"work-{number}", 8 * M, 4096) == answer

# Lists need no more memory, even on every link. 92 pegs have just over 8,192 links, so their tables
# have just doubled, and with a ring no two pegs are twins.
for count, disks, megabytes in [(64, 10, 8), (92, 9, 10), (256, 8, 39)]:
    ring_of_pegs = " -> ".join(f"P{peg % count + 1}" for peg in range(count + 1))
    puzzle = write("lists", pegs(count) + f"disks {disks}\nlink all for 1..{disks - 1}\nlink {ring_of_pegs}\n")
    for _ in range(2):
        result = census(puzzle, f"lists-{count}", megabytes * M, "--save-every", "100ms", kill_after=1)
        assert result.code == KILLED, result
    result = census(small, f"lists-{count}", 8 * M)
    assert (result.code, result.out) == (2, "") and "a different puzzle" in result.err, result

huge_list = write("huge-list", pegs(3000) + "disks 2\nlink all for 1\n")
expect_refusal(huge_list, "huge-list-work", 8 * M)

# A search that takes much of 8M leaves no room for a megabyte of text, even once that's freed.
busy = "pegs A B C\ndisks 12\noverhang 5\nlink all\n"
expect_refusal(write("busy", busy.ljust(1 << 20, "#")), "busy-work", 8 * M)
assert census(write("busy", busy.ljust(256 << 10, "#")), "busy-work", 8 * M, kill_after=3).code == KILLED
