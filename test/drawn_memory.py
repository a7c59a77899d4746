#!/usr/bin/env python3
# Draws puzzle files that are large in any way, right or wrong, and finds the least limit under which
# each isn't refused for its size. Each also gets the folders of the earlier ones. Every run has to
# stay within its limit, as `census` checks.
# Usage: drawn_memory.py [FIRST_SEED COUNT]
import os
import random
import shutil
import subprocess
import sys

from measure import K, KILLED, M, census, write
from puzzle_text import ring

LEAST, MOST = 8 * M, 2**40 * M


def spread(rng, low, high):
    return round(low * (high / low) ** rng.random())


def draw_links(rng, names):
    count = len(names)
    kind = rng.choice(["none", "ring", "one way", "star", "drawn"] + 3 * ["all", "most"])
    if kind == "all":
        del names[600:]
        return ["link all"]
    if kind == "most":
        del names[264:]
        return [f"link {a} -> {b}" for a in names for b in names if a != b and rng.random() < 0.95]
    if kind == "star":
        return [f"link {names[0]} <-> {name}" for name in names[1:]]
    if kind == "drawn":
        return ["link {} -> {}".format(*rng.sample(names, 2)) for _ in range(8 * count)]
    return [] if kind == "none" else [ring(names, "<->" if kind == "ring" else "->")]


def draw_rules(rng, seed):
    count = rng.choice([64, spread(rng, 40, 300), spread(rng, 2, 5000)])
    names = [f"P{seed}.{peg}" for peg in range(count)]
    links = draw_links(rng, names)
    if rng.random() < 0.2:
        names.append("x" * spread(rng, 10_000, 1_000_000))
    overhang = rng.choice([0, 0, 1, 3])
    most_disks = 64 // ((len(names) - 1).bit_length() + overhang.bit_length())
    disks = rng.choice([1, 2, most_disks, most_disks, most_disks, 64])
    lines = ["pegs " + " ".join(names), f"disks {disks}", f"overhang {overhang}"] + links
    if rng.random() < 0.3:
        lines.append("gaps odd")

    # If few pegs hold the smallest disks, there are tables of their moves however many there are.
    if rng.random() < 0.5:
        smallest = rng.choice([1, 2, 3])
        lines += [f"peg {name} holds {smallest}..64" for name in names[rng.choice([2, 4, 64]):]]
    return names, lines


def padding(seed, size, names):
    a, b = names[:2]
    kinds = [
        ("", "# a comment\n"),
        ("", "\n"),
        ("", f"link {a} -> {b}\n"),
        (f"link {a}", f" <-> {b} -> {a}"),
        (f"peg {a} holds", " 1..64"),
        (f"start {a}", " 1..64"),
        ("pegs", " a"),
        ("", "a\n"),
        ("", "\x01"),
        (f"link {a} -> ", "\x01"),
        (f"peg {a} holds ", "\x01"),
    ]
    start, piece = kinds[seed // 2 % len(kinds)]
    return start + piece * (size // len(piece))


def draw(seed):
    rng = random.Random(seed)
    names, lines = draw_rules(rng, seed)
    extra = padding(seed, spread(rng, 300_000, 5_000_000), names) if seed % 2 else ""
    return write(f"puzzle-{seed}", "\n".join(lines + [extra]))


def is_refused(result):
    refused = "needs a larger --memory" in result.err
    assert not refused or (result.code, result.out) == (2, ""), result
    return refused


# The working folder has other files in it, so a puzzle that fits gets no further than that.
def fits(puzzle, limit, cores=4):
    return not is_refused(census(puzzle, ".", limit, cores=cores))


def fits_from_pipe(puzzle, limit):
    with subprocess.Popen(["sh", "-c", 'cat "$0" > pipe', puzzle]):
        return fits("pipe", limit)


# It searches in whole kilobytes.
def least_limit(puzzle):
    low, high = LEAST, MOST
    while low < high:
        middle = min((low + high) // 2 // K * K, 2 * low - LEAST)
        low, high = (low, middle) if fits(puzzle, middle) else (middle + K, high)
    return low


def check(puzzle, earlier_folders):
    least = least_limit(puzzle)
    assert fits(puzzle, least, cores=1) and fits_from_pipe(puzzle, least)
    if least > LEAST:
        assert is_refused(census(puzzle, "work", least - K, cores=1)) and not os.path.exists("work")
        assert not fits_from_pipe(puzzle, least - K)

    # The second run resumes the first. The third has just enough for several cores.
    results = [
        census(puzzle, folder, limit, "--save-every", "100ms", kill_after=0.7)
        for folder, limit in [("work", least), ("work", least), ("other", 4 * least)]
    ]
    longest = max((result.out for result in results), key=len)
    for result in results:
        assert result.code in [0, 2, KILLED] and not is_refused(result), result
        assert result.out == longest if result.code == 0 else longest.startswith(result.out)

    for folder in earlier_folders:
        assert census(puzzle, folder, least).code == 2
    if os.path.exists("work/checkpoint"):
        earlier_folders.append(shutil.move("work", f"work-of-{puzzle}"))
        assert census(write("small", "pegs A B\ndisks 1"), earlier_folders[-1], LEAST).code == 2
    for folder in ["work", "other"]:
        shutil.rmtree(folder, ignore_errors=True)
    print(puzzle, f"{least // K}K", [(result.code, f"{result.peak // K}K") for result in results], flush=True)


os.mkfifo("pipe")
first, count = map(int, sys.argv[1:]) if sys.argv[1:] else (0, 22)
earlier_folders = []
for seed in range(first, first + count):
    puzzle = draw(seed)
    check(puzzle, earlier_folders)
    os.remove(puzzle)

assert not fits("/dev/zero", LEAST)
