#!/usr/bin/env python3
# Draws puzzles with many thin layers, which have parked disks, hundreds of pegs, or a peg that disks
# can't leave. Under every limit, each has to print the same answer, in a time that goes by its number
# of positions. A larger limit mustn't be much slower than a smaller one.
import random
import shutil

from measure import M, census, total_in, write
from puzzle_text import chain, numbered, puzzle_text, ring

SPARE_SECONDS = 1.5


def draw_links(rng, pegs):
    arrow = rng.choice(["->", "<->"])
    return ring(pegs, arrow) if arrow == "->" or len(pegs) > 3 else chain(pegs, arrow)


# The parked disks are the smallest, or come just after a few that move. The top ones may move too.
def parked(rng):
    moving, count, smaller = 12, rng.randint(6, 9), rng.choice([0, 0, 1, 2])
    disks = moving + count
    start = f"start A {disks}..{smaller + count + 1} {' '.join(map(str, range(smaller, 0, -1)))}\n"
    aside = rng.choice(["", "link D <-> E\n", "link D -> E\n", f"link C <-> D for {disks}\n"])
    text = f"pegs A B C D E\ndisks {disks}\n{start}start D {smaller + count}..{smaller + 1}\n{aside}"
    return text + draw_links(rng, ["A", "B", "C"])


def many_pegs(rng):
    pegs = numbered(rng.randint(500, 1000))
    return puzzle_text(pegs, 2, draw_links(rng, pegs))


def dead_end(rng):
    middle, last, trap = rng.sample("BCD", 3)
    return f"pegs A B C D\ndisks 13\nlink A <-> {middle} <-> {last}\nlink {rng.choice(['A', last])} -> {trap}\n"


# How to draw each kind, how many, the least limit, and the microseconds for a position.
KINDS = [(parked, 8, 8 * M, 5), (many_pegs, 4, 16 * M, 5), (dead_end, 2, 8 * M, 0.6)]

for draw, count, least_limit, allowed in KINDS:
    for seed in range(count):
        text, answers, times = draw(random.Random(seed)), set(), []
        for limit in [least_limit, 64 * M, 256 * M, 2048 * M]:
            result = census(write("puzzle", text), "work", limit, cores=1, kill_after=120)
            shutil.rmtree("work")
            answers.add(result.out)
            times.append(round(result.seconds, 2))
            took = f"{draw.__name__} {seed} took {times} s, the last with {limit // M}M"
            assert result.code == 0 and len(answers) == 1, took + result.err

            positions = total_in(result.out)
            assert result.seconds < SPARE_SECONDS + allowed * positions / 1e6, f"{took}, for {positions}"
            assert result.seconds < SPARE_SECONDS + 3 * min(times), took
