#!/usr/bin/env python3
# Draws puzzles with many thin layers, which have parked disks, hundreds of pegs, or a peg that disks
# can't leave. Under every limit, each has to print the same answer, in a time that goes by its number
# of positions. A larger limit mustn't be much slower than a smaller one.
import random
import shutil

from measure import census, write

SPARE_SECONDS = 1.5


def chain(rng, pegs):
    arrow, is_closed = rng.choice([(" -> ", True), (" <-> ", len(pegs) > 3)])
    return f"link {arrow.join(pegs + pegs[:is_closed])}\n"


# The parked disks are the smallest, or come just after a few that move. The top ones may move too.
def parked(rng):
    moving, count, smaller = 12, rng.randint(6, 9), rng.choice([0, 0, 1, 2])
    disks = moving + count
    start = f"start A {disks}..{smaller + count + 1} {' '.join(map(str, range(smaller, 0, -1)))}\n"
    aside = rng.choice(["", "link D <-> E\n", "link D -> E\n", f"link C <-> D for {disks}\n"])
    text = f"pegs A B C D E\ndisks {disks}\n{start}start D {smaller + count}..{smaller + 1}\n{aside}"
    return text + chain(rng, ["A", "B", "C"])


def many_pegs(rng):
    pegs = [f"P{peg}" for peg in range(rng.randint(500, 1000))]
    return f"pegs {' '.join(pegs)}\ndisks 2\n" + chain(rng, pegs)


def dead_end(rng):
    middle, last, trap = rng.sample("BCD", 3)
    return f"pegs A B C D\ndisks 13\nlink A <-> {middle} <-> {last}\nlink {rng.choice(['A', last])} -> {trap}\n"


# How to draw each kind, how many, the least limit in megabytes, and the microseconds for a position.
for draw, count, least_limit, allowed in [(parked, 8, 8, 5), (many_pegs, 4, 16, 5), (dead_end, 2, 8, 0.6)]:
    for seed in range(count):
        text, answers, times = draw(random.Random(seed)), set(), []
        for megabytes in [least_limit, 64, 256, 2048]:
            result = census(write("puzzle", text), "work", megabytes << 10, cores=1, kill_after=120)
            shutil.rmtree("work")
            answers.add(result.out)
            times.append(round(result.seconds, 2))
            took = f"{draw.__name__} {seed} took {times} s, the last with {megabytes}M"
            assert result.code == 0 and len(answers) == 1, took + result.err

            positions = int(result.out.split(" total ")[1].split()[0])
            assert result.seconds < SPARE_SECONDS + allowed * positions / 1e6, f"{took}, for {positions}"
            assert result.seconds < SPARE_SECONDS + 3 * min(times), took
