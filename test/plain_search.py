#!/usr/bin/env python3
# Compares the built program's counts with a plain search that shares nothing with it, on drawn
# puzzles of up to 21 disks. So it tries the real sizes of cells and windows, and the vector code.
# A puzzle that's too large for the plain search is compared as far as that gets. If the program
# can finish it quickly, its route to a goal among those positions is compared too.
# Every third puzzle is tried again with lists of sizes on some links.
#
# To look further, give it a range of seeds: PROGRAM=tmp/main test/plain_search.py 1000 5000
import os
import random
import subprocess
import sys
import tempfile
from collections import namedtuple
from contextlib import closing
from itertools import islice

MAX_POSITIONS = 5000
MAX_POSITIONS_FOR_A_ROUTE = 10**8

# `only_for` has the sizes of each link that has a list.
Puzzle = namedtuple("Puzzle", "disks links overhang gaps holds start only_for", defaults=[{}])


def carries(puzzle, link, disk):
    return link not in puzzle.only_for or disk in puzzle.only_for[link]


def may_go_on(puzzle, disk, peg, stack):
    return disk in puzzle.holds[peg] and (
        not stack or (disk <= min(stack) + puzzle.overhang and abs(disk - stack[-1]) in puzzle.gaps)
    )


# Returns the first layers, and whether those are all of them. A layer has each position's preferred
# route, as (source, target, disk) from the last move back.
def plain_layers(puzzle):
    seen, layer, layers = set(), {puzzle.start: ()}, []
    while layer and len(seen) < MAX_POSITIONS:
        layers.append(layer)
        seen.update(layer)
        reached = {}
        for position, route in layer.items():
            for source, target in puzzle.links:
                if not position[source] or not carries(puzzle, (source, target), position[source][-1]):
                    continue
                if may_go_on(puzzle, position[source][-1], target, position[target]):
                    stacks = list(position)
                    stacks[source] = position[source][:-1]
                    stacks[target] = position[target] + position[source][-1:]
                    if tuple(stacks) not in seen:
                        longer = ((source, target, position[source][-1]),) + route
                        reached[tuple(stacks)] = min(longer, reached.get(tuple(stacks), longer))
        layer = reached
    return layers, not layer


def draw_links(rng, pegs):
    pairs = [(a, b) for a in range(pegs) for b in range(pegs) if a != b]
    ring = {(a, (a + 1) % pegs) for a in range(pegs)}
    some = set(rng.sample(pairs, pegs))
    star = {pair for pair in pairs if 0 in pair}
    return sorted(rng.choice([pairs, pairs, ring, ring | some, some | {(b, a) for a, b in some}, star]))


def draw_puzzle(rng):
    pegs = rng.choice([3, 3, 4, 4, 4, 5, 5, 6, 9])
    overhang = rng.choice([0, 0, 1, 2, 2, 3, 3, 4])
    most_disks = min(64 // ((pegs - 1).bit_length() + overhang.bit_length()), 21)
    disks = rng.randint(5, rng.choice([8, most_disks]))
    sizes = range(1, disks + 1)

    def most_sizes(chance):
        return set(rng.sample(sizes, disks * 3 // 4) if rng.random() < chance else sizes)

    # The small disks are kept out of the large ones' way. Any rule that the start breaks is loosened.
    gaps, holds = most_sizes(0.4), [most_sizes(0.15) for _ in range(pegs)]
    start, used_pegs, small_disks = [()] * pegs, rng.randint(1, pegs), rng.randrange(disks)
    for disk in sorted(sizes, key=lambda size: -size - rng.random() * (overhang + 1)):
        peg = 0 if disk <= small_disks else rng.randrange(used_pegs)
        holds[peg].add(disk)
        gaps.update(abs(disk - top) for top in start[peg][-1:])
        start[peg] += (disk,)
    return Puzzle(disks, draw_links(rng, pegs), overhang, gaps, holds, tuple(start))


# Gives lists to a few links, or to all those of one peg, which leaves the other pegs alike.
def with_lists(rng, puzzle):
    def sizes():
        small = range(1, rng.randint(1, puzzle.disks) + 1)
        return rng.choice([small, range(rng.randint(1, 2), 65, 2), rng.sample(range(1, 24), 16)])

    if rng.random() < 0.3:
        peg, shared = rng.randrange(len(puzzle.start)), sizes()
        return puzzle._replace(only_for={link: shared for link in puzzle.links if peg in link})
    only_for = {}
    for source, target in rng.sample(puzzle.links, rng.randint(1, 3)):
        only_for[source, target] = sizes()
        if rng.random() < 0.6:
            only_for[target, source] = only_for[source, target]
    return puzzle._replace(only_for=only_for)


def describe(puzzle, goal=()):
    def words(items):
        return " ".join(map(str, items))

    lines = [f"pegs {words(range(len(puzzle.start)))}", f"disks {puzzle.disks}"]
    lines += [f"overhang {puzzle.overhang}", f"gaps {words(puzzle.gaps)}"]
    lists = {link: f" for {words(sizes)}" for link, sizes in puzzle.only_for.items()}
    lines += [f"link {source} -> {target}{lists.get((source, target), '')}" for source, target in puzzle.links]
    lines += [f"peg {peg} holds {words(sizes)}" for peg, sizes in enumerate(puzzle.holds)]
    lines += [f"start {peg} {words(stack)}" for peg, stack in enumerate(puzzle.start) if stack]
    lines += [f"goal {peg} {words(stack)}" for peg, stack in enumerate(goal) if stack]
    return "\n".join(lines) + "\n"


# Yields each count as it's printed, and then "total".
def program_counts(puzzle, memory):
    with tempfile.TemporaryDirectory(dir=".") as folder:
        with open(f"{folder}/puzzle", "w") as file:
            file.write(describe(puzzle))
        command = [os.environ["PROGRAM"], f"{folder}/puzzle", f"{folder}/work", "--memory", memory]
        with subprocess.Popen(command, stdout=subprocess.PIPE, text=True) as process:
            try:
                for line in islice(process.stdout, 1, None):
                    distance, count = line.split()
                    yield distance if distance == "total" else int(count)
            finally:
                process.kill()


def check_route(seed, puzzle, memory, goal, route):
    with tempfile.TemporaryDirectory(dir=".") as folder:
        command = [os.environ["PROGRAM"], "/dev/stdin", f"{folder}/work", "--memory", memory, "--route"]
        text = describe(puzzle, goal)
        found = subprocess.run(command, input=text, stdout=subprocess.PIPE, text=True, check=True).stdout
    expected = f"\nThe goal is at distance {len(route)}.\n\nA shortest route to the goal:\n"
    for number, (source, target, disk) in enumerate(reversed(route), 1):
        expected += f"{number}. disk {disk}: {source} -> {target}\n"
    assert found.endswith(expected), f"seed {seed}, {memory}:\n{text}{found}\n{expected}"


def check(seed, rng, puzzle, memory):
    layers, is_whole = plain_layers(puzzle)
    expected = [len(layer) for layer in layers] + ["total"] * is_whole
    with closing(program_counts(puzzle, memory)) as printed:
        found = list(islice(printed, len(expected)))
    assert found == expected, f"seed {seed}, {memory}:\n{describe(puzzle)}{found}\n{expected}"
    if is_whole or (len(puzzle.start) * (puzzle.overhang + 1)) ** puzzle.disks <= MAX_POSITIONS_FOR_A_ROUTE:
        check_route(seed, puzzle, memory, *rng.choice(list(layers[-1].items())))


for seed in range(*map(int, sys.argv[1:] or [100])):
    rng = random.Random(seed)
    puzzle, memory = draw_puzzle(rng), rng.choice(["8M", "64M"])
    check(seed, rng, puzzle, memory)
    if seed % 3 == 0:
        check(seed, rng, with_lists(rng, puzzle), memory)
