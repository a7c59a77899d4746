#!/usr/bin/env python3
# Counts puzzles whose positions would take about 400 MB as words. Under each limit, the whole
# process has to stay within it, and print the same answer.
from measure import KILLED, M, census, total_in, write

# The second has no interchangeable pegs, and the third has many layers, which are all kept.
PUZZLES = [
    ("pegs A B C D E F\ndisks 10\nlink all\n", 6**10),
    ("pegs A B C D E F\ndisks 10\nlink all\nstart A 10..5\nstart B 4\nstart C 3\nstart D 2\nstart E 1\n", 6**10),
    ("pegs A B C D E\ndisks 11\nlink A -> B -> C -> D -> E -> A\n", 5**11),
]


def check(name, text, total, limits, *options):
    results = [census(write(name, text), f"{name}-{limit // M}M", limit, *options) for limit in limits]
    for result in results:
        assert result.code == 0, result.err
        assert result.out == results[0].out and total_in(result.out) == total, result.out


for number, (text, total) in enumerate(PUZZLES):
    check(f"puzzle-{number}", text, total, [8 * M, 16 * M, 32 * M, 256 * M])

# This once went over 24M. Its layers outgrow their share, and each worker has the least that it can.
line = "pegs A B C D E F G H\ndisks 9\nlink A <-> B <-> C <-> D <-> E <-> F <-> G <-> H\n"
check("line", line, 8**9, [16 * M, 24 * M, 32 * M], "--save-every", "500ms")

# This went over 8M within a second. Ten of its pegs are interchangeable, so a window has many times
# more exits than cells. Its census is too long to finish here.
star = "pegs A B C D E F G H I J K L\ndisks 12\nstart A 12..9 7\nstart B 8 6..1\n"
star += "".join(f"link A <-> {peg}\n" for peg in "BCDEFGHIJKL")
result = census(write("star", star), "star-work", 8 * M, kill_after=4)
assert result.code == KILLED, result.err
