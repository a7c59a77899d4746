#!/usr/bin/env python3
# Counts puzzles whose positions would take about 400 MB as words. Under each limit, the whole
# process has to stay within it, and print the same answer.
import measure

# The second has no interchangeable pegs, and the third has many layers, which are all kept.
PUZZLES = [
    ("pegs A B C D E F\ndisks 10\nlink all\n", 6**10),
    ("pegs A B C D E F\ndisks 10\nlink all\nstart A 10..5\nstart B 4\nstart C 3\nstart D 2\nstart E 1\n", 6**10),
    ("pegs A B C D E\ndisks 11\nlink A -> B -> C -> D -> E -> A\n", 5**11),
]


# Returns what the program printed.
def census(text, folder, megabytes, *options, kill_after=None):
    puzzle = measure.write("puzzle", text)
    result = measure.census(puzzle, folder, megabytes << 10, *options, kill_after=kill_after)
    assert result.code == (measure.KILLED if kill_after else 0), result.err
    return result.out


def check_answers(answers, total):
    assert len(answers) == 1, answers
    assert ["total", str(total)] in [line.split() for line in answers.pop().splitlines()]


for number, (text, total) in enumerate(PUZZLES):
    check_answers({census(text, f"work-{number}-{limit}", limit) for limit in [8, 16, 32, 256]}, total)

# This once went over 24M. Its layers outgrow their share, and each worker has the least that it can.
line = "pegs A B C D E F G H\ndisks 9\nlink A <-> B <-> C <-> D <-> E <-> F <-> G <-> H\n"
check_answers({census(line, f"line-{limit}", limit, "--save-every", "500ms") for limit in [16, 24, 32]}, 8**9)

# This went over 8M within a second. Ten of its pegs are interchangeable, so a window has many times
# more exits than cells. Its census is too long to finish here.
star = "pegs A B C D E F G H I J K L\ndisks 12\nstart A 12..9 7\nstart B 8 6..1\n"
census(star + "".join(f"link A <-> {peg}\n" for peg in "BCDEFGHIJKL"), "star", 8, kill_after=4)
