#!/usr/bin/env python3
# Counts puzzles whose positions would take about 400 MB as words. Under each limit, the whole
# process has to stay within it, and print the same answer.
import os
import subprocess
import time

# The second has no interchangeable pegs, and the third has many layers, which are all kept.
PUZZLES = [
    ("pegs A B C D E F\ndisks 10\nlink all\n", 6**10),
    ("pegs A B C D E F\ndisks 10\nlink all\nstart A 10..5\nstart B 4\nstart C 3\nstart D 2\nstart E 1\n", 6**10),
    ("pegs A B C D E\ndisks 11\nlink A -> B -> C -> D -> E -> A\n", 5**11),
]


# A child's ru_maxrss starts from its parent's, so this reads the high-water mark as it runs.
def peak_kilobytes(process):
    peak = 0
    while process.poll() is None:
        with open(f"/proc/{process.pid}/status") as status:
            peak = max([peak] + [int(line.split()[1]) for line in status if "VmHWM" in line])
        time.sleep(0.005)
    return peak


if not os.path.exists("/proc/self/status"):
    with open(os.environ["SKIP_FILE"], "w") as reason:
        reason.write("it measures memory through /proc")
    raise SystemExit

for number, (text, total) in enumerate(PUZZLES):
    with open("puzzle", "w") as puzzle:
        puzzle.write(text)

    answers = set()
    for megabytes in [8, 16, 32, 256]:
        folder = f"work-{number}-{megabytes}"
        command = [os.environ["PROGRAM"], "puzzle", folder, "--memory", f"{megabytes}M"]
        with open("out", "w") as out:
            process = subprocess.Popen(command, stdout=out)
        peak = peak_kilobytes(process)
        assert process.returncode == 0
        assert 0 < peak <= megabytes * 1024, f"{folder} used {peak}K under a limit of {megabytes}M"
        with open("out") as out:
            answers.add(out.read())

    assert len(answers) == 1, answers
    assert ["total", str(total)] in [line.split() for line in answers.pop().splitlines()]
