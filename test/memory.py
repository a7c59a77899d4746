#!/usr/bin/env python3
# Counts a puzzle whose positions would take 460 MB as words. Under each limit, the whole process
# has to stay within it, and print the same answer.
import os
import subprocess
import time

with open("puzzle", "w") as puzzle:
    puzzle.write("pegs A B C D E F\ndisks 10\nlink all\n")


# A child's ru_maxrss starts from its parent's, so this reads the high-water mark as it runs.
def peak_kilobytes(process):
    peak = 0
    while process.poll() is None:
        with open(f"/proc/{process.pid}/status") as status:
            peak = max([peak] + [int(line.split()[1]) for line in status if "VmHWM" in line])
        time.sleep(0.05)
    return peak


if not os.path.exists("/proc/self/status"):
    with open(os.environ["SKIP_FILE"], "w") as reason:
        reason.write("it measures memory through /proc")
    raise SystemExit

answers = set()
for megabytes in [8, 32, 256]:
    command = [os.environ["PROGRAM"], "puzzle", f"work-{megabytes}", "--memory", f"{megabytes}M"]
    process = subprocess.Popen(command, stdout=subprocess.PIPE, text=True)
    peak = peak_kilobytes(process)
    assert process.returncode == 0
    assert 0 < peak <= megabytes * 1024, f"it used {peak}K under a limit of {megabytes}M"
    answers.add(process.stdout.read())

assert len(answers) == 1, answers
assert ["total", str(6**10)] in [line.split() for line in answers.pop().splitlines()]
