#!/usr/bin/env python3
# Counts the Tower of Hanoi with 23 disks under 32M on four cores, which takes some minutes. Its
# frontier keeps growing too wide for a stretch and then thin again, thousands of times.
# Usage: PROGRAM=tmp/main slow/long_memory.py
import os
import resource
import subprocess
import tempfile

with tempfile.TemporaryDirectory() as folder:
    with open(f"{folder}/puzzle", "w") as puzzle:
        puzzle.write("pegs A B C\ndisks 23\nlink all\n")

    command = [os.environ["PROGRAM"], f"{folder}/puzzle", f"{folder}/work", "--memory", "32M"]
    environment = {**os.environ, "STET_CORES": "4"}
    with subprocess.Popen(command, stdout=subprocess.PIPE, text=True, env=environment) as process:
        totals = [line.split() for line in process.stdout if "total" in line]

# That starts from Python's own size, which is far less.
peak = resource.getrusage(resource.RUSAGE_CHILDREN).ru_maxrss
print(f"{peak}K")
assert process.returncode == 0 and totals == [["total", str(3**23)]]
assert peak <= 32 * 1024
