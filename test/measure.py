# Runs the built program under a memory limit, and checks that the whole process stays within it.
import collections
import ctypes
import os
import signal
import subprocess
import sys
import time

if sys.platform != "linux":
    with open(os.environ["SKIP_FILE"], "w") as reason:
        reason.write("it measures memory as Linux reports it")
    raise SystemExit

# A child's peak starts from its parent's size, and Python's is over 8M. So a shell starts the
# program, which waits until that shell has gone and this process has adopted it.
PR_SET_CHILD_SUBREAPER = 36
assert ctypes.CDLL(None).prctl(PR_SET_CHILD_SUBREAPER, 1, 0, 0, 0) == 0
START = 'exec 3<&0; { read -r _ <&3; exec "$@"; } > out 2> err & echo $!'

# Every limit and size is in bytes, as in 8 * M.
K = 1 << 10
M = 1 << 20

KILLED = -signal.SIGKILL

# `seconds` is the processor's time, which other work on the machine changes least.
Result = collections.namedtuple("Result", "code out err peak seconds")


# It has that many cores, whatever the machine has.
def census(puzzle, folder, limit, *options, cores=4, kill_after=None):
    command = [os.environ["PROGRAM"], puzzle, folder, "--memory", str(limit), *options]
    with subprocess.Popen(
        ["sh", "-c", START, "sh", *command],
        stdin=subprocess.PIPE,
        stdout=subprocess.PIPE,
        env={**os.environ, "STET_CORES": str(cores)},
    ) as shell:
        pid = int(shell.stdout.readline())
        shell.wait()

    start = time.monotonic()
    while (ending := os.wait4(pid, os.WNOHANG))[0] == 0:
        if kill_after and time.monotonic() - start > kill_after:
            os.kill(pid, signal.SIGKILL)
        time.sleep(0.002)

    peak, seconds = ending[2].ru_maxrss * K, ending[2].ru_utime + ending[2].ru_stime
    assert 0 < peak <= limit, f"{puzzle} in {folder} used {peak // K}K under a limit of {limit // K}K"
    with open("out") as out, open("err") as err:
        return Result(os.waitstatus_to_exitcode(ending[1]), out.read(), err.read(), peak, seconds)


def total_in(out):
    return int(out.split("\n   total ")[1].split()[0])


def write(name, text):
    with open(name, "w") as file:
        file.write(text)
    return name
