#!/usr/bin/env python3
# Counts puzzles whose thin layers are scattered over many windows. Each takes a few seconds.
import hashlib
import shutil

from measure import census, write

RING = "link A -> B -> C -> A\n"
LINE = "link A <-> B <-> C\n"
PARKED = "pegs A B C D\ndisks 23\nstart A 23..10\nstart D 9..1\n"


def ring(pegs, disks):
    names = [str(peg + 1) for peg in range(pegs)]
    return f"pegs {' '.join(names)}\ndisks {disks}\nlink {' -> '.join(names)} -> 1\n"


# Each has a limit in megabytes, and the start of the MD5 of what the version before trickles printed.
PUZZLES = [
    (PARKED + RING, 256, "02b80e"),
    (PARKED + LINE, 256, "eea387"),
    ("pegs A B C D E\ndisks 21\nstart A 21..8\nstart D 7..1\nlink D <-> E\n" + RING, 256, "9e1f56"),
    (ring(200, 3), 2048, "8e55db"),
    (ring(2000, 2), 256, "10bde7"),
    ("pegs A B C D\ndisks 13\nlink C -> D\n" + LINE, 8, "04e090"),
]

for text, megabytes, digest in PUZZLES:
    result = census(write("puzzle", text), "work", megabytes << 10, kill_after=120)
    assert result.code == 0 and result.seconds < 30, f"{result.seconds:.0f} s for {text[:200]}"
    assert hashlib.md5(result.out.encode()).hexdigest().startswith(digest), text[:200]
    shutil.rmtree("work")
