#!/usr/bin/env python3
# Counts puzzles whose thin layers are scattered over many windows. Each takes a few seconds.
import hashlib
import shutil

from measure import M, census, write
from puzzle_text import numbered, ring_puzzle

RING = "link A -> B -> C -> A\n"
LINE = "link A <-> B <-> C\n"
PARKED = "pegs A B C D\ndisks 23\nstart A 23..10\nstart D 9..1\n"

# Each has a limit, and the start of the MD5 of what the version before trickles printed.
PUZZLES = [
    (PARKED + RING, 256 * M, "02b80e"),
    (PARKED + LINE, 256 * M, "eea387"),
    ("pegs A B C D E\ndisks 21\nstart A 21..8\nstart D 7..1\nlink D <-> E\n" + RING, 256 * M, "9e1f56"),
    (ring_puzzle(numbered(200, prefix=""), 3, "->"), 2048 * M, "8e55db"),
    (ring_puzzle(numbered(2000, prefix=""), 2, "->"), 256 * M, "10bde7"),
    ("pegs A B C D\ndisks 13\nlink C -> D\n" + LINE, 8 * M, "04e090"),
]

for text, limit, digest in PUZZLES:
    result = census(write("puzzle", text), "work", limit, kill_after=120)
    assert result.code == 0 and result.seconds < 30, f"{result.seconds:.0f} s for {text[:200]}"
    assert hashlib.md5(result.out.encode()).hexdigest().startswith(digest), text[:200]
    shutil.rmtree("work")
