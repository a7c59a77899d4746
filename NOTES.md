# Notes

## Open questions about the spec
- **Which size rules?** The spec names none. There are three: how much larger a disk may be than
  those beneath it (`overhang`), which differences in size may touch (`gaps`), and which disks a peg
  holds (`holds`). No two disks have the same size.
- **How finely does it resume?** From the last layer that it saved. Work inside a layer is done again.
- **Which farthest position?** The one that packs into the smallest word, so it's always the same one.

## Rules that must always hold
1. Every position that I can reach is counted once, at its shortest distance, and no other is counted.
2. A layer is thrown away only when no move can ever lead back into it.
3. I get the same counts and the same farthest position whatever memory limit I give.
4. If the run is killed or the power fails, the same command carries on and prints the same answer.
5. Damaged files, or another puzzle's, are refused. They never turn into a wrong count.
6. The search stays within the memory that I gave it, however many positions there are.
7. No file of mine is changed or removed.
