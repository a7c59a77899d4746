# census

Counts the positions of a disk-stacking puzzle at each distance from its start, and shows a farthest
one. The search keeps its layers in sorted files, so the puzzle can be far larger than memory: the
274,877,906,944 positions of four pegs and 19 disks take a minute or two on four cores, in 64 MB.

    stet build
    tmp/main puzzles/hanoi.txt tmp/hanoi
    tmp/main puzzles/reve.txt tmp/reve --memory 32M

The first prints:

    distance      positions
           0              1
           1              2
           2              2
           3              4
           4              2
           5              4
           6              4
           7              8
       total             27

    A farthest position, at distance 7, from the bottom up:
    A: 2 1
    B: 3
    C:

The second argument is a new or empty folder to work in. **To resume** after Ctrl-C, a kill, a full
disk or a power cut, run the command again. It prints the whole answer, from distance 0.

| Option | Default | |
|-|-|-|
| `-m`, `--memory SIZE` | 256M | The limit for the whole process, at least 8M. Each core needs 8M. It may differ when you resume. |
| `--save-every TIME` | 10s | Progress is saved after the first layer that ends this long after the last save. |

It exits with 2 if it refuses the command, the puzzle or the folder, and with 1 if a file of the
search is damaged or can't be read or written.

## Describing a puzzle
A move takes the top disk of a peg along one link. Disks have sizes 1, 2, 3 and so on. Only `pegs` and
`disks` are required, lines may come in any order, and `#` starts a comment. puzzles/roundabout.txt
uses every rule.

| Line | Meaning | Default |
|-|-|-|
| `pegs A B C` | The pegs' names | |
| `disks 9` | The number of disks | |
| `link A -> B <-> C` | Links that go one way, or both. `link all` joins every pair both ways. | none |
| `overhang 1` | A disk may be this many sizes larger than the smallest disk beneath it | 0, as in Hanoi |
| `gaps 1..3 5` | The sizes of two disks that touch have to differ by one of these | any |
| `peg C holds 1..4` | Only these disks may be on that peg | all |
| `start A 9..5 2` | A peg's disks at the start, from the bottom up. The start has to obey the rules. | a tower on the first peg |

A list of sizes can have numbers, ranges, `odd` and `even`.

A position has to fit in 64 bits. Each disk takes enough bits to number the pegs, plus enough to hold
the overhang. So 3 or 4 pegs allow 32 disks, or 21 with an overhang of 1, and 5 to 8 pegs allow 21.

## How it works
1. Positions that differ only in their smallest disks share a *cell*, with a bit for each of up to 64.
   Up to 4,096 cells that have the same large disks make a *window* (src/layout.stet). Tables make each
   move in all of a cell's positions at once (src/move_table.stet).
2. If some pegs start empty and have the same rules, windows that differ only by swapping them are
   searched once, and counted as many times as they occur (src/symmetry.stet).
3. Each core takes a span of the frontier. The few moves that leave their window are radix sorted in
   batches (src/survey.stet, src/radix.stet). The rest need only the sort's last step, which is a bitmap.
   The two are merged, leaving out duplicates and the positions of earlier layers (src/expand.stet).
4. A layer is a sorted run, which stores the differences between its cells' keys (src/page.stet). It's held
   in memory while the limit has room. Otherwise, and at each save, it goes to files, in pages with
   checksums. One of up to 16 KB is saved inside the checkpoint.
5. After 200 layers, if the frontier's windows fit in memory, their part of the earlier layers is read
   once and kept unpacked (src/stretch.stet). It's written back as one run when memory fills, or to save.
6. If the rules show that any move can be undone in k moves, no move leads more than k layers back, so
   older layers are discarded (src/undo.stet). With two-way links k is 1. If the rules show no such k,
   as on a one-way ring under Hanoi's rule, every layer is kept, which takes more disk and time.

These were timed on four cores, with `--memory 64M`:

| Puzzle | Positions | Layers | Time | Memory |
|-|-|-|-|-|
| 4 pegs, all links, 15 disks | 1,073,741,824 | 131 | 0.17 s | 24 MB |
| 5 pegs, all links, 12 disks | 244,140,625 | 48 | 0.06 s | 15 MB |
| 4 pegs, all links, 12 disks, overhang 1 | 137,056,256 | 51 | 0.12 s | 17 MB |
| One-way ring of 4 pegs, 13 disks | 67,108,864 | 5,712 | 0.12 s | 6 MB |
| One-way ring of 3 pegs, 13 disks | 1,594,323 | 508,992 | 0.06 s | 3 MB |

Cells help least with dozens of pegs, where they hold few positions. A long census whose windows don't fit
in memory, as in step 5, can be 30 times as slow as one whose windows do.

## What's proved, and what's tested
Proved:
- Given k, a move that can be undone in k moves never lands in a layer that's discarded. With no k,
  nothing is discarded. Working out k from the rules, and which layers each run has, is only tested.
- A save syncs before it replaces the checkpoint, and clears out old runs only after that. Clearing out
  never removes a file that the last save listed, or one whose name doesn't end in `.census`. That the
  right files are listed and synced is only tested.
- The sizes planned for all the cores' buffers, and for what's held in memory, add up to no more than the
  limit. What the process really uses is only measured, by test/memory.py.

Tested:
- Each position is counted once, at its shortest distance, whatever the memory limit. The layers of
  random small puzzles are compared with a plain search (src/model.tests), with batches as small as one
  cell, and windows of every small size. So are the packing, the moves and the swapping of pegs. The sort,
  the pages and the merge are compared with lists and maps. test/run.sh and slow/nineteen_disks.sh check
  published results for four pegs.
- It resumes to the same output after a simulated kill, power cut or disk fault at any file operation
  (src/census.tests), after real kills (test/resume.sh), and from the folders of its first version
  (test/old_folders.sh, src/upgrade.tests).

Checked as it runs: the checksum of every page, checkpoint and list of counts that's read from a file, and
any index or sum that the compiler hasn't proved safe.
