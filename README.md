# census

Counts the positions of a disk-stacking puzzle at each distance from its start, and shows a farthest
one. The search keeps its layers in sorted files, so the puzzle can be far larger than memory: the
4,294,967,296 positions of four pegs and 16 disks take about a minute on four cores, in 64 MB.

    stet build
    tmp/main puzzles/hanoi.txt tmp/hanoi
    tmp/main puzzles/reve.txt tmp/reve --memory 32M

The first prints:

    distance      positions
           0              1
           1              2
           2              2
           3              4
           4              2
           5              4
           6              4
           7              8
       total             27

    A farthest position, at distance 7, from the bottom up:
    A: 2 1
    B: 3
    C:

The second argument is a new or empty folder to work in. **To resume** after Ctrl-C, a kill, a full
disk or a power cut, run the command again. It prints the whole answer, from distance 0.

| Option | Default | |
|-|-|-|
| `-m`, `--memory SIZE` | 256M | The limit for the whole process, at least 8M. Each core needs 8M. It may differ when you resume. |
| `--save-every TIME` | 10s | Progress is saved after the first layer that ends this long after the last save. |

It exits with 2 if it refuses the command, the puzzle or the folder, and with 1 if a file of the
search is damaged or can't be read or written.

## Describing a puzzle
A move takes the top disk of a peg along one link. Disks have sizes 1, 2, 3 and so on. Only `pegs` and
`disks` are required, lines may come in any order, and `#` starts a comment. puzzles/roundabout.txt
uses every rule.

| Line | Meaning | Default |
|-|-|-|
| `pegs A B C` | The pegs' names | |
| `disks 9` | The number of disks | |
| `link A -> B <-> C` | Links that go one way, or both. `link all` joins every pair both ways. | none |
| `overhang 1` | A disk may be this many sizes larger than the smallest disk beneath it | 0, as in Hanoi |
| `gaps 1..3 5` | The sizes of two disks that touch have to differ by one of these | any |
| `peg C holds 1..4` | Only these disks may be on that peg | all |
| `start A 9..5 2` | A peg's disks at the start, from the bottom up. The start has to obey the rules. | a tower on the first peg |

A list of sizes can have numbers, ranges, `odd` and `even`.

A position has to fit in 64 bits. Each disk takes enough bits to number the pegs, plus enough to hold
the overhang. So 3 or 4 pegs allow 32 disks, or 21 with an overhang of 1, and 5 to 8 pegs allow 21.

## How it works
1. Each core takes a span of the frontier, finds its moves in batches, and radix sorts each batch into
   a run (src/moves.stet, src/batches.stet, src/radix.stet).
2. The runs are merged, leaving out duplicates and the positions of earlier layers (src/merge.stet).
   Runs store the differences between words, in pages with checksums (src/page.stet). One of up to
   16 KB stays in memory, and is saved inside the checkpoint.
3. If the rules show that any move can be undone in k moves, no move leads more than k layers back, so
   older layers are discarded (src/undo.stet). With two-way links k is 1. If the rules show no such k,
   as on a one-way ring under Hanoi's rule, every layer is kept, which takes more disk and time.

## What's proved, and what's tested
Proved:
- Given k, a move that can be undone in k moves never lands in a layer that's discarded. With no k,
  nothing is discarded. Working out k from the rules is only tested.
- A save syncs before it replaces the checkpoint, and clears out old runs only after that. Clearing out
  never removes a file that the last save listed, or one whose name doesn't end in `.census`. That the
  right files are listed and synced is only tested.
- The sizes planned for all the cores' buffers add up to no more than the limit. What the process really
  uses is only measured, by test/memory.py.

Tested:
- Each position is counted once, at its shortest distance, whatever the memory limit. Every layer of
  random small puzzles is compared with a plain search (src/model.tests), with batches as small as one
  word. So are the packing and the moves. The sort, the pages and the merge are compared with lists and
  sets. test/run.sh and slow/sixteen_disks.sh check published results for four pegs.
- It resumes to the same output after a simulated kill, power cut or disk fault at any file operation
  (src/census.tests), and after real kills (test/resume.sh).

Checked as it runs: the checksum of every page, checkpoint and list of counts that's read, and any index
or sum that the compiler hasn't proved safe.
