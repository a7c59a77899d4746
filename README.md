# census

Counts the positions of a disk-stacking puzzle at each distance from its start, and shows a farthest
one. It can also say how far away a goal is, and show the moves. The search keeps its layers in sorted
files, so the puzzle can be far larger than memory: the 274,877,906,944 positions of four pegs and 19 disks
take one to three minutes on four cores, in 64 MB.

    stet build
    tmp/main puzzles/hanoi.txt tmp/hanoi
    tmp/main puzzles/reve.txt tmp/reve --memory 32M

The first prints:

    distance      positions
           0              1
           1              2
           2              2
           3              4
           4              2
           5              4
           6              4
           7              8
       total             27

    A farthest position, at distance 7, from the bottom up:
    A: 2 1
    B: 3
    C:

If several positions are farthest, it compares them disk by disk, from the largest. At the first disk where they
differ, it prefers the position with fewer larger disks above that disk, and then the one where that disk's peg
comes earlier in the `pegs` line.

The second argument is a new or empty folder to work in. **To resume** after Ctrl-C, a kill, a full
disk or a power cut, run the command again. It prints the whole answer, from distance 0. An unfinished
folder from an early version may be refused as too old, and then has to be started again in an empty one.

**To back up** a folder, copy it with `cp -r`, or with hard links, as `cp -al` does. Either folder can then be
resumed, and leaves the other as it is. One that's linked copies `counts` and any layers that it keeps for a route
before it adds to them, so it may come to take as much disk as a plain copy.

| Option | Default | |
|-|-|-|
| `-m`, `--memory SIZE` | 256M | The limit for the whole process, at least 8M. A large puzzle needs more (see below). It may differ when you resume. |
| `--save-every TIME` | 10s | Progress is saved after the first layer that ends this long after the last save. |
| `--route` | | Also prints a shortest route to the goal, or to the farthest position (see below). |

It exits with 2 if it refuses the command, the puzzle or the folder, and with 1 if a file of the
search is damaged or can't be read or written. If its output can't be written, it exits with 101.

## Describing a puzzle
A move takes the top disk of a peg along one link. Disks have sizes 1, 2, 3 and so on. Only `pegs` and
`disks` are required, lines may come in any order, and `#` starts a comment. puzzles/roundabout.txt
uses every size rule.

| Line | Meaning | Default |
|-|-|-|
| `pegs A B C` | The pegs' names | |
| `disks 9` | The number of disks | |
| `link A -> B <-> C` | Links that go one way, or both. `link all` joins every pair both ways. | none |
| `link A <-> C for 1..2` | The links of this line carry only these disks. Any `link` line may end this way. | every disk |
| `overhang 1` | A disk may be this many sizes larger than the smallest disk beneath it | 0, as in Hanoi |
| `gaps 1..3 5` | The sizes of two disks that touch have to differ by one of these | any |
| `peg C holds 1..4` | Only these disks may be on that peg | all |
| `start A 9..5 2` | A peg's disks at the start, from the bottom up. The start has to obey the rules. | a tower on the first peg |
| `goal C 9..5 2` | A peg's disks in the goal, written and checked as the start is | no goal |

A list of sizes can have numbers, ranges, `odd` and `even`. In `start` and `goal`, the whole list may be `all`,
which is every disk, largest first.

A link that's written more than once carries every disk that any of its lines allows, and the size rules still
apply to each move. So this is a line of three pegs, with a shortcut for the two smallest disks:

    link A <-> B <-> C
    link A <-> C for 1..2

Files that let the same disks along the same links are the same puzzle, so either resumes the other's folder.

A position has to fit in 64 bits. Each disk takes enough bits to number the pegs, plus enough to hold
the overhang. So 3 or 4 pegs allow 32 disks, or 21 with an overhang of 1, and 5 to 8 pegs allow 21.

## Goals and routes
If the puzzle has a goal, the census still runs to its end. Then it says `The goal is at distance 7.` or
`The goal can't be reached.`, and exits with 0 either way. The goal is that exact position, and not the same
stacks on other pegs. It takes no more disk, and no time that could be measured.

With `--route`, the output ends with the moves. For `goal C all` with three pegs and two disks:

    The goal is at distance 3.

    A shortest route to the goal:
    1. disk 1: A -> B
    2. disk 2: A -> C
    3. disk 1: B -> C

With no goal, the route leads to the farthest position that's shown. A goal that can't be reached has none.
If several routes are shortest, it compares them from the last move backward. At the first move where they differ,
it prefers the one whose source peg comes earlier in the `pegs` line, and then the one whose destination does.

The goal is part of the puzzle, so another goal needs another folder. A folder that was begun without `--route`
refuses it. One that was begun with it may be run without it, and can still print the route later.

**A route takes disk and time,** but no larger memory limit. Every layer before its end is kept until the moves
are known, which is all of them if the goal can't be reached. That's 2 to 10 bytes for each cell of each layer
(see "How it works"), or up to 18 if the cells are far apart, and one cell more for each layer. Expect
a run to take up to about five times as long, or longer on a slow disk. A finished folder keeps only the counts
and the moves, at 2 bytes a move with up to 128 pegs. These were timed on four cores:

| Puzzle, from a tower to a tower | Moves | `--memory` | Without `--route` | With it | Disk for the layers |
|-|-|-|-|-|-|
| 4 pegs, all links, 15 disks | 129 | 8M | 0.3 s | 0.6 s | 141 MB |
| 4 pegs, all links, 18 disks | 225 | 64M | 11 s | 47 s | 8.7 GB |
| Two-way line of 3 pegs, 13 disks | 1,594,322 | 8M | 0.1 s | 0.3 s | 16 MB |
| Two-way line of 3 pegs, 16 disks | 43,046,720 | 8M | 2.3 s | 11 s | 431 MB |

## How much memory a puzzle needs
The limit has to be at least 8M, which covers an ordinary puzzle. Add to that:
- **For the file:** 4 bytes for each of its bytes after the first 256K, comments included.
- **For the pegs and links:** whatever they take beyond 3M. A peg takes 8K, and 32 bytes for each byte of its
  name. A link takes 512 bytes, with or without `for`.

`->` is one link and `<->` is two, each time that they're written. But n pegs never count as having more
than n × (n − 1), which is what `link all` gives them.

So 64 pegs run under 8M, with all their links, a file of up to 256K and names of up to 256 bytes. With all
links, 256 pegs need 39M and 1,000 need 501M. A two-way ring of 10,000 pegs needs 95M, and 50M of comments
need 208M.

Under a smaller limit the puzzle is refused, and the folder isn't created or changed. The message gives the
limit that it needs, unless the file was too long to read. That's the same on any number of cores. To use four
cores, give it four times as much.

## How it works
1. Positions that differ only in their smallest disks share a *cell*, with a bit for each of up to 64.
   Up to 4,096 cells that have the same large disks make a *window* (src/layout.stet). Tables make each
   move in all of a cell's positions at once (src/move_table.stet).
2. If some pegs start empty and have the same rules, windows that differ only by swapping them are
   searched once, and counted as many times as they occur (src/symmetry.stet).
3. Each core takes a span of the frontier. The few moves that leave their window are radix sorted in
   batches (src/survey.stet, src/radix.stet). The rest need only the sort's last step, which is a bitmap.
   The two are merged, leaving out duplicates and the positions of earlier layers (src/expand.stet).
4. A layer is a sorted run, which stores the differences between its cells' keys (src/page.stet). It's held
   in memory while the limit has room. Otherwise, and at each save, it goes to files, in pages with
   checksums. One of up to 16 KB is saved inside the checkpoint.
5. After 200 layers, if the frontier's windows fit in memory, their part of the earlier layers is read
   once and kept unpacked (src/stretch.stet). It's written back as one run when memory fills, or to save.
   If they don't fit, or have too few positions to repay that, thin layers are searched on one core with
   hash tables of just the cells that they come to (src/trickle.stet). src/pace.stet chooses.
6. If the rules show that any move can be undone in k moves, no move leads more than k layers back, so
   older layers are discarded (src/undo.stet). If each link carries the same disks both ways, k is 1. If the
   rules show no such k, as on a one-way ring under Hanoi's rule, every layer is kept, which takes more disk and time.
7. Each layer is checked for the goal (src/lookout.stet). For a route, it's also added to one file, the *trail*
   (src/trail.stet). That's read backward once the search has ended, and each layer gives one move, from the
   last to the first (src/trace.stet).

These were timed on four cores, with `--memory 64M`:

| Puzzle | Positions | Layers | Time | Memory |
|-|-|-|-|-|
| 4 pegs, all links, 15 disks | 1,073,741,824 | 131 | 0.17 s | 24 MB |
| 5 pegs, all links, 12 disks | 244,140,625 | 48 | 0.06 s | 15 MB |
| 4 pegs, all links, 12 disks, overhang 1 | 137,056,256 | 51 | 0.12 s | 17 MB |
| One-way ring of 4 pegs, 13 disks | 67,108,864 | 5,712 | 0.12 s | 6 MB |
| One-way ring of 3 pegs, 13 disks | 1,594,323 | 508,992 | 0.06 s | 3 MB |

With only 8M for each core, less is held in memory: the first puzzle takes about 0.4 s with `--memory 32M`.

## Which puzzles can be slow
These times are from four cores, on a machine that's about half as fast as the one above.

**A long census whose layers are scattered over more windows than fit.** It takes thousands of layers, and
usually one-way links, since every layer is then kept. Pegs that disks can't leave are the worst case. **A larger
limit helps:** a window takes 33 KB, and about half of a large limit is for windows. The worst slowdown that was
measured to its end is about **100 times**, in the second row. The third was stopped when it had counted 59% of its
positions, so it would have been about 130 times, and larger puzzles can be worse.

| Puzzle | Positions | Tight limit | Larger limit |
|-|-|-|-|
| `A <-> B <-> C`, `C -> D`, 13 disks | 67,108,864 | 6 s with 8M | 1 s with 12M |
| The same with `A -> E` too, 11 disks | 48,828,125 | 117 s with 8M | 1.2 s with 256M |
| That with 12 disks | 244,140,625 | stopped after 590 s with 16M | 7.5 s with 256M |
| That with 13 disks | 1,220,703,125 | 385 s with 256M | 73 s with 512M |
| One-way ring of 4 pegs, 15 disks | 1,073,741,824 | 92 s with 8M | 2.8 s with 256M |

**A puzzle whose cells hold only a position or two,** because it has dozens of pegs or its smallest disks are
parked. Each position then takes 0.1 to 2 microseconds, which can be hundreds of times what it takes in a full cell.
**A larger limit helps only a little,** by up to about six times. For parked disks, it helps far more to say with
`holds` that they're never on the other pegs. In the last row, that made it 75 times as fast.

| Puzzle | Positions | Tight limit | 256M | With `holds` |
|-|-|-|-|-|
| One-way ring of 200 pegs, 3 disks | 8,000,000 | 13 s with 8M | 2.5 s | |
| One-way ring of 2,000 pegs, 2 disks | 4,000,000 | 1 s with 32M | 1 s | |
| One-way ring of 3 pegs, 14 disks, and 9 parked | 4,782,969 | 3 s with 8M | 2 s | 0.14 s |
| One-way ring of 4 pegs, 12 disks, and 9 parked | 16,777,216 | 39 s with 8M | 9 s | 0.12 s |

A limit of a gigabyte or more can add a second or so, when the search tries to fill it with windows.

## What's proved, and what's tested
This goes by the rules in NOTES.md. src/distance.stet says what a move and a distance are, for the claims.
The proofs trust the compiler and its library, and don't rule out a panic or a run that never ends.

It uses the words of "How it works". *Twins* are the pegs that step 2 swaps, *exits* are the moves that leave a
window in step 3, a *stretch* is a series of layers that's searched in step 5's unpacked windows, a *trickle* is one
that's searched with its hash tables, and *k* is step 6's number of moves.

**1 and 3. Each position is counted once, at its shortest distance, under any limit.** The method and some
of its parts are proved. That the whole program gives the right counts is only tested.
- Proved of the method: the next layer is exactly what's one move from the frontier and isn't in the layers
  that are kept, and nothing lies beyond an empty layer. A puzzle that's accepted has a legal start.
- Proved of the parts:
  - No two legal positions pack into the same word.
  - The radix sort returns just the positions that it's given, in order, with no key twice.
  - Decoding a page finds the cells that were written to it, if their keys ascend and their members fit its
    width. That the search's cells always do is only tested.
  - The cores' spans have every key once, and divide no window.
  - Two pegs pass the test for twins only if swapping them changes neither the start nor a rule.
  - A window's bitmap gives back, in order, the cells that were added and not removed. Making moves inside
    the bitmap is only tested.
  - The vectors apply a table's rotations as a plain loop would.
- Only tested: reading the rules from the text, the moves of a packed word, the cells' numbering, the tables
  of moves, grouping and swapping twins, counting their copies, putting pages together into runs, the cursors,
  the merge, the stretches, the trickles, the choice of a farthest position, and the printing.
- The tests compare with a plain search (src/model.tests), with batches as small as one cell and windows of
  every small size. They take every layer of drawn puzzles with up to five moving disks, and the first layers
  and scattered positions of those with up to ten. test/plain_search.py compares the built program with another
  plain search, on the first 5,000 positions of puzzles with up to 21 disks. test/known_results.sh and
  slow/nineteen_disks.sh check published results for four pegs. test/scattered.py and test/drawn_speed.py time
  puzzles with parked disks, many pegs or a dead end. Nothing about speed is proved.

**2. A layer is thrown away only when no move can lead back into it.**
- Proved: with the k that's worked out from the rules, no move from the frontier lands in a layer that may be
  discarded. With no k, none may be.
- Proved: until the search ends, its list of runs names each old layer that may not be discarded yet. A checkpoint
  whose list leaves one out is refused.
- Proved: as a stretch advances, a window gives up its bitmap only when that has every position which the
  window's table calls possible.
- Only tested: that a run really has the positions of the layers that it's listed with, that each new layer is
  checked against all the runs, that the table calls every legal position possible, and that k is found when
  it's easy to see.

**4. It resumes to the same answer.** The order of a save's steps is proved. That the answer is the same is
only tested.
- Proved: a save syncs every run file that the new checkpoint needs, and the trail. The counts and moves are
  synced before a checkpoint takes them in. A save clears out old runs only after it has replaced the checkpoint,
  and clearing out never removes a file that the checkpoint needs. Sorted batches are removed separately, which
  is only tested.
- Proved: opening a folder to resume it saves no checkpoint. That it clears out the runs of lost work, even on a
  full disk, is only tested.
- Tested: a simulated kill, power cut or disk fault at the file operations of puzzles with two disks, whose k is
  1, 2 or unknown (src/census.tests). That includes two workers, stretches, trickles, goals and routes.
  Large puzzles get real kills (test/resume.sh, test/routes.py), and test/old_folders.sh resumes folders that
  earlier versions left.

**5. Damaged files, or another census's, are refused.** It's proved that the checks below are made. That they catch
a damaged or foreign file is only tested. To tell run files apart, each has a *stamp*: a number that's drawn for it,
and goes into its pages' checksums.
- Proved: a folder is only resumed if its checkpoint has the same puzzle, and each page that's read from a
  run's file has passed its checksum. Pages that the search skips aren't checked.
- Proved: each block that's read from the trail or from a route's moves has passed its checksum. A folder that was
  begun without `--route` isn't resumed or cleared out by a run that has it.
- Proved: a folder that's found to be too old isn't resumed or cleared out. Finding that is only tested. It's too
  old if it's unfinished, and is the first version's or needs a run file with no stamp.
- Checked as it runs: no run file is opened without a stamp, and the checksums of the pages, the checkpoint and
  the counts are right. Stamps and checksums have 32 bits, so about one random change or foreign file in four
  billion would pass.
- Tested: each file of an unfinished census is changed, cut short, emptied, removed and swapped for another
  puzzle's, with and without stamps. At each save of a census with a route, the trail and the moves are cut
  short, removed and swapped, and each of their bytes is changed in turn.

**6. It stays within the memory limit.** The claims count blocks, bitmaps and cells at their nominal sizes.
What the process really uses is only measured.
- Proved: a puzzle is only built, and the folder only opened, if the memory that it's reckoned to need fits the
  limit. The file is read only as far as could fit, and counting its pegs and links allocates nothing. That they're
  all counted, and that the reckoning follows "How much memory a puzzle needs", is only tested.
- Proved: the sizes that are planned add up to no more than the limit, with what the puzzle needs beyond 8M set
  aside for each core.
- Proved: a new layer and its exits hold no more than what's left of the runs' share, plus 32 KB and another
  64 KB for each part that the layer is divided into. A merged run holds at most half of that extra amount.
- Proved: a stretch starts only when the runs leave it its share, or each holds at most 16 KB. Its windows and
  their bitmaps keep within that share. That its lists of cells do too, and the spare bitmaps that it has from
  the stretch before, is only tested.
- Proved: a trickle starts on the same terms, and has no more tables than fit in that share beside the room for its
  lists. That the lists keep to their room is only measured.
- Proved: a window's exits are added to a batch only if they fit, unless they're those of a single cell.
- Measured, by test/memory.py and slow/long_memory.py: the whole process, with its tables, its buffers and what
  the allocator keeps. That last part can grow over minutes, and few runs that long have been measured.
- Measured, by test/large_puzzles.py and test/drawn_memory.py: that the rule's rates are enough, when a puzzle
  is refused, counted or resumed, or is given a larger puzzle's folder.
- Measured, by test/routes.py: the whole process, while it keeps the trail and traces and prints a route.

**7 and 10. No file of yours is changed or removed, and no copy is spoiled.** What's proved and checked goes by a
file's name, and not by who made it. So if you add a file to the folder under a name like those below, it can
be lost.
- Proved: it overwrites or replaces only `checkpoint`, `counts` and the trail, `older-0.census`, and otherwise only
  creates new files. It saves no checkpoint in a folder that has other files and no checkpoint, apart from the leftovers
  of a save.
- Proved: it cuts or adds to `counts` or the trail only if it has just found that the file has no other hard link,
  or has just made the file itself. The only other code that writes into a file is that of the runs. That it
  writes only files that it has just created is only tested.
- Tested: a hard-linked copy is left as it was, from each save of a small census and under simulated faults, and
  both folders then resume. If it's linked while the census runs, the one file that's being written may grow.
- Checked as it runs: just before it replaces the checkpoint or clears out runs, the folder's name still leads
  to the folder that it locked.
- Checked as it runs: each file that it removes is named as a run is, like `layer-7-0.census`, and the limits
  in package.stet keep its writes inside the folder.

**8. A route is legal, ends where it says, and is shortest.** The first two are checked on every run. That it's
shortest is only tested.
- Proved: a goal that's accepted has every disk once, and obeys the size rules.
- Checked as it runs: each move is played from the start, on plain stacks, before it's printed. It panics if one
  isn't allowed, or if the route doesn't end on the position that it names after as many moves as its distance.
  It's proved that this check allows just the legal moves, and gives each line the disk that was moved.
- Only tested: the goal's distance, that a goal can't be reached, that no route is shorter, the choice among
  shortest routes, and the text of the lines. Drawn puzzles are compared with the plain search under drawn plans
  (src/search.tests, src/trace.tests), and by test/plain_search.py. test/routes.py plays three long routes of known
  length, and compares each under several limits and numbers of cores.

**9. No disk goes along a link that doesn't carry it.** A route is checked for that on every run. For the census,
some parts are proved, and the whole is only tested.
- Proved: adding a link for some sizes lets just those disks along it, besides any that it carried already, and
  changes no other link.
- Proved: the search's copy of a link has just the disks that the puzzle's link carries, and the function that moves
  a packed word refuses unless the disk that it picks is one of them. That it picks the top disk, and changes no
  other, is only tested.
- Proved: what's said above of a move, of k and of twins takes account of the disks that each link carries.
- Checked as it runs: a route's move isn't printed unless its link carries its disk, by the check under rule 8.
- Only tested: reading the list after `for`, that the tables of moves keep to it, and that two files are the same
  puzzle just when they let the same disks along the same links. Some of the puzzles that are drawn for rules 1
  and 8 have lists, and so does one of those that are stopped and resumed for rule 4.

Any index or sum that the compiler hasn't proved safe is also checked as it runs.
