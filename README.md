# census

How far from home can a puzzle get? This program answers that for disk-stacking puzzles like the Tower of Hanoi.
You describe the pegs, the links between them and the rules for stacking the disks. It counts the positions that
are one move from the start, two moves from it and so on, and shows one of the farthest. It can also find a
shortest route to a goal.

It keeps its work in a folder, so a puzzle can have far more positions than memory holds, and a census that is
stopped can be resumed. Four pegs and 19 disks make about 275 billion positions, and it counts them in a few minutes
with 64 MB.

## Taking a census
The file puzzles/hanoi.txt describes the Tower of Hanoi with three disks:

    # The Tower of Hanoi.
    pegs A B C
    disks 3
    link all

From the top of this project, build the program. Then give it the puzzle, and a new or empty folder to work in:

    stet build
    tmp/main puzzles/hanoi.txt tmp/hanoi

It prints this, where a position's distance is the fewest moves that reach it:

    distance      positions
           0              1
           1              2
           2              2
           3              4
           4              2
           5              4
           6              4
           7              8
       total             27

    A farthest position, at distance 7, from the bottom up:
    A: 2 1
    B: 3
    C:

If several positions are farthest, it compares them disk by disk, from the largest. At the first disk where they
differ, it prefers the position with fewer larger disks above that disk, and then the one where that disk's peg
comes earlier in the `pegs` line.

The positions at one distance are called a *layer*, and the census finds one layer after another.

| Option | Default | What it does |
|-|-|-|
| `-m`, `--memory SIZE` | 256M | It limits the memory of the whole process. You may change it when you resume. |
| `--save-every TIME` | 10s | Progress is saved after the first layer that ends this long after the last save. Some old files are only removed at a save, so a long time lets them pile up. |
| `--route` | | It also prints a shortest route to the goal, or to the farthest position. |

**To resume** after Ctrl-C, a kill, a full disk or a power cut, run the command again. It goes on from the last
layer that it saved, and prints the whole answer from distance 0.

**To back up** a census, copy its folder with `cp -r` or `cp -al`. Either folder can then be resumed. One that is
made of hard links may come to take as much disk as a plain copy.

The program exits with 2 if it refuses the command, the puzzle or the folder. It exits with 1 if a file in the folder
is damaged or can't be read or written, and with 101 if its output can't be written.

## Describing a puzzle
A move takes the top disk of a peg along one link. There is one disk of each size, from 1 up. Only `pegs` and
`disks` are required, lines may come in any order, and `#` starts a comment. The three size rules are `overhang`,
`gaps` and `holds`, and puzzles/roundabout.txt uses them all.

| Line | Meaning | Default |
|-|-|-|
| `pegs A B C` | These are the pegs' names. | |
| `disks 9` | There are this many disks. | |
| `link A -> B <-> C` | A link goes one way or both. `link all` joins every pair both ways. | no links |
| `link A <-> C for 1..2` | The links of this line carry only these disks. Any `link` line may end this way. | every disk |
| `overhang 1` | A disk may be this many sizes larger than the smallest disk beneath it. | 0, as in Hanoi |
| `gaps 1..3 5` | The sizes of two disks that touch have to differ by one of these. | any gap |
| `peg C holds 1..4` | Only these disks may be on that peg. | every disk |
| `start A 9..5 2` | This peg starts with these disks, from the bottom up. The start has to obey the rules. | a tower on the first peg |
| `goal C 9..5 2` | The goal has these disks on this peg. It is written and checked as the start is. | no goal |

A list of sizes can have numbers, ranges, `odd` and `even`. In `start` and `goal`, the whole list may be `all`,
which is every disk, largest first.

A link that is written more than once carries every disk that any of its lines allows, and the size rules still
apply to each move. So this is a line of three pegs, with a shortcut for the two smallest disks:

    link A <-> B <-> C
    link A <-> C for 1..2

A position has to fit in 64 bits. Each disk takes enough bits to number the pegs, plus enough to hold
the overhang. So 3 or 4 pegs allow 32 disks, or 21 with an overhang of 1, and 5 to 8 pegs allow 21.

**A folder resumes only the puzzle that it began with,** including its goal. You may rewrite the links, so long as the
same disks can go along the same ones. But a `holds` or `gaps` list that goes past the last disk makes a different
puzzle, even though it allows the same moves. With 17 disks, `peg D holds 1..17` changes nothing, while
`peg D holds 1..64` needs a new folder and can take a few times as long.

## Goals and routes
If the puzzle has a goal, the census still runs to its end. Then it says `The goal is at distance 7.` or
`The goal can't be reached.`, and exits with 0 either way. The goal is that exact position, and not the same
stacks on other pegs.

With `--route`, the output ends with the moves. Three pegs, two disks, `link all` and `goal C all` give this:

    The goal is at distance 3.

    A shortest route to the goal:
    1. disk 1: A -> B
    2. disk 2: A -> C
    3. disk 1: B -> C

With no goal, the route leads to the farthest position that is shown. A goal that can't be reached has no route.
If several routes are shortest, it compares them from the last move backward. At the first move where they differ,
it prefers the one whose source peg comes earlier in the `pegs` line, and then the one whose destination does.

**Ask for a route from the first run,** since a folder that was begun without `--route` refuses it.

A route needs no more memory, but it takes disk and time, because every layer before its end is kept until the moves
are known. Expect a run to take up to about five times as long, or longer on a slow disk. Moving a tower among four
pegs takes 141 MB of disk with 15 disks, and 8.7 GB with 18. A finished folder keeps only the counts and the moves.

## How much memory a puzzle needs
The limit has to be at least 8M. That covers an ordinary puzzle, however many positions it has. A very long file or
a great many pegs need more on top of that:
- The file adds 4 bytes for each of its bytes after the first 256K, comments included.
- The pegs and links add whatever they take beyond 3M. A peg takes 8K, and 32 bytes for each byte of its name. A link
  takes 512 bytes, with or without `for`.

`->` is one link and `<->` is two, each time that they are written. But n pegs never count as having more
than n × (n − 1), which is what `link all` gives them. So with all their links, 64 pegs run under 8M, 256 need 39M
and 1,000 need 501M.

Under too small a limit the puzzle is refused, and the folder isn't created or changed. The message gives the
limit that it needs, unless the file was too long to read. That limit is enough for one core, so give it four times as
much to use four.

## Which puzzles can be slow
The program gives no warning when it is going to be slow. These times are rough, and come from four cores.

**A long census with one-way links can be a hundred times as slow under a tight limit,** or worse. Every layer
usually has to be kept, and pegs that disks can't leave are the worst case. A larger `--memory` helps a great deal.

| Puzzle | Tight limit | Larger limit |
|-|-|-|
| `A <-> B <-> C` and `C -> D`, with 13 disks | 6 s with 8M | 1 s with 12M |
| Those links and `A -> E`, with 11 disks | 117 s with 8M | 1.2 s with 256M |
| Those links and `A -> E`, with 13 disks | 385 s with 256M | 73 s with 512M |
| A one-way ring of 4 pegs, with 15 disks | 92 s with 8M | 2.8 s with 256M |

**Each position can take hundreds of times as long if there are dozens of pegs, or if the smallest disks are parked**
where they can't move. More memory helps only a little. A one-way ring of 200 pegs with 3 disks takes 13 s with 8M,
and 2.5 s with 256M. For parked disks, it helps far more to say with `holds` that they are never on the other pegs.
That took one census from 9 s to 0.12 s.

## What you can rely on
- **The counts are exact, under any memory limit.** The method and some parts of the code are proved right. That the
  whole program gives the right counts and farthest position is only tested.
- **A route is legal, and ends where it says.** This is checked on every run. That no route is shorter, and that the
  goal's distance is right, is only tested.
- **A stopped census resumes to the same answer.** It is proved that a save takes its steps in a safe order. That the
  answer is the same is only tested.
- **A damaged file is refused, and doesn't become a wrong answer.** What is read from the folder is compared with a
  checksum on every run. That this catches damage is only tested, and about one random change in four billion would pass.
- **It stays within your memory limit.** It is proved that the sizes that it plans add up to no more than the limit.
  What the process really uses is only measured.
- **It leaves your files and backups alone.** It is proved to overwrite only `checkpoint`, `counts` and
  `older-0.census` in its folder, and it checks the name of each file that it removes. It goes by names alone, so don't
  put a file there with a name like `layer-7-0.census` or `batch-2027.census`. That a backup is never spoiled is only tested.

Something that is *proved* holds for every input, and something that is *tested* held for the inputs that were tried.
The proofs trust the Stet compiler and its library. They say nothing about speed, and they don't rule out a crash or
a run that never ends.

### What is proved and tested, in more detail
**Counting.** It is proved that the next layer is exactly what lies one move from the last and isn't in a layer that
is kept, and that nothing lies beyond an empty layer. It is proved that no move leads back into a layer that may be
discarded, and that the search's list of old layers has all the others. An accepted start or goal is proved to obey
the rules. There are also proofs that no two positions pack into the same word, that sorting loses and invents
nothing, and that the cores' shares of a layer leave no gap or overlap.

Reading the puzzle, making the moves, storing and merging the layers, allowing for pegs that are alike, and printing
are only tested as a whole. So is the rule that the census moves a disk only along a link that carries it. The tests
compare random puzzles with two plain searches that were written separately, and check published results for four pegs.

**Routes.** Each move is played from the start before it is printed. The program stops with an error if a move
isn't allowed, or if the route doesn't end on the right position after the right number of moves. It is proved that
this check allows just the legal moves.

**Resuming and damage.** It is proved that a save puts all that it needs safely on the disk before it takes the place
of the last save, and only then clears out old files. It is also proved that a folder is only resumed for its own
puzzle, and that whatever is read from a layer's file or a stored route has passed its checksum. The tests simulate
kills, power cuts and disk faults in small censuses, and really kill large ones. They also change, cut short, remove
and swap the files, and open folders that earlier versions left.

**Memory.** It is proved that a puzzle is only built, and its folder only opened, if the memory that it is reckoned to
need fits the limit. That the reckoning follows the rule above is only tested. Few runs of more than a few minutes
have been measured.

**Backups.** It is proved that the census looks for another hard link before it changes the counts or the layers that
it keeps for a route. That it writes every other file just once is only tested. If you link a copy while the census
runs, the file that is being written may still grow in the copy, and both folders still resume.

## Working on the code
NOTES.md has the rules that the program has to keep. Each file in src/ begins by saying what it is for, and these
are good ones to read first:
- census.stet takes a census from start to end, and search.stet chooses how to find each layer.
- layout.stet groups positions into the *cells* and *windows* that the rest of the code speaks of.
- folder_files.stet names the folder's files, and workspace.stet saves them.
- distance.stet says what a move and a distance are, for the proofs.

`stet test` runs the quick tests, and `stet prove --list-claims` lists everything that is proved. A change has to pass
`stet prove --thorough` and `stet test --thorough --scripts`. Keep the `--thorough`, since the scripts that check speed
can fail without it. The scripts in slow/ take minutes, and are run by hand.
