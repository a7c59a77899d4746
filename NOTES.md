# Notes

## Rules that must always hold
1. Every position that I can reach is counted once, at its shortest distance, and no other is counted.
2. A layer is thrown away only when no move can ever lead back into it.
3. I get the same counts, farthest position, goal's distance and route under every limit that accepts my puzzle,
   on any number of cores. Neither a goal nor `--route` changes a count or the farthest position.
4. If the run is killed or the power fails, even while it works out or prints the route, the same command carries
   on and prints the same answer.
5. Damaged files, or another census's, are refused and left as they are, whichever version wrote them. They never
   turn into a wrong count, distance or move, so what was printed before is right, but the census has to be started
   again in an empty folder. Another census's run file is called damaged, even if it has the same puzzle. Damage to
   the layers that are kept for a route may only be found once the census has been printed, and not at all if the
   goal can't be reached.
6. The process stays within the memory that I gave it, whatever the puzzle file, however many positions there are
   and however long the route is. A puzzle that doesn't fit is refused, and one that fits also fits every larger
   limit, on any number of cores.
7. No file of mine is changed or removed. In its folder, the census owns just `checkpoint`, `counts` and names such
   as `layer-7-0.census`, which have `layer`, `older`, `stretch`, `exits`, `converted` or `batch` and then only
   numbers.
8. Played from my start, every move of a route obeys my links and size rules, and it ends on exactly the position
   that it names. No shorter route exists, and the goal's distance is that route's length.
9. No disk goes along a link that doesn't carry it, in the census or in a route.
10. A run in one folder never spoils a copy of it, or its original, even if it's killed or they share hard links.

## Other rules
### Puzzles
- Two files are the same puzzle only if their pegs have the same names and order, and both or neither have a goal.
  Comments, the order of lines and whether a list is written as `all` don't matter. A link that carries all of the
  puzzle's disks is the same as one with no `for`, and one that carries none is the same as no link. A disk counts as
  carried even if a size rule keeps it from ever using the link.
- On a `link` line, `for` begins a list only where an arrow could have come, or after `link all`. Anywhere else,
  it's a peg's name.
- Every mistake in a `goal` line says `goal`.
- A list after `gaps`, `holds` or `for` may name sizes up to 64 that the puzzle doesn't have, so that `disks` can
  be changed by itself. It can't be `all`.
- An overhang that reaches past the largest disk lets disks stack in any order.

### Memory
- A puzzle's size is judged first. One that's too large is refused for that, even if it has a mistake or its
  census is finished.
- Layers are held in memory while they fit. They go to sorted files when they outgrow the limit, and at each
  save. A census that fits, and ends before its first save, writes none.
- The search doesn't use memory beyond about 2G, apart from what the puzzle needs.

### Saving
- While layers are very thin, the clock is read once for a thousand or so cells, so a save can come that
  much after it's due. With `--save-every 0s`, every layer is still saved.
- The census and the goal's distance are printed before the route is worked out. That work is saved as the search's
  is, but at most once for each 16 KB of layers that it goes back through.

### Folders
- A FOLDER that exists and isn't a folder is refused, with exit 2. One that can't be made, such as a path below
  a plain file, exits with 1. Any `/` or `/.` at the end of its name makes no difference.
- Only one census can use a folder at a time. A second is refused, and doesn't wait.
- A folder's first run settles whether it has a route. One begun with `--route` may be run without it, still takes
  the route's disk and time, and can print the route later. One begun without it refuses it even if the goal can't be
  reached. If the puzzle is a different one too, the message says that instead.
- A folder whose `counts` or trail has another hard link gets its own copy when it first has something to add. If
  the disk has no room for that, it exits with 1, and can be resumed later.
- If its folder is moved or replaced while it runs, a census stops by the end of that layer or series of thin layers.
  It resumes from the moved folder, but may leave that layer's unsaved runs under the old name.
- A finished census keeps just `checkpoint` and `counts`, which has any route's moves too. Running it again prints
  the answer at once. The folder still has to be writable, but the disk may be full.
- A finished folder of any earlier version prints its answer. An unfinished one is refused as too old, and left as it
  is, if the first version saved it or if it needs a run file from before files had stamps. The versions from before
  `for` can't read a folder that this one has saved, and call its checkpoint damaged.
