# Notes

## Open questions about the spec
None.

## Rules that must always hold
1. Every position that I can reach is counted once, at its shortest distance, and no other is counted.
2. A layer is thrown away only when no move can ever lead back into it.
3. I get the same counts and the same farthest position under every limit that accepts my puzzle.
4. If the run is killed or the power fails, the same command carries on and prints the same answer.
5. Damaged files, or another census's, are refused, whichever version wrote them. They never turn into a
   wrong count.
6. The process stays within the memory that I gave it, whatever the puzzle file and however many positions
   there are. A puzzle that doesn't fit is refused, and one that fits also fits every larger limit.
7. No file of mine is changed or removed.

## Other rules
- There are just three size rules: `overhang`, `gaps` and `holds`. No two disks have the same size.
- It gives no warning when a tight limit makes it slow.
- It resumes from the last layer that it saved. Work inside a layer is done again.
- Layers are held in memory while they fit. They go to sorted files when they outgrow the limit, and at each
  save. A census that fits, and ends before its first save, writes none.
- A folder resumes only the puzzle that it began with, including its pegs' names and order. Comments and
  the order of lines don't matter.
- A FOLDER that exists and isn't a folder is refused, with exit 2. One that can't be made, such as a path below
  a plain file, exits with 1.
- Only one census can use a folder at a time. A second is refused, and doesn't wait.
- If its folder is moved or replaced while it runs, a census stops by the end of that layer or stretch. It
  resumes from the moved folder, but may leave that layer's unsaved runs under the old name.
- In its folder, the census owns `checkpoint`, `counts` and names such as `layer-7-0.census`, which have
  `layer`, `older`, `stretch`, `exits`, `converted` or `batch` and then only numbers. It leaves any other
  file that's added later.
- A finished census keeps just `checkpoint` and `counts`, and running it again prints the answer at once.
  The folder still has to be writable, but the disk may be full.
- Damage isn't repaired, and a damaged file is left as it is. The counts printed before it was found are
  right, and the census has to be started again in an empty folder.
- A list of `gaps` or `holds` may name sizes up to 64 that the puzzle doesn't have, so that `disks` can be
  changed by itself. An overhang that reaches past the largest disk lets disks stack in any order.
- The search doesn't use memory beyond about 2G, apart from what the puzzle needs.
- A puzzle's size is judged first. One that's too large is refused for that, even if it has a mistake or its
  census is finished.
- While layers are very thin, the clock is read once for a thousand or so cells, so a save can come that
  much after it's due. With `--save-every 0s`, every layer is still saved.
- An unfinished folder is refused, and left as it is, if the first version saved it or if it needs a run file
  from before files had stamps. A finished folder of any version prints its answer.
- The versions from before the stamps can't resume a folder that this version has saved, until it's finished.
- A run file from any other census is reported as damaged, even if it has the same puzzle.
