# Reviews

## 2027-01-08, at 9f82ad0 (links with `for`)
One bug, of speed. I saw no wrong count, distance or move, no panic, and no run over its memory limit.

### Bug: small disks that are parked out of the way turn a tenth of a second into minutes
    pegs A B C D
    disks 23
    link A -> B -> C -> A
    start A 23..10
    start D 9..1

- **Right:** 4,782,969 positions, out to distance 1,390,591, in a few seconds at most. Nothing on D can move, so this
  is the one-way ring of 14 disks, which the program counts in 0.09 s. This same file also takes 0.09 s with
  `holds 10..23` on A, B and C, which changes no move. A plain search with a hash table takes 2.1 s and 185 MB.
- **What it did:** it printed the right answer after **110 s**, with the default options on four idle cores, and
  after 89 s with `--memory 2G`. That's 1,200 times as slow, where README.md warns of 30 times.
- **Others like it:** with `link A <-> B <-> C` as the only link, 42 s. With `link C <-> D for 10..23` added, 105 s.
  With five pegs, the same ring, `link D <-> E`, `start A 21..8` and `start D 7..1`, 95 s for 9,565,938 positions.
  With only five disks parked beside the ring's 14, it takes 1 s.

### For the owner to decide
I saw each of these. None gave a wrong answer, but each could cost a user a file or a long run.
1. **A hard-link backup isn't a backup.** Stop a census, `cp -al work backup`, and let `work` finish. Then resume
   `backup` and stop it early. `work` now says `counts is damaged`, and has lost its answer. `cp -r` is safe, and
   symbolic links that lead out of the folder are refused.
2. **A file of yours can be removed for its name.** `batch-2027.census`, put in a finished folder, is removed
   without a word by the next run. NOTES.md gives those names to the census, but rule 7 has no exception.
3. **Harm to the route's layers is found late.** With four bytes of `older-0.census` changed, the whole search runs
   before the route is refused. Replacing that file by an exact copy during a run, as a tool that syncs folders
   might, ends the same way. The route then takes a new census.
4. **The version before `for` calls a good folder damaged,** even a finished one, as NOTES.md says. Someone who
   believed that would throw the folder away.
5. **A `holds` list that goes past the last disk makes a different puzzle.** With 4 pegs, 17 disks and `link all`,
   adding `peg D holds 1..17` resumes the folder. Adding `peg D holds 1..64` is refused as a different puzzle, and in
   a new folder takes 3.9 s and not 1.1 s for the same output. After `for`, such sizes make no difference.

### What I tried
- About 4,750 drawn puzzles against a plain search of my own: 1 to 70 pegs, words of up to 64 bits, every size rule,
  overlapping `for` lines, goals, and pegs called `for`, `all` and `odd`. For about 3,200, of up to 2.5 million
  positions, the whole output and route matched. The rest were compared on their first layers, and two of those,
  with 65 and 70 pegs, ran out of time. There were 230 kills. Each run drew its limit, and one of two ways of
  writing the links.
- 133 larger puzzles, nearly all with `for`, compared under three limits and on one and four cores, for up to 10 s a run.
- 256 pegs with 8 disks, whose total is exactly 2^64, and about 40 odd or wrong lines and options.
- Memory: 568 short runs with 33 to 129 pegs and `link all for …`, at the least limit for one, two or four cores, and
  five runs of eight minutes under 8M to 32M. The highest peak was 88% of the limit.
- Folders: files cut short, swapped or replaced in use, a write that fails, a folder reached by a link or moved in
  use, two runs at once, one census inside another's folder, and the output piped back in as a puzzle.
