# Reviews

## 2027-01-08, at 9f82ad0 (links with `for`)
One bug, of speed. I saw no wrong count, distance or move, no panic, and no run over its memory limit.

### Bug: small disks that are parked out of the way turn a tenth of a second into minutes
    pegs A B C D
    disks 23
    link A -> B -> C -> A
    start A 23..10
    start D 9..1

- **Right:** 4,782,969 positions, out to distance 1,390,591, in a few seconds at most. Nothing on D can move, so this
  is the one-way ring of 14 disks, which the program counts in 0.09 s. This same file also takes 0.09 s with
  `holds 10..23` on A, B and C, which changes no move. A plain search with a hash table takes 2.1 s and 185 MB.
- **What it did:** it printed the right answer after **110 s**, with the default options on four idle cores, and
  after 89 s with `--memory 2G`. That's 1,200 times as slow, where README.md warns of 30 times.
- **Others like it:** with `link A <-> B <-> C` as the only link, 42 s. With `link C <-> D for 10..23` added, 105 s.
  With five pegs, the same ring, `link D <-> E`, `start A 21..8` and `start D 7..1`, 95 s for 9,565,938 positions.
  With only five disks parked beside the ring's 14, it takes 1 s.

### For the owner to decide
I saw each of these. None gave a wrong answer, but each could cost a user a file or a long run.
1. **A hard-link backup isn't a backup.** Stop a census, `cp -al work backup`, and let `work` finish. Then resume
   `backup` and stop it early. `work` now says `counts is damaged`, and has lost its answer. `cp -r` is safe, and
   symbolic links that lead out of the folder are refused.
2. **A file of yours can be removed for its name.** `batch-2027.census`, put in a finished folder, is removed
   without a word by the next run. NOTES.md gives those names to the census, but rule 7 has no exception.
3. **Harm to the route's layers is found late.** With four bytes of `older-0.census` changed, the whole search runs
   before the route is refused. Replacing that file by an exact copy during a run, as a tool that syncs folders
   might, ends the same way. The route then takes a new census.
4. **The version before `for` calls a good folder damaged,** even a finished one, as NOTES.md says. Someone who
   believed that would throw the folder away.
5. **A `holds` list that goes past the last disk makes a different puzzle.** With 4 pegs, 17 disks and `link all`,
   adding `peg D holds 1..17` resumes the folder. Adding `peg D holds 1..64` is refused as a different puzzle, and in
   a new folder takes 3.9 s and not 1.1 s for the same output. After `for`, such sizes make no difference.

### What I tried
- About 4,750 drawn puzzles against a plain search of my own: 1 to 70 pegs, words of up to 64 bits, every size rule,
  overlapping `for` lines, goals, and pegs called `for`, `all` and `odd`. For about 3,200, of up to 2.5 million
  positions, the whole output and route matched. The rest were compared on their first layers, and two of those,
  with 65 and 70 pegs, ran out of time. There were 230 kills. Each run drew its limit, and one of two ways of
  writing the links.
- 133 larger puzzles, nearly all with `for`, compared under three limits and on one and four cores, for up to 10 s a run.
- 256 pegs with 8 disks, whose total is exactly 2^64, and about 40 odd or wrong lines and options.
- Memory: 568 short runs with 33 to 129 pegs and `link all for …`, at the least limit for one, two or four cores, and
  five runs of eight minutes under 8M to 32M. The highest peak was 88% of the limit.
- Folders: files cut short, swapped or replaced in use, a write that fails, a folder reached by a link or moved in
  use, two runs at once, one census inside another's folder, and the output piped back in as a puzzle.

## 2027-01-08, at 3210827 (a second look at the same code)
Two more bugs, both of speed. I saw no wrong count, distance or move, no lost work, no panic, and no run over its
memory limit. The times are from four idle cores. The plain search is my own, on one core, with a bit for each
position. Its counts matched the program's wherever it's named below.

### Bug 1: a larger `--memory` turns seconds into minutes on a long ring
    { echo pegs $(seq 200); echo disks 3; echo "link $(seq -s ' -> ' 200) -> 1"; } > ring.txt
    tmp/main ring.txt work --memory 2G

- **Right:** 8,000,000 positions in a few seconds, as with the default limit. The plain search takes 0.3 s and 5 MB.
  README.md and NOTES.md warn that a tight limit is slow, so a user who wants speed will raise it.
- **What it did:** it printed the right answer after **106 s**, and used about 880 MB. It takes 25 s with 1G, 11 s
  with 512M, 4.9 s with 256M and 7.5 s with 8M.
- **Others like it:** a one-way ring of 2,000 pegs with 2 disks takes 54 s with the default options, 11 s with 32M and
  20 s with 2G. The plain search takes 0.04 s. With two-way links it takes 21 s with 2G, and 1.5 s with 32M. The
  five rings of 4 to 64 pegs that I tried were no slower with 2G.

### Bug 2: a peg that disks can't leave makes 8M a hundred times as slow as 12M
    pegs A B C D
    disks 13
    link A <-> B <-> C
    link C -> D

- **Right:** 67,108,864 positions in seconds, with `--memory 8M`. It takes 0.7 s with 12M, and peaks at about 7 MB.
  README.md says that 8M covers an ordinary puzzle, and warns of 30 times as slow. The plain search takes 4.6 s.
- **What it did:** it printed the right answer after **82 s**. With 10M it takes 2.2 s.
- **Others like it:** with a fifth peg and `link A -> E` as well, the default options take **372 s**, where 512M takes
  32 s. The plain search takes 120 s, in 150 MB. With 12 disks, the default options take 5 s.
- Unlike the first review's bug, no disk is parked, every position is reached, and more memory cures it.

### For the owner to decide
1. **The top of a disk that's set aside for the census is refused.** A folder that has only `lost+found`, or only
   `.DS_Store`, "isn't empty, and has no census in it". The user has to name a new folder inside it.
2. **A long `--save-every` lets old layers' files pile up.** After a minute of Hanoi with 23 disks under 16M, the
   folder had 362 files with `1h`, and 132 with `10s`. That was only 3 MB more, but it was still growing.

### What I tried
- Other versions' folders: 2,500 drawn puzzles were begun by one of four earlier builds, which was killed in about
  850 of them, and were resumed by this one under other limits, on 1 to 64 cores. The output and route matched a fresh
  run's, except for 115 of the oldest build's, which were refused as too old, and one that ran out of time (bug 2).
- Faults in the built program: about 790 runs of 500 puzzles with `--route` were stopped by an error or by SIGINT,
  SIGHUP or SIGTERM at a drawn system call. Each folder then resumed to the same output, and kept just its two files.
- 500 folders that were copied, resumed apart, and then had some or all of one's files put over the other's. Each
  gave the right answer, or exited with 1 after printing only right lines. A whole copy always resumed.
- Memory: 164 large drawn puzzles for up to 12 s, under 15M to 256M on 1 to 32 cores, and six runs of 80 to 90 s
  under 256M to 2G. The highest peak in any run was 81% of the limit. Cores beyond four were set by STET_CORES.
- Speed: about 1,400 drawn puzzles with the default options, and rings, stars and grids of up to 10,000 pegs.
- A closed or full output, a puzzle from a named pipe, paths that aren't UTF-8, `.` as the folder, and odd options.

## Since those reviews
The three bugs of speed are fixed, and so is the hard-link backup, which was the first review's first point for the
owner. The puzzle with two pegs that disks can't leave is still slow under a tight limit, and README.md has its times.
