#!/bin/sh
# Moves a folder aside while its census runs, and takes another census under the old name.
set -e

printf 'pegs A B C\ndisks 11\nlink A -> B -> C -> A\n' > long
printf 'pegs A B C\ndisks 3\nlink all\n' > short
"$PROGRAM" long whole > expected

# The first census prints far more than a pipe holds, so it can't end until that's read.
{ "$PROGRAM" long work 2> err || echo $? > code; } | {
  read -r _
  mv work moved
  "$PROGRAM" short work > answer
  cat > /dev/null
}

"$PROGRAM" short work | cmp - answer
"$PROGRAM" long moved | cmp - expected
[ "$(cat code)" = 2 ]
grep -qx 'census: work was moved or replaced while in use' err
