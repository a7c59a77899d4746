#!/bin/sh
# One disk has few positions, so its census is quick however many pegs and one-way links there are.
set -e

# Takes the number of pegs, and an awk condition for a link from peg a to peg b.
check() {
  printf 'pegs %s\ndisks 1\n' "$(seq -s ' ' "$1")" > puzzle
  awk -v n="$1" "BEGIN {
    for (a = 1; a <= n; a++) for (b = 1; b <= n; b++) if ($2) print \"link\", a, \"->\", b
  }" >> puzzle
  timeout 30 "$PROGRAM" puzzle "work-$1" > out
  grep -q "^   total  *$1\$" out
}

check 256 'b > a || b == a - 1'
check 2000 'b == a % n + 1'
