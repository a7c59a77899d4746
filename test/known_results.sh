#!/bin/sh
# Checks the built program, $PROGRAM, against published results for the Tower of Hanoi with four
# pegs (Korf, "Best-First Frontier Search with Delayed Duplicate Detection", 2004).
set -e

# Takes the number of disks, the greatest distance, and the size of the widest layer.
check() {
  printf 'pegs A B C D\ndisks %s\nlink all\n' "$1" > puzzle
  "$PROGRAM" puzzle "work-$1" --memory 64M > out
  found=$(awk '
    $1 ~ /^[0-9]+$/ { radius = $1; if ($2 > width) width = $2 }
    $1 == "total" { print $2, radius, width }' out)
  expected="$((1 << (2 * $1))) $2 $3"
  [ "$found" = "$expected" ] || { echo "$1 disks: expected $expected, but got $found"; exit 1; }
}

check 5 13 282
check 10 49 109890
check 12 81 1174230
check 15 130 48286104
check 16 161 162989898

# With 256 pegs and 8 disks, every word is a position, and one layer has more than 2^63 of them.
printf 'pegs %s\ndisks 8\nlink all\n' "$(seq -s ' ' 256)" > puzzle
"$PROGRAM" puzzle work-wide > out
grep -q '^   total 18446744073709551616$' out
