#!/bin/sh
# Counts the 4,294,967,296 positions of four pegs and 16 disks in 64 MB, which takes some minutes.
# As words they would take 32 GB. Usage: PROGRAM=tmp/main slow/sixteen_disks.sh
set -e

folder=$(mktemp -d)
trap 'rm -rf "$folder"' EXIT
printf 'pegs A B C D\ndisks 16\nlink all\n' > "$folder/puzzle"
"$PROGRAM" "$folder/puzzle" "$folder/work" --memory 64M > "$folder/out"

# The total, the greatest distance and the widest layer, from the same paper as in test/run.sh.
found=$(awk '
  $1 ~ /^[0-9]+$/ { radius = $1; if ($2 > width) width = $2 }
  $1 == "total" { print $2, radius, width }' "$folder/out")
echo "$found"
[ "$found" = "4294967296 161 162989898" ]
