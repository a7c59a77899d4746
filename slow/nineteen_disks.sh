#!/bin/sh
# Counts the 274,877,906,944 positions of four pegs and 19 disks in 64 MB, which takes some minutes.
# As words they would take 2 TB. Usage: PROGRAM=tmp/main slow/nineteen_disks.sh
set -e

folder=$(mktemp -d)
trap 'rm -rf "$folder"' EXIT
printf 'pegs A B C D\ndisks 19\nlink all\n' > "$folder/puzzle"
"$PROGRAM" "$folder/puzzle" "$folder/work" --memory 64M > "$folder/out"

# The total, the greatest distance and the widest layer, as Korf published them.
found=$(awk '
  $1 ~ /^[0-9]+$/ { radius = $1; if ($2 > width) width = $2 }
  $1 == "total" { print $2, radius, width }' "$folder/out")
echo "$found"
[ "$found" = "274877906944 257 6948258804" ]
