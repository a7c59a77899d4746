#!/bin/sh
# Resumes folders that earlier versions of the program left. `unstamped` is from before files had
# stamps, and the rest are from the first version, which stored a word for each position. Each is
# beside its puzzle, and the whole output of that version.
set -e

samples="$(dirname "$0")/old_folders"
for name in five_pegs finished overhang ring unstamped; do
  cp -R "$samples/$name/work" "$name"
  "$PROGRAM" "$samples/$name/puzzle" "$name" | cmp - "$samples/$name/expected"
  [ "$(ls -A "$name" | tr '\n' ' ')" = "checkpoint counts " ]
done

cp -R "$samples/overhang/work" damaged
printf 'damage' | dd of=damaged/layer-14-0.census bs=1 seek=5000 conv=notrunc 2> /dev/null
code=0
"$PROGRAM" "$samples/overhang/puzzle" damaged > out 2> err || code=$?
[ "$code" = 1 ]
grep -q 'layer-14-0.census is damaged' err

# That file is from the same version, for the same puzzle with its ring reversed.
cp -R "$samples/unstamped/work" swapped
cp "$samples/unstamped/reversed-ring.census" swapped/layer-13-0.census
code=0
"$PROGRAM" "$samples/unstamped/puzzle" swapped > out 2> err || code=$?
[ "$code" = 2 ] || { grep total out; exit 1; }
