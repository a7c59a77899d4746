#!/bin/sh
# Opens folders that earlier versions of the program left. Each is beside its puzzle, and those that
# go on have that version's whole output. `with_route` is from just before links took `for`, `stamped`
# from after run files had stamps, `unstamped` and `no_files` from just before that, and the rest
# from the first version.
set -e

samples="$(dirname "$0")/old_folders"
for name in finished no_files stamped; do
  cp -R "$samples/$name/work" "$name"
  code=0
  "$PROGRAM" "$samples/$name/puzzle" "$name" --route > out 2> err || code=$?
  [ "$code" = 2 ]
  [ ! -s out ]
  grep -q 'start again with --route in an empty folder' err
  diff -r "$samples/$name/work" "$name"

  "$PROGRAM" "$samples/$name/puzzle" "$name" | cmp - "$samples/$name/expected"
  [ "$(ls -A "$name" | tr '\n' ' ')" = "checkpoint counts " ]
done

cp -R "$samples/with_route/work" with_route
"$PROGRAM" "$samples/with_route/puzzle" with_route --route | cmp - "$samples/with_route/expected"

# Takes a sample's name, and any file to put in place of its run.
copy_sample() {
  rm -rf work
  cp -R "$samples/$1/work" work
  if [ -n "$2" ]; then cp "$2" work/layer-13-0.census; fi
}

expect_too_old() {
  copy_sample "$@"
  echo 'left over' | tee work/layer-99-0.census >> work/counts
  rm -rf before
  cp -R work before
  code=0
  "$PROGRAM" "$samples/$1/puzzle" work > out 2> err || code=$?
  [ "$code" = 2 ]
  [ ! -s out ]
  grep -q 'start again in an empty folder' err
  diff -r before work
}

for name in five_pegs overhang ring unstamped; do expect_too_old "$name"; done

# This has no stamp, and is from the same puzzle with its ring reversed.
reversed="$samples/unstamped/reversed-ring.census"
expect_too_old unstamped "$reversed"

copy_sample stamped "$reversed"
code=0
"$PROGRAM" "$samples/stamped/puzzle" work > out 2> err || code=$?
[ "$code" = 1 ]
grep -q 'layer-13-0.census is damaged' err
head -n "$(wc -l < out)" "$samples/stamped/expected" | cmp - out
