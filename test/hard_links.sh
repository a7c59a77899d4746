#!/bin/sh
# Backs up an unfinished census with `cp -al`, finishes it, and then resumes the backup for a moment.
set -e

printf 'pegs A B C\ndisks 11\nlink A -> B -> C -> A\n' > puzzle

# Takes a number of lines and a folder. The census is stopped by its pipe, soon after those lines.
stop_after() {
  "$PROGRAM" puzzle "$2" --save-every 0s $route | head -n "$1" > /dev/null
}

for route in '' --route; do
  rm -rf whole work backup
  "$PROGRAM" puzzle whole $route > expected
  stop_after 50 work
  cp -al work backup

  "$PROGRAM" puzzle work $route | cmp - expected
  stop_after 100 backup
  "$PROGRAM" puzzle work $route | cmp - expected
  "$PROGRAM" puzzle backup $route | cmp - expected
done
