#!/bin/sh
# Kills the built program again and again, under changing limits, and damages its files.
set -e

# Waits for a new checkpoint whose frontier, which it names first, is large enough to be in a file.
wait_for_progress() {
  while kill -0 "$pid" 2> /dev/null; do
    grep -aos 'layer-[0-9]*-[0-9]*\.census' work/checkpoint > now || true
    if [ -f "work/$(head -n 1 now)" ] && ! cmp -s now seen; then
      mv now seen
      return
    fi
    sleep 0.05
  done
}

check() {
  rm -rf work whole damaged
  printf "$1" > puzzle
  "$PROGRAM" puzzle whole > expected
  : > seen
  for memory in 8M 64M 20M 1G 8M 32M; do
    "$PROGRAM" puzzle work --memory "$memory" --save-every 0s > /dev/null &
    pid=$!
    wait_for_progress
    kill -9 "$pid" 2> /dev/null || true
    wait "$pid" 2> /dev/null || true
    [ -d damaged ] || cp -R work damaged
  done

  "$PROGRAM" puzzle work > out
  cmp expected out
  [ "$(ls -A work | tr '\n' ' ')" = "checkpoint counts " ]

  for file in damaged/*.census; do
    printf 'damage' | dd of="$file" bs=1 seek=100 conv=notrunc 2> /dev/null
  done
  code=0
  "$PROGRAM" puzzle damaged > out 2> err || code=$?
  [ "$code" = 1 ]
  grep -q 'census is damaged' err
  head -n "$(wc -l < out)" expected | cmp - out
}

check 'pegs A B C D E\ndisks 11\nlink all\n'
check 'pegs A B C D E F\ndisks 10\nlink A -> B -> C -> D -> E -> F -> A -> C -> E -> A -> D\n'
