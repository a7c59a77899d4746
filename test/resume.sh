#!/bin/sh
# Kills the built program again and again, under changing limits, and damages its files.
set -e

# Whether the checkpoint's frontier, which it names first, is large enough to be in a file.
frontier_has_file() {
  grep -aos 'layer-[0-9]*-[0-9]*\.census' work/checkpoint > now || true
  [ -f "work/$(head -n 1 now)" ]
}

# Waits for a new checkpoint with such a frontier.
wait_for_progress() {
  while kill -0 "$pid" 2> /dev/null; do
    if frontier_has_file && ! cmp -s now seen; then
      mv now seen
      return
    fi
    sleep 0.05
  done
}

# Takes a puzzle, and how often to save.
check() {
  rm -rf work whole damaged
  printf "$1" > puzzle
  "$PROGRAM" puzzle whole > expected
  : > seen
  for memory in 8M 64M 20M 1G 8M 32M; do
    "$PROGRAM" puzzle work --memory "$memory" --save-every "$2" > /dev/null &
    pid=$!
    wait_for_progress
    kill -9 "$pid" 2> /dev/null || true
    wait "$pid" 2> /dev/null || true
    if [ ! -d damaged ] && frontier_has_file; then cp -R work damaged; fi
  done

  "$PROGRAM" puzzle work > out
  cmp expected out
  [ "$(ls -A work | tr '\n' ' ')" = "checkpoint counts " ]

  for file in damaged/*.census; do
    printf 'damage' | dd of="$file" bs=1 seek=100 conv=notrunc 2> /dev/null
  done
  code=0
  "$PROGRAM" puzzle damaged > out 2> err || code=$?
  [ "$code" = 1 ]
  grep -q 'census is damaged' err
  head -n "$(wc -l < out)" expected | cmp - out
}

check 'pegs A B C D E\ndisks 14\nlink all\n' 0s
check 'pegs A B C D E F\ndisks 10\nlink A -> B -> C -> D -> E -> F -> A -> C -> E -> A -> D\n' 0s
check 'pegs A B C D\ndisks 14\nlink A -> B -> C -> D -> A\n' 10ms
