#!/bin/sh
# Whatever FOLDER names and however it's spelled, it's refused unless it's a folder.
set -e

printf 'pegs A B C\ndisks 2\nlink all\n' > puzzle
mkdir things
echo 'my notes' > things/notes
: > things/empty
ln -s notes things/link
mkfifo things/pipe
ls -l --full-time puzzle things > before

for thing in puzzle things/notes things/empty things/link things/pipe /dev/null; do
  for ending in '' / // /.; do
    code=0
    "$PROGRAM" puzzle "$thing$ending" > out 2> err || code=$?
    [ "$code" = 2 ] || { echo "$thing$ending exited with $code"; exit 1; }
    [ ! -s out ]
    grep -q "isn't a folder" err
  done
done

ls -l --full-time puzzle things | cmp - before

mkdir work
ln -s work link
for folder in link link/ work/; do "$PROGRAM" puzzle "$folder" > out; done
