#!/bin/sh
# Whatever FOLDER names and however it's spelled, it's refused unless it's a folder, and is used if
# it is one.
set -e

printf 'pegs A B C\ndisks 2\nlink all\n' > puzzle
mkdir things
echo 'my notes' > things/notes
: > things/empty
ln -s notes things/link
mkfifo things/pipe
ls -l --full-time puzzle things > before

for thing in puzzle things/notes things/empty things/link things/pipe /dev/null; do
  for ending in '' / // /.; do
    code=0
    "$PROGRAM" puzzle "$thing$ending" > out 2> err || code=$?
    [ "$code" = 2 ] || { echo "$thing$ending exited with $code"; exit 1; }
    [ ! -s out ]
    grep -q "isn't a folder" err
  done
done

ls -l --full-time puzzle things | cmp - before

mkdir work
ln -s work link
for folder in link link/ work/; do "$PROGRAM" puzzle "$folder" > out; done

# Whatever is there, each way to end its name has the same exit code, output and files as none.
outcome() {
  rm -rf place
  mkdir place place/empty place/mine
  echo 'my notes' | tee place/notes > place/mine/notes
  cp -R work place/census
  ln -s census place/link
  ln -s nowhere place/broken
  (cd place/empty && "$PROGRAM" ../../puzzle "$1" 2> /dev/null) || echo "exit $?"
  ls -AR place
}

for thing in . new ../new/deeper ../empty ../mine ../census "$PWD/place/census" ../link ../broken \
  ../notes ../notes/below; do
  outcome "$thing" > expected
  for ending in / /. /./ //. /./.; do
    outcome "$thing$ending" | cmp - expected || { echo "$thing$ending isn't $thing"; exit 1; }
  done
done
