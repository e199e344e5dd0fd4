#!/bin/sh
# Runs the built program on the files in examples/, and checks each exit code.
set -eu
examples="$(dirname "$0")/../examples"

expect_exit() {
  expected=$1
  shift
  code=0
  "$PROGRAM" "$@" > out 2> err || code=$?
  [ "$code" = "$expected" ] || { echo "$*: exit code $code, not $expected: $(cat err)"; exit 1; }
}

# Counted by hand: a flute, a contrabassoon, 3 trombones, a tuba, 3 percussion, a harp and a violin.
expect_exit 0 "$examples/orchestra.txt" "$examples/concert.txt"
grep -qx 'Hire 11 extras:' out

# Without the walk, the offstage trumpet takes one more.
grep -v '^walk' "$examples/concert.txt" > no-walk
expect_exit 0 "$examples/orchestra.txt" no-walk
grep -qx 'Hire 12 extras:' out

expect_exit 1 "$examples/concert.txt"
expect_exit 2 missing

if [ -w /dev/full ]; then
  code=0
  "$PROGRAM" "$examples/orchestra.txt" "$examples/concert.txt" > /dev/full 2> err || code=$?
  [ "$code" = 3 ] || { echo "lost output gave exit code $code"; exit 1; }
fi

# README.md shows the small example and its plan, each as one indented block.
readme=$(cat "$examples/../README.md")
expect_exit 0 "$examples/small.txt"
for shown in "$examples/small.txt" out; do
  block=$(sed 's/^./    &/' "$shown")
  [ -n "$block" ]
  case $readme in
    *"$block"*) ;;
    *) echo "README.md doesn't show $shown"; exit 1 ;;
  esac
done
