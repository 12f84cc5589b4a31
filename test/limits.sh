#!/bin/sh
# Gives the built program, $PROGRAM, the commands that cost it the most.
set -eu

# play TOWN WIND LINE... types the lines in a large town, and leaves what's printed in `out`. The
# whole game gets $seconds of processor time, which doesn't depend on how busy the machine is.
play() {
  town=$1 wind=$2
  shift 2
  printf '%s\n' "$@" > in
  (ulimit -t "$seconds"; exec "$PROGRAM" "$town" --size large --wind "$wind") < in > out ||
    { echo "town $town ($wind) was stopped with code $? on: $*"; exit 1; }
}

expect_line() {
  grep -qxF -- "$1" out || { echo "expected '$1', but got: $(tail -n 30 out)"; exit 1; }
}

expect_undo() { expect_line "There's no safe way on from here. Type undo $1."; }

# A hint to undo comes within 3 seconds.
seconds=3
play 4641 shifting bwwlwwrfw hint
expect_undo 1
play 13898 steady 'wind west' bbbbblffffflrwfbbww hint
expect_undo 1
play 8072 steady 'wind south' fffffrrbbbbb hint
expect_undo 1
play 4823 shifting wbrlfrwwff hint
expect_undo 8
