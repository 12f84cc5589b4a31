#!/bin/sh
# Gives the built program, $PROGRAM, the commands that cost it the most.
#
# `stet test` runs this on a development build, which is several times slower than the game, so it
# checks only the answers and the memory. slow/limits.sh sets TIMED, to check the time too.
set -eu

if ! env time -f %M -o peak true; then
  echo 'measuring memory needs GNU time' > "$SKIP_FILE"
  exit 0
fi

# play TOWN WIND LINE... types the lines in a large town, and leaves what's printed in `out`. The
# whole game gets 300 MB, and if it's timed, $seconds of processor time.
play() {
  town=$1 wind=$2
  shift 2
  printf '%s\n' "$@" > in
  (
    if [ "${TIMED:-}" ]; then ulimit -t "$seconds"; fi
    env time -f %M -o peak "$PROGRAM" "$town" --size large --wind "$wind"
  ) < in > out || give_up "was stopped with code $?"
  megabytes=$(($(cat peak) * 1024 / 1000000))
  [ "$megabytes" -lt 300 ] || give_up "took $megabytes MB"
}

give_up() { echo "town $town ($wind) $1 on: $(cut -c -80 in)"; exit 1; }

expect_line() {
  grep -qxF -- "$1" out || { echo "expected '$1', but got: $(tail -n 30 out)"; exit 1; }
}

expect_undo() { expect_line "There's no safe way on from here. Type undo $1."; }

# A hint to undo comes within 3 seconds.
seconds=3
play 4641 shifting bwwlwwrfw hint
expect_undo 1
play 13898 steady 'wind west' bbbbblffffflrwfbbww hint
expect_undo 1
play 8072 steady 'wind south' fffffrrbbbbb hint
expect_undo 1
play 4823 shifting wbrlfrwwff hint
expect_undo 8

# It does after a long walk too, in a town where each lost position is costly to rule out.
waits=$(head -c 50000 /dev/zero | tr '\0' w)
play 5539 steady 'wind east' rffffffffflwbbffbbbbbrlfffbbbb "$waits" bbbwfwbb hint
expect_undo 50016

# Finding the quickest route takes longer than finding that there's none, and the most memory.
seconds=20
play 4641 shifting bwwlwwrfw hint undo hint
expect_line 'Try f (step west). The festival is 82 moves away.'
play 13898 steady 'wind west' bbbbblffffflrwfbbww hint undo hint
expect_line 'Try f (step west). The festival is 136 moves away.'
play 8072 steady 'wind south' fffffrrbbbbb hint undo hint
expect_line 'Try l (face north). The festival is 67 moves away.'
play 4823 shifting wbrlfrwwff hint 'undo 8' hint
expect_line 'Try f (step east). The festival is 70 moves away.'
play 3686 steady 'wind north'
expect_line 'With rain from the north, no route is safe here. Nothing has changed.'
play 8958 steady 'wind north'
expect_line 'The shortest way takes 31 moves, and ruins the ox. A safe one takes 339.'

# Millions of oxen are reached on the way to these routes, which takes a development build too long.
# The second is the slowest hint known.
[ "${TIMED:-}" ] || exit 0
play 691 steady 'wind south' lbfrwfwffwf hint
expect_line 'Try l (face north). The festival is 772 moves away.'
play 691 steady 'wind south' lbbbbbrrrlbbbbwwbbbbblffffrrbbbbbbbbw hint
expect_line 'Try b (step east). The festival is 1,067 moves away.'
