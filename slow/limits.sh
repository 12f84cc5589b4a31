#!/bin/sh
# Times the costliest commands. `stet test` can't, since it plays a development build, which is
# several times slower than the game. After `stet build`:
#   PROGRAM=tmp/main slow/limits.sh
set -eu
tests=$(dirname "$0")/../test
. "$tests/helpers.sh"

# within_seconds LIMIT COMMAND... gives each game that the command plays that much processor time.
within_seconds() (
  ulimit -t "$1"
  shift
  "$@"
)

# Millions of oxen are reached on the way to these routes, which takes a development build too long.
# The second is the slowest hint known.
play_slowest_hints() {
  play 691 large steady 'wind south' lbfrwfwffwf hint
  expect_line 'Try l (face north). The festival is 772 moves away.'
  play 691 large steady 'wind south' lbbbbbrrrlbbbbwwbbbbblffffrrbbbbbbbbw hint
  expect_line 'Try b (step east). The festival is 1,067 moves away.'
}

within_seconds 3 sh "$tests/hints_to_undo.sh"
within_seconds 20 sh "$tests/long_searches.sh"
within_seconds 20 play_slowest_hints
