#!/bin/sh
# The hints to undo that cost the game the most. This checks their answers and their memory, and
# slow/limits.sh times them.
set -eu
. "$(dirname "$0")/helpers.sh"

expect_undo() { expect_line "There's no safe way on from here. Type undo $1."; }

play 4641 large shifting bwwlwwrfw hint
expect_undo 1
play 13898 large steady 'wind west' bbbbblffffflrwfbbww hint
expect_undo 1
play 8072 large steady 'wind south' fffffrrbbbbb hint
expect_undo 1
play 4823 large shifting wbrlfrwwff hint
expect_undo 8

# This is a long walk in a town where each lost position is costly to rule out.
play 5539 large steady 'wind east' rffffffffflwbbffbbbbbrlfffbbbb "$(waits 50000)" bbbwfwbb hint
expect_undo 50016

# In town 1, the ox can wait for ever after two steps back. After 200,000 moves, a hint still finds
# the fatal one.
play 1 small steady "bb$(waits 200000)" ffwwwwww hint restart
expect_text 'The ox folds up'
expect_undo 2
expect_line 'Took back 200,007 moves.'
