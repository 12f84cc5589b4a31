#!/bin/sh
# The searches for a best route that cost the game the most, whether for a hint or for `wind`. This
# checks their answers and their memory, and slow/limits.sh times them.
set -eu
. "$(dirname "$0")/helpers.sh"

play 4641 large shifting bwwlwwrfw hint undo hint
expect_line 'Try f (step west). The festival is 82 moves away.'
play 13898 large steady 'wind west' bbbbblffffflrwfbbww hint undo hint
expect_line 'Try f (step west). The festival is 136 moves away.'
play 8072 large steady 'wind south' fffffrrbbbbb hint undo hint
expect_line 'Try l (face north). The festival is 67 moves away.'
play 4823 large shifting wbrlfrwwff hint 'undo 8' hint
expect_line 'Try f (step east). The festival is 70 moves away.'

# A side is allowed however long its best route is, so ruling one out takes a full search.
play 57 large steady 'wind south'
expect_line 'The shortest way takes 34 moves, and ruins the ox. A safe one takes 95.'
play 8958 large steady 'wind north'
expect_line 'The shortest way takes 31 moves, and ruins the ox. A safe one takes 339.'
play 434 large steady 'wind west'
expect_line 'With rain from the west, no route is safe here. Nothing has changed.'
play 3686 large steady 'wind north'
expect_line 'With rain from the north, no route is safe here. Nothing has changed.'

# In shifting town 124, the ox can wait for ever under the eaves. The last wind stays for good.
play 124 small shifting "ff$(waits 200000)" hint bbrbbbbbrbbbbllffff
[ "$(grep -c 'The rain now drives in' "$out")" = 1 ] || give_up "the wind didn't change just once"
expect_text 'The festival is 19 moves away.'
expect_text 'dances into the festival after 200021 moves.'
