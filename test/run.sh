#!/bin/sh
# Plays the built program, $PROGRAM, in an empty folder.
set -eu

expect_text() {
  grep -qF -- "$2" "$1" || { echo "expected '$2', but got: $(tail -n 30 "$1")"; exit 1; }
}

# The route that the game gives away wins, at every size.
for size in small medium large; do
  for town in $(seq 1 20); do
    route=$(echo solve | "$PROGRAM" "$town" --size "$size" | sed -n 's/.* route is \(.*\)\.$/\1/p')
    echo "$route" | "$PROGRAM" "$town" --size "$size" > out
    expect_text out 'Nobody could do it in fewer.'
  done
done

# In town 1, the ox can wait for ever after two steps back. After 200,000 moves, a hint still finds
# the fatal one.
{ printf bb; head -c 200000 /dev/zero | tr '\0' w; printf '\nffwwwwww\nhint\nrestart\n'; } |
  "$PROGRAM" 1 > out
expect_text out 'The ox folds up'
expect_text out 'Type undo 2.'
expect_text out 'Took back 200,007 moves.'
