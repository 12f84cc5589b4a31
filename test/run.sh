#!/bin/sh
# Plays the built program, $PROGRAM, in an empty folder.
set -eu

expect_text() {
  grep -qF -- "$2" "$1" || { echo "expected '$2', but got: $(tail -n 30 "$1")"; exit 1; }
}

# The route that the game gives away wins head first, in the announced number of moves. It's typed
# a move to a line, so that the map is drawn after each.
play_towns() {
  size=$1 wind=$2
  for town in $(seq 1 "$3"); do
    route=$(echo solve | "$PROGRAM" "$town" --size "$size" --wind "$wind" | sed -n 's/.* route is \(.*\)\.$/\1/p')
    echo "$route" | fold -w 1 | "$PROGRAM" "$town" --size "$size" --wind "$wind" > out
    expect_text out "A safe one takes ${#route}."
    expect_text out "dances into the festival after ${#route} moves."
    expect_text out 'Nobody could do it in fewer.'
    case $route in
      *[flr]) ;;
      *) echo "town $town ($size, $wind): $route doesn't end head first"; exit 1 ;;
    esac
    if grep -qF '*o*' out; then
      echo "town $town ($size, $wind): $route puts the hind end on the festival"
      exit 1
    fi
  done
}

for size in small medium large; do
  play_towns "$size" steady "${LAST_TOWN:-50}"
  play_towns "$size" shifting "${LAST_TOWN:-20}"
done

# Each side is either refused, or won by the route that's given away in the announced number of moves.
play_sides() {
  for town in $(seq 1 "$2"); do
    for side in north east south west; do
      printf 'wind %s\nsolve\n' "$side" | "$PROGRAM" "$town" --size "$1" > out
      if grep -q "^With rain from the $side, .* Nothing has changed" out; then continue; fi
      route=$(sed -n 's/.* route is \(.*\)\.$/\1/p' out)
      printf 'wind %s\n%s\n' "$side" "$route" | "$PROGRAM" "$town" --size "$1" > out
      expect_text out "Town $town ($1). The rain drives in from the $side."
      expect_text out "A safe one takes ${#route}."
      expect_text out "dances into the festival after ${#route} moves."
      expect_text out 'Nobody could do it in fewer.'
    done
  done
}

for size in small medium large; do
  play_sides "$size" "${LAST_TOWN:-20}"
done

# A side is allowed however long its best route is, so ruling one out takes a full search.
echo 'wind south' | "$PROGRAM" 57 --size large > out
expect_text out 'The shortest way takes 34 moves, and ruins the ox. A safe one takes 95.'
echo 'wind west' | "$PROGRAM" 434 --size large > out
expect_text out 'With rain from the west, no route is safe here.'

# In town 1, the ox can wait for ever after two steps back. After 200,000 moves, a hint still finds
# the fatal one.
{ printf bb; head -c 200000 /dev/zero | tr '\0' w; printf '\nffwwwwww\nhint\nrestart\n'; } |
  "$PROGRAM" 1 > out
expect_text out 'The ox folds up'
expect_text out 'Type undo 2.'
expect_text out 'Took back 200,007 moves.'

# In shifting town 124, the ox can wait for ever under the eaves. The last wind stays for good.
{ printf ff; head -c 200000 /dev/zero | tr '\0' w; printf '\nhint\nbbrbbbbbrbbbbllffff\n'; } |
  "$PROGRAM" 124 --wind shifting > out
[ "$(grep -c 'The rain now drives in' out)" = 1 ]
expect_text out 'The festival is 19 moves away.'
expect_text out 'dances into the festival after 200021 moves.'
