#!/bin/sh
# Plays the route that `solve` gives in the first towns of each size and kind of wind, and in every
# side that the steady ones allow. LAST_TOWN says how far to go.
set -eu
. "$(dirname "$0")/helpers.sh"

given_route() { sed -n 's/.* route is \(.*\)\.$/\1/p' "$out"; }

expect_best_win_in() {
  expect_text "A safe one takes $1."
  expect_text "dances into the festival after $1 moves."
  expect_text 'Nobody could do it in fewer.'
}

# The route wins head first, in the announced number of moves. It's typed a move to a line, so that
# the map is drawn after each.
check_town() {
  play "$@" solve
  route=$(given_route)
  play "$@" "$(echo "$route" | fold -w 1)"
  expect_best_win_in "${#route}"
  case $route in
    *[flr]) ;;
    *) give_up "the route doesn't end head first" ;;
  esac
  if grep -qF '*o*' "$out"; then give_up 'the route puts the hind end on the festival'; fi
}

# Each side is either refused, or won in the announced number of moves.
check_sides() {
  town=$1 size=$2
  for side in north east south west; do
    play "$town" "$size" steady "wind $side" solve
    if grep -q "^With rain from the $side, .* Nothing has changed" "$out"; then continue; fi
    route=$(given_route)
    play "$town" "$size" steady "wind $side" "$route"
    expect_line "Town $town ($size). The rain drives in from the $side."
    expect_best_win_in "${#route}"
  done
}

for size in small medium large; do
  for town in $(seq 1 "${LAST_TOWN:-50}"); do check_town "$town" "$size" steady; done
  for town in $(seq 1 "${LAST_TOWN:-20}"); do check_town "$town" "$size" shifting; done
  for town in $(seq 1 "${LAST_TOWN:-20}"); do check_sides "$town" "$size"; done
done
