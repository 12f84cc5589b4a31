# Notes

## Rules that must always hold
1. A panel's dampness is a whole number that comes only from the rain and the drying that it has
   had. The rain wets only the panels that face the wind and aren't under eaves, and an oven dries
   only the panel that's turned toward it.
2. My ox never goes through a house or an oven. It can turn exactly when every square that it would
   sweep is clear.
3. The ox only ever enters the festival head first.
4. An ox that has been soaked through never wins.
5. A move that's refused or taken back leaves no mark on the ox.
6. Every town that I'm given can be won in the announced number of moves, and never in fewer.
7. I can never win by just taking a shortest way. When several tie, all of them ruin the ox.
8. If I follow the hints, I win, whatever the wind does. A hint says to undo only when there's no
   safe way on, however long, and takes back no more moves than it must.
9. The forecast is always true. The wind on a move depends only on the town, any side that I chose
   with `wind`, and that move's number, whatever I did or took back before.
10. The same town and side always give the same puzzle, whatever I played or chose before. `wind`
    never changes the streets, the eaves, the ovens, the festival or where the ox starts.
11. `wind` says that no route is safe only when none is, of any length.

## Other rules that a player would notice
- A route's length is its number of moves, and a step, a turn and a wait each count as one. So a
  shortest way with waits added is a longer route, and may win, as in town 69 (small).
- The rain acts where a move ends, including the move that reaches the festival, which has no roof.
- A panel that faces both the rain and an oven loses 1 in all, and can't be soaked on that move.
- A line with a typing mistake is refused whole. A blocked move drops the rest of its line, as a win
  or a ruin does.
- When several safe routes are quickest, `hint` and `solve` prefer f, b, l, r and w, in that order,
  at the first move where they differ.
- `solve` prints its route on one line, which in a large town is often wider than 80 columns.
- A side that's chosen with `wind` is allowed however long its best route is: 339 moves against a
  shortest way of 31, in town 8958 (large) from the north.
- A shifting town's streets would also make a good steady town in its last wind, but they aren't
  those of the steady town with the same number.
- After a win or a ruin, the wind's line, the map's arrows and the panels show the last move's wind,
  and the line still lists the changes after that move.
- The list of moves announces a new wind just before its first move, and not if that move is
  refused.
- `new` is refused if it names two numbers, two sizes or two kinds of wind.
- The game tries 10,000 layouts for a number before it falls back on town 1, which it does without a
  word. No number is known to need that.
- A hint that says to undo should come within 3 seconds. One that names a move may take a few, and
  so may `wind`. A game should run within 300 MB. No search gives up or guesses to meet those.
- The end of the input ends the game, as `quit` does, with exit code 0. Nothing is saved between
  runs.
