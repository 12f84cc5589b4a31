# Notes

## Open questions about the spec
None.

## Rules that must always hold
1. A panel's dampness is a whole number that comes only from the rain and the drying that it has
   had.
2. The rain wets only the panels that face the wind and aren't under eaves, and an oven dries only
   the panel that's turned toward it.
3. My ox never goes through a house or an oven. It can turn exactly when every square that it would
   sweep is clear.
4. Every town that I'm given can be won in the announced number of moves, and never in fewer.
5. I can never win by just taking a shortest route.
6. An ox that has been soaked through never wins, and a move that's refused or taken back leaves no
   mark on it.
7. If I follow the hints, I win, whatever the wind does. They take back no more moves than they
   must.
8. The ox only ever enters the festival head first.
9. The forecast is always true. The wind on a move depends only on the town, any side that I chose
   with `wind`, and that move's number, whatever I did or took back before.
10. `wind` never changes the streets, the eaves, the ovens, the festival or where the ox starts.
11. The same town and side always give the same puzzle, whatever I played or chose before.
12. A hint says to undo only when there's no safe way on, however long.
13. `wind` says that no route is safe only when none is, of any length.

## Other rules that a player would notice
- When several routes tie for the shortest, all of them ruin the ox. A route's length is its number
  of moves, and a turn counts as one, as a step does.
- Waiting is a move too, and the rain keeps falling.
- Houses give no shelter.
- The rain acts where a move ends, including the move that reaches the festival, which has no roof.
  The ox starts dry.
- A panel that faces both the rain and an oven loses 1 in all, and can't be soaked on that move.
- A line with a typing mistake is refused whole. A blocked move costs nothing, and drops the rest of
  its line, as a win or a ruin does.
- Asking to undo more moves than were made changes nothing.
- In a town's own wind, the best route always has more turns than the shortest one that was found,
  and is at most twice as long. In a medium or large town, it would be longer or impossible without
  the ovens. A side that's chosen with `wind` needn't meet these, and is allowed however long
  its best route is: 339 moves against a shortest way of 31, in town 8958 (large) from the north.
- A shifting town meets those rules under its forecast. Each of its winds blows for at least three
  moves of the best route, which would be longer or impossible if the first wind blew throughout.
- A shifting wind never goes back to a side that it has left.
- The wind's last change comes by move 15, since later ones make towns and hints slower. A shifting
  town's streets would also make a good steady town in its last wind, but they aren't those of the
  steady town with the same number.
- A wait counts toward a route's length. So a shortest way with waits added is a longer route, and
  may win, as in town 69 (small).
- A number for which 10,000 layouts are all turned down gets town 1 of that size and kind of wind,
  without a word. None is known.
- A hint that says to undo should come within 3 seconds. One that names a move may take a few, and
  so may `wind`. A game should run within 300 MB. No search gives up or guesses to meet those.
- When several safe routes are quickest, `hint` and `solve` prefer f, b, l, r and w, in that order,
  at the first move where they differ.
- The wind's line, the map's arrows and the panels show the wind that the next move will get. After
  a win or a ruin, they show the last move's, and the line still lists the changes after that move.
- The list of moves announces a new wind just before its first move, and not if that move is
  refused.
- `solve` prints its route on one line, which in a large town is often wider than 80 columns.
- `new` goes to the next town number, with the same size and kind of wind. Naming two kinds is
  refused. Nothing is saved between runs.
- The end of the input ends the game, as `quit` does, with exit code 0.
