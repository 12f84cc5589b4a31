# Notes

## Open questions about the spec
- **Should a town be turned down if a shortest route wins once waits are added?** It's kept today,
  since the waits make the route longer. In town 69 (small), `ffffrffwfflfff` is a shortest way with
  one wait, and nobody can do better. Of the first 9,999 towns, 12 small and 31 medium ones can be won
  like that. In town 7486 (large), it's the route that `solve` gives. Turning them down would give
  those numbers other towns.
- **Should a number that runs out of layouts say so?** It gets town 1 under its own number, without a
  word. The game could say that it's town 1, or refuse the number. None of 1 to 9,999 runs out, at any
  size.
- **May a hint take a few seconds?** It rules out routes of every length before it says to undo. The
  worst of 9,999 hints in large towns took 5 s, and the largest took 310 MB. A limit on the length
  would be quicker, but a hint could then take back moves that didn't lose the game.

## Rules that must always hold
1. A panel's dampness is a whole number that comes only from the rain and the drying that it has had.
2. The rain wets only the panels that face the wind and aren't under eaves, and an oven dries only
   the panel that's turned toward it.
3. My ox never goes through a house or an oven. It can turn exactly when every square that it would
   sweep is clear.
4. Every town that I'm given can be won in the announced number of moves.
5. I can never win by just taking a shortest route.
6. An ox that has been soaked through never wins, and a move that's refused or taken back leaves no
   mark on it.
7. If I follow the hints, I win.
8. The ox only ever enters the festival head first.

## Other rules that a player would notice
- When several routes tie for the shortest, all of them ruin the ox. A route's length is its number
  of moves, and a turn counts as one, as a step does.
- Waiting is a move too, and the rain keeps falling.
- Houses give no shelter.
- The rain acts where a move ends, including the move that reaches the festival, which has no roof.
  The ox starts dry.
- A panel that faces both the rain and an oven loses 1 in all, and can't be soaked on that move.
- A line with a typing mistake is refused whole. A blocked move costs nothing, and drops the rest of
  its line, as a win or a ruin does.
- Asking to undo more moves than were made changes nothing.
- The best route always has more turns than the shortest one that was found, and is at most twice as
  long. In a medium or large town, it would be longer or impossible without the ovens.
- A number for which 10,000 layouts are all turned down gets town 1 of that size. None is known.
- `solve` prints its route on one line, which in a large town is often wider than 80 columns.
- `new` goes to the next town number, at the same size. Nothing is saved between runs.
- The end of the input ends the game, as `quit` does, with exit code 0.
