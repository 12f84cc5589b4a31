# Paper Ox in Drizzle

A route puzzle for the terminal. Steer a paper ox through the rain to the festival, turning it so
that no one panel gets soaked through. There's always a safe way, and it's never the shortest.

    stet build
    tmp/main                    # a random small town
    tmp/main 12 --size large    # a number and a size always give the same town

## Playing
This is town 1, with the rain driving in from the west:

    > #############################################
    > ######(^) . OVN###### .  . ###### .  . ######     (^)  the ox's head
    > ######(o) .  . :::::: .  .  .  .  .  .  . ###     (o)  its hind end
    > ######:::############ . ############::: . ###     :::  eaves
    > ###OVN:::############:::############:::######     OVN  a baker's oven
    > ### . :::############::: . ######### . ######     ***  the festival
    > ### .  . ::::::::::::::: .  .  .  . ***######     ###  houses
    > ### .  .  . ###### .  .  . ##################
    > #############################################

Type `f` or `b` to step forward or back, `l` or `r` to turn, and `w` to wait, as many to a line as
you like. `bbbbl bbbbb llffff` wins this one. The other commands are `undo`, `restart`, `hint`,
`solve`, `map`, `new`, `help` and `quit`.

- The ox has six panels: a face, two shoulders, two haunches and a tail.
- After each move, a panel that faces the wind gains 1, unless its half of the ox is under eaves. One
  that faces an oven in the next square loses 2, down to 0. At 6 it's soaked, and the ox is ruined.
- A turn swings the head around the hind end, and needs the whole two-by-two block to be clear.
- The ox has to arrive head first, by a step forward or a turn, so it can't step back onto the
  festival. A turn may swing the head through the festival, but wins only if it ends there.

## What's proved
**Moves.** A step moves the ox one square along its length, a turn faces it a quarter turn to that
side with its hind end where it was, and a wait leaves it in place. It never stands in a house or an
oven, and it can turn exactly when the block is clear. A step is refused only for a house, an oven
or backing into the festival, until the walk is over. The hind end is never on the festival, and a
winning move is a step forward or a turn.

**Panels.** The ox starts dry, and each move changes each panel by just the rain and the drying
above. A panel that's sheltered, or turned from the wind, never gets wetter. The ox wins exactly
when its head is on the festival and every panel is below 6.

**Commands.** The ox is always just what the moves that still stand have made it, so a move that's
refused or taken back leaves no mark. A line of moves stops only at one that's refused. `undo N`
takes back exactly N moves, or none if fewer were made, and `restart` takes back all. `hint`,
`solve`, `map` and `help` change nothing.

**Towns.** The shortest way reaches the festival, no way is shorter, and every way of that length
ruins the ox. The route behind `solve` wins when it's played, and no safe route is shorter. It has
more turns than the shortest way that was found, and is at most twice as long. In a medium or large
town, it would be longer or impossible without the ovens. In making a town, the search for a safe
route gives up once it's past twice the shortest way.

**Hints.** Following the hints wins, from any position, and each move that they give brings the
festival one nearer by a quickest safe route. A hint says to undo only when there's no way on. That
undo is allowed, leads to a place that can be won from, and takes back no more than it must.

**No crashes or hangs.** Making a town for any number, and working out the answer to any line, come
to an end without a panic, provided that town 1 exists at each size. A test checks those three.

## Where the proofs stop
- A number that runs out of layouts falls back on town 1, so it's proved to get a good town, but not
  one of its own. That numbers do get their own, and keep them from one version to the next, is only
  tested.
- They set no limit on time or memory. The searches end because they never visit the same state
  twice, and a hint's search has no limit on the length of a route.
- They're about the moves and numbers behind the screen, and not its text. They take it as given
  which way each compass point lies on the map.

## What's only tested
- Which command a typed line stands for, which town `new` goes to, the command line, and reading and
  printing lines.
- All that's printed. A second player in the tests, who knows only the help and the screen, checks
  the map, every panel and the list of moves after each move. It also checks the two lengths in the
  heading, and wins by typing what `solve` and the hints say.
- That a town has one festival and the right number of ovens, and is closed in by buildings.
- That two towns, whose discarded layouts are costly to search in full, are made within 64 MB.

slow/many_towns.sh, which `stet test` doesn't run, plays `solve`'s route in 200 towns of each size.
