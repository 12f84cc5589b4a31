# Paper Ox in Drizzle

A route puzzle for the terminal. Steer a paper ox through the rain to the festival, turning it so
that no one panel gets soaked through. There's always a safe way, and it's never the shortest.

    stet build
    tmp/main                    # a random small town
    tmp/main 12 --size large    # a number and a size always give the same town

## Playing
This is town 1, with the rain driving in from the west:

    > #############################################
    > ######(^) . OVN###### .  . ###### .  . ######     (^)  the ox's head
    > ######(o) .  . :::::: .  .  .  .  .  .  . ###     (o)  its hind end
    > ######:::############ . ############::: . ###     :::  eaves
    > ###OVN:::############:::############:::######     OVN  a baker's oven
    > ### . :::############::: . ######### . ######     ***  the festival
    > ### .  . ::::::::::::::: .  .  .  . ***######     ###  houses
    > ### .  .  . ###### .  .  . ##################
    > #############################################

Type `f` or `b` to step forward or back, `l` or `r` to turn, and `w` to wait, as many to a line as
you like. `bbbbl bbbbb llffff` wins this one. The other commands are `undo`, `restart`, `hint`,
`solve`, `map`, `new`, `help` and `quit`.

- The ox has six panels: a face, two shoulders, two haunches and a tail.
- After each move, a panel that faces the wind gains 1, unless its half of the ox is under eaves. One
  that faces an oven in the next square loses 2, down to 0. At 6 it's soaked, and the ox is ruined.
- A turn swings the head around the hind end, and needs the whole two-by-two block to be clear.
- The ox has to arrive head first, by a step forward or a turn, so it can't step back onto the
  festival. A turn may swing the head through the festival, but wins only if it ends there.

## What's proved
- Each move changes each panel by just the rain and the drying above. A panel that's sheltered, or
  turned from the wind, never gets wetter.
- The ox never stands in a house or an oven, and it can turn exactly when the block is clear.
- The hind end is never on the festival, in play or on the route behind `solve`, and a winning move
  is a step forward or a turn. A step is refused only for a house, an oven or backing into the
  festival, until the walk is over.
- A town is kept only if it has a safe route, and none of its shortest routes wins, however many tie.
  The route behind `solve` is safe, and no safe route is shorter.
- The ox is always just what the moves that still stand have made it, so a move that's refused or
  taken back leaves no mark. A soaked ox never wins.
- A hint comes from a quickest safe route, and says that there's no way on only when there's none.

## What's only tested
- That each move lands where it should, and that the generator comes up with a town.
- The length that's shown for the shortest way, and how far back a hint sends you.
- Reading commands, and all that's printed. A second player in the tests, who knows only the help
  and the screen, checks the map and every panel move by move.

slow/many_towns.sh, which `stet test` doesn't run, plays `solve`'s route in 200 towns of each size.
