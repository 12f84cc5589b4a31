# Paper Ox in Drizzle

A route puzzle for the terminal. Steer a paper ox through the rain to the festival, turning it so
that no one panel gets soaked through. There's always a safe way, and it's never the shortest.

    stet build
    tmp/main                        # a random small town
    tmp/main 12 --size large        # a number, a size and a kind of wind always give the same town
    tmp/main 124 --wind shifting    # the wind changes on the way

## Playing
This is town 1, with the rain driving in from the west:

    > #############################################
    > ######(^) . OVN###### .  . ###### .  . ######     (^)  the ox's head
    > ######(o) .  . :::::: .  .  .  .  .  .  . ###     (o)  its hind end
    > ######:::############ . ############::: . ###     :::  eaves
    > ###OVN:::############:::############:::######     OVN  a baker's oven
    > ### . :::############::: . ######### . ######     ***  the festival
    > ### .  . ::::::::::::::: .  .  .  . ***######     ###  houses
    > ### .  .  . ###### .  .  . ##################
    > #############################################

Type `f` or `b` to step forward or back, `l` or `r` to turn, and `w` to wait, as many to a line as
you like. `bbbbl bbbbb llffff` wins this one. The other commands are `undo`, `restart`, `hint`,
`solve`, `map`, `wind`, `new`, `help` and `quit`.

- The ox has six panels: a face, two shoulders, two haunches and a tail.
- After each move, a panel that faces the wind gains 1, unless its half of the ox is under eaves.
  One that faces an oven in the next square loses 2, down to 0. At 6 it's soaked, and the ox is
  ruined.
- A turn swings the head around the hind end, and needs the whole two-by-two block to be clear.
- The ox has to arrive head first, by a step forward or a turn, so it can't step back onto the
  festival. A turn may swing the head through the festival, but wins only if it ends there.

## The same streets in another wind
`wind north`, `wind east`, `wind south` or `wind west` starts the town afresh, with a steady wind
from that side. You can type it at any point, also after a win or a ruin. Town 3 (small) takes 17
moves in its own east wind, and 20 after `wind north`.

- The streets and the start stay as they are. The ox is dry, and has no moves to undo.
- `hint` and `solve` go by the new wind. `undo` and `restart` keep it, and `new` forgets it. Naming
  the town's own side gives the town as you first got it.
- Not every wind makes a puzzle. A side is refused if no route would be safe, as in town 3 from the
  south, or if a shortest way would win. Some towns allow only their own.
- A shifting town has its forecast, so it refuses every side. A refusal says why, and changes
  nothing.

## Shifting winds
A town's wind is `steady` unless you ask for `shifting`, by `--wind` or as in
`new 7 large shifting`. `new` keeps the kind until you name the other. A shifting wind changes once
in a small town, and twice in a medium or large one, and the last wind stays for good. This is town
124 (small, shifting):

       v  v  v  v  v  v  v  v  v  v  v  v  v  v
      ##########################################
      ################## .  . ###### .  . ######
      ###### .  .  .  .  .  . ::::::(<)(o) . ###
      ###### .  . ######### . ######### .  . ###
      ###### . ############ . ######### . OVN###
      ######:::############ . ######### . ######
      ######::: . ###OVN .  .  . ###### .  . ###
      ######*** .  . ::::::::: .  .  .  .  . ###
      ###### .  . ################## .  . ######
      ##########################################
    Wind: north now, east from move 6.

Move 6 is the first to be rained on from the east. `ffwww` sits out the north wind under the eaves,
and `bbr bbbbbr bbbbll ffff` then wins.

- Turns and waits count as moves, and refused moves don't. `undo` and `restart` take the wind back.
- "Now" is the wind that the next move will get, and the arrows and the panels show it too.
- The forecast always matters: in the first wind alone, the quickest safe route would be longer or
  impossible. `hint` and `solve` go by it. They may wait for the wind, but waiting too long can
  lose.

## How long it takes
These are seconds, for towns 1 to 9,999 of each size and kind. Each town was asked for three hints:
at the start, after some random moves, and after some from part way along the best route. A steady
town was also tried from every side, with a hint after random moves in each that it allows. The
typical hint takes under 0.01 s at every size.

| Town             | Typical start | Worst start | Worst hint to undo | Worst move hint | Worst wind |
|------------------|--------------:|------------:|-------------------:|----------------:|-----------:|
| small, steady    |        < 0.01 |        0.02 |                0.1 |             0.1 |        0.1 |
| small, shifting  |          0.01 |         0.2 |                0.1 |             0.1 |            |
| medium, steady   |        < 0.01 |         0.2 |                0.1 |             0.5 |        0.2 |
| medium, shifting |          0.04 |         0.9 |                0.2 |             0.7 |            |
| large, steady    |          0.01 |         0.5 |                0.5 |             0.9 |        0.6 |
| large, shifting  |          0.06 |         1.2 |                0.2 |             1.2 |            |

The costliest of large towns 1 to 14,000, and of shifting ones to 5,100, were then searched for
worse positions. These are the worst commands found, all in large towns. Others may be worse still.
- **The slowest hint** takes 3.9 s, and finds a route of 1,067 moves: town 691, `wind south`,
  `lbbbbbrrrlbbbbwwbbbbblffffrrbbbbbbbbw`, `hint`. The slowest in any other town takes 1.9 s: town
  4641 (shifting), `bwlwwww`, `hint`.
- **The slowest hint to undo** takes 0.5 s: town 5539, `wind east`, `rlwrffffffw`, `hint`.
- **The slowest `wind`** takes 0.6 s: town 8072, `wind south`.
- **The slowest start** takes 1.2 s: town 5989 (shifting).
- **The most memory** is 35 MB: town 9121, `wind south`, `fff`, `hint`.

## What's proved
**Moves.** A step moves the ox one square along its length, a turn faces it a quarter turn to that
side with its hind end where it was, and a wait leaves it in place. It never stands in a house or an
oven. Until it has won or been ruined, it can turn exactly when the two-by-two block is clear, and a
step is refused only for a house, an oven or backing into the festival. The hind end is never on the
festival, and a winning move is a step forward or a turn.

**Panels.** The ox starts dry, and each move changes each panel by just the rain and the drying
above. A panel that's sheltered, or turned from the wind, never gets wetter. The ox wins exactly
when its head is on the festival and every panel is below 6.

**The forecast.** Each move is rained on from the wind that the town's forecast gives for that
move's number, or from the side that was chosen, whatever was done or taken back before.

**Commands.** The ox is always just what the moves that still stand have made it, so a move that's
refused or taken back leaves no mark. A line of moves stops only at one that's refused. `undo N`
takes back exactly N moves, or none if fewer were made, and `restart` takes back all. `hint`,
`solve`, `map` and `help` change nothing.

**Towns, in any wind.** The shortest way reaches the festival, no way is shorter, and every way of
that length ruins the ox. Length counts turns and waits, so the same way with waits added is a
longer one, and may win. The route behind `solve` wins when it's played, and no safe route is
shorter.

**Towns, as you first get them.** These rules needn't hold after you choose a side with `wind`.
- The route behind `solve` has more turns than the shortest way that the game found. It's at most
  twice as long as that way, and the game looks no further when it makes a town.
- In a medium or large town, the ovens matter: without them, a safe route would be longer or
  impossible.

**Steady and shifting winds.** A steady town's wind never changes during a walk. A shifting town's
changes once if the town is small and otherwise twice, each time to another side. Each wind blows
for at least three moves of the route behind `solve`. If the first wind blew throughout, a safe
route would be longer or impossible.

**Choosing a wind.** A shifting town refuses every side. A steady town allows a side exactly when it
can be won in that wind, but not by a shortest way, so it always allows the side that its wind is
on. An allowed side starts the walk afresh in that wind, and every square, the start, the number and
the size stay as they were. A refused side changes nothing, and it's refused for having no safe
route only when there's none, of any length. A side gives the same puzzle whatever was played or
chosen before.

**Hints.** Following the hints wins, from any position and in any wind. Each move that they give is
the next of a quickest safe route. A hint says to undo only when there's no safe way on, however
long. That undo is allowed, leads to a place that can be won from, and takes back no more than it
must.

**No crashes or endless searches.** Given enough memory, the game always finishes making a town, and
working out the answer to a line, without crashing. This rests on town 1 existing at each size and
in each kind of wind, and a test checks those six.

## Where the proofs stop
- If the game finds no good town for a number, it gives town 1 instead. So every number is proved to
  get a good town, but not one of its own. That numbers do get their own, and keep them from one
  version to the next, is only tested.
- They set no limit on time or memory. `hint` and `wind` consider routes of every length, and what
  that costs is only measured and tested.
- They're about the moves and numbers behind the screen, and not its text. They take it as given
  which way each compass point lies on the map.

## What's only tested
- Which command a typed line stands for, which town `new` goes to, the command line, and reading and
  printing lines.
- All that's printed. A second player in the tests, who knows only the help and the screen, checks
  the map, its arrows, the wind's line, every panel and the list of moves after each move. It also
  checks the two lengths in the heading, and wins by typing what `solve` and the hints say. By a
  search of its own, it checks which sides `wind` allows, and the reason that's given for the rest.
- That `new` forgets a chosen wind, and that after naming a town's own side, `solve` gives the very
  route that it first did.
- That a shifting wind never goes back to a side that it has left, and has settled by move 15.
- That a town has one festival and the right number of ovens, and is closed in by buildings.
- That two towns, whose discarded layouts are costly to search in full, are made within 64 MB.
- That four costly hints to undo come within 3 seconds, and that the games in test/limits.sh run
  within 300 MB. In 30 large towns with the festival built over, the solver rules out every route
  within 3 seconds, and a search in order of length stays within 16 MB.

slow/many_towns.sh, which `stet test` doesn't run, plays `solve`'s route in 200 towns of each size
and kind, and in every side that the steady ones allow. slow/limits.sh times the costliest hints
on the built game.
