# Paper Ox in Drizzle

This is a route puzzle that you play by typing lines in a terminal. You steer a paper ox through
narrow streets to a festival, while the rain wets whichever of its panels face the wind. The
shortest way always ruins the ox. You have to find a safe one, by sheltering under eaves, drying off
at bakers' ovens and turning a drier side to the rain.

## A first game
Build the game in this folder, and start town 1:

    stet build
    tmp/main 1

After a short welcome, it shows the town and then the ox's panels, which are all dry. The arrows at
the edge show which way the rain is driving.

    Town 1 (small). The rain drives in from the west.
    The shortest way takes 15 moves, and ruins the ox. A safe one takes 16.
    (>) head  (o) hind end  ::: eaves  OVN oven  *** festival  ### houses

    > #############################################
    > ######(^) . OVN###### .  . ###### .  . ######
    > ######(o) .  . :::::: .  .  .  .  .  .  . ###
    > ######:::############ . ############::: . ###
    > ###OVN:::############:::############:::######
    > ### . :::############::: . ######### . ######
    > ### .  . ::::::::::::::: .  .  .  . ***######
    > ### .  .  . ###### .  .  . ##################
    > #############################################

Type `bbbbl` to take four steps back and turn left. The game lists how damp each panel was after
each move, and then shows where you stand:

                          shoulders     haunches
         move     face   left  right   left  right   tail
       1 back      0      1+     0      0      0      0
       2 back      0      1      0      0      0      0
       3 back      0      0-     0      0      0      0
       4 back      0      0      0      1+     0      0
       5 left      1+     0      0      1      0      0

    > #############################################
    > ###### .  . OVN###### .  . ###### .  . ######
    > ###### .  .  . :::::: .  .  .  .  .  .  . ###
    > ######:::############ . ############::: . ###
    > ###OVN:::############:::############:::######
    > ### . :::############::: . ######### . ######
    > ###(<)(o)::::::::::::::: .  .  .  . ***######
    > ### .  .  . ###### .  .  . ##################
    > #############################################

      face           [~     ] 1 speckled  faces west, in the rain
      left shoulder  [      ] 0 dry       faces south
      right shoulder [      ] 0 dry       faces north
      left haunch    [~     ] 1 speckled  faces south
      right haunch   [      ] 0 dry       faces north
      tail           [      ] 0 dry       faces east

    Move 6: b (step east), l (face south), r (face north), w (wait)

Type `bbbbb llffff` to back along under the eaves, turn round and walk in. The reply ends with:

    Drums! Lanterns! The ox dances into the festival after 16 moves.
    Nobody could do it in fewer. Type new for the next town.

Type `quit` to leave, and the game says:

    Good night.

## How to play
Type `f` or `b` to step forward or back, `l` or `r` to turn, and `w` to wait. You can put as many
moves on a line as you like, and one that's blocked costs nothing.

- The ox is two squares long, and has six panels: a face, two shoulders, two haunches and a tail.
  They all start dry, at 0.
- After each move, even a wait, a panel that faces the wind gains 1, unless its half of the ox is
  under eaves. Houses give no shelter. At 6 a panel is soaked, and the ox is ruined.
- A panel that faces an oven in the next square loses 2, down to 0.
- A turn swings the head around the hind end, and needs the whole two-by-two block to be clear.
- The ox has to arrive head first, by a step forward or a turn, so it can't step back onto the
  festival. A turn may swing the head through the festival, but wins only if it ends there.

| Command | What it does |
|-|-|
| `undo`, `undo 3` | It takes back one move, or that many if you've made as many. |
| `restart` | It takes back every move. |
| `hint` | It names the next move of a quickest safe route, or says how many to undo. |
| `solve` | It gives away a quickest safe route from the start. |
| `map` | It shows the town and the panels again. |
| `wind north` | It starts the same streets afresh, with the rain from the side that you name. |
| `new` | It goes to the next town number, with the same size and kind of wind. |
| `new 7 large shifting` | It does the same, but with any number, size or kind of wind that you name. |
| `help`, `quit` | They show the rules, and end the game. |

### Towns
A town is `small`, `medium` or `large`, and its wind is `steady` or `shifting`. The same number,
size and kind of wind always give the same town, as in `tmp/main 12 --size large --wind shifting`.
By itself, `tmp/main` picks a small, steady town at random.

### Choosing the wind
In a steady town, you can type `wind north`, `wind east`, `wind south` or `wind west` at any point,
even after a win or a ruin. The ox starts again, dry and with no moves to undo. `hint` and `solve`
go by the new wind, `undo` and `restart` keep it, and `new` forgets it. Naming the town's own side
gives the town as you first got it.

A side is refused if no route would be safe, or if a shortest way would win, so some towns allow
only their own. A shifting town refuses every side. A refusal says why, and changes nothing.

### Shifting winds
A shifting wind changes once in a small town, and twice in a medium or large one, and the last wind
stays for good. The forecast is under the map. In town 124 (small, shifting) it reads
`Wind: north now, east from move 6.`, so move 6 is the first to be rained on from the east. "Now" is
the wind that your next move will get, and the arrows and the panels show it too.

`undo` and `restart` take the wind back, and `hint` and `solve` go by the forecast. It can pay to
wait under the eaves for a better wind, but waiting too long can lose.

## What's proved
`stet prove` shows that these hold in every town, whatever you play.

- **The ox** moves, gets wet, dries and wins just as the rules above say. Each move gets the wind
  that was forecast or chosen for it.
- **A move that's refused or taken back** leaves no mark. A line of moves stops only at one that's
  refused, and `undo` and `restart` take back just what the table says. `hint`, `solve`, `map` and
  `help` change nothing.
- **Every town is a puzzle.** Every shortest way ruins the ox, the route behind `solve` wins, and no
  safe route is shorter.
- **In a town's own wind,** that route has more turns than the shortest way that the game found, and
  is at most twice as long. In a medium or large town, it would be longer or impossible without the
  ovens.
- **A steady wind never changes, and a shifting one** changes as often as is said above. Each of its
  winds blows for at least three moves of that route, which would be longer or impossible in the
  first wind alone.
- **`wind`** refuses just the sides that are described above, and never changes the streets or the
  start. A side gives the same puzzle whatever came before.
- **Following the hints wins,** by a quickest safe route. A hint says to undo only when there's no
  safe way on, and takes back no more than it must.
- **The game doesn't crash or search for ever** in making a town or working out an answer, given
  enough memory. This assumes that town 1 exists in each size and kind, which a test checks.

## What's only tested
- **What you type and what you see.** The proofs don't cover the command line, which command a line
  stands for, any printed text, or which way north lies on the map. A second player in the tests,
  who knows only the help and the screen, checks the screen after each move and wins by the hints.
- **Which town you get.** If the game finds no good town for a number, it gives town 1 of that size
  and kind. Tests check that numbers get towns of their own and keep them, and that `new` goes to
  the right town and forgets a chosen wind.
- **The shape of a town.** It has one festival and the right number of ovens, and buildings close it
  in. A shifting wind never goes back to a side that it has left, and has settled by move 15.
- **Ties.** Tests check which of several quickest routes `hint` and `solve` give, and that naming a
  town's own side brings back the same one.
- **Time and memory.** Tests hold some costly hints to undo to 3 seconds, and some costly games to
  300 MB.

`stet test --scripts` runs the tests. After `stet build`, `PROGRAM=tmp/main slow/limits.sh` times
the costliest commands, and `PROGRAM=tmp/main slow/many_towns.sh` plays 200 towns of each size and
kind.

## The slowest and largest known commands
A typical town starts in under 0.1 s, and a typical hint takes under 0.01 s. These are the worst
searches that were found in some 10,000 towns of each size and kind, and others may be worse still.
A very long walk takes memory too: 200,000 moves on one line take about 42 MB.

| The worst | It takes | Start with | Then type |
|-|-|-|-|
| Hint | 3.9 s | `tmp/main 691 --size large` | `wind south`, `lbbbbbrrrlbbbbwwbbbbblffffrrbbbbbbbbw`, `hint` |
| Hint in any other town | 1.9 s | `tmp/main 4641 --size large --wind shifting` | `bwlwwww`, `hint` |
| Hint to undo | 0.5 s | `tmp/main 5539 --size large` | `wind east`, `rlwrffffffw`, `hint` |
| `wind` | 0.6 s | `tmp/main 8072 --size large` | `wind south` |
| Start | 1.2 s | `tmp/main 5989 --size large --wind shifting` | |
| Memory | 35 MB | `tmp/main 9121 --size large` | `wind south`, `fff`, `hint` |
