# Reviews

## 2027-01-07, at f536e86
**No bug found.**

### What I tried
- A separate model of the rules, with a plain search, played 1,340 random sessions (40,200 commands)
  against the built program, in every size and kind of wind, with numbers from the whole 64-bit
  range. They mixed moves, `undo`, `restart`, `hint`, `solve`, `wind` and `new`. The two agreed on
  the map, the panels, both lengths, wins and ruins, each hint, and each side allowed or refused.
  A side or a number chosen twice gave the same screen.
- Every side of medium and large towns 1 to 14,000. Then 9,490 hints in the costliest of those, and
  a search for slower ones. Nothing crashed.
- The ticket's winning routes, malformed commands, huge numbers, CR LF, a byte-order mark, invalid
  UTF-8, a line of three million moves, closed input, and the program piped into itself.
- Towns 1 to 2,000 of each size and kind are all different, so none of them fell back on town 1.

### For the owner to decide
README.md or NOTES.md names each of these gaps, so I don't count them as bugs.

1. **`wind` often refuses a side, though the ticket asks for any.** `wind south` in town 3 (small)
   is refused as unwinnable, and town 4 (small) allows no side but its own. Every refusal that I
   checked was true, and I got the rates in NOTES.md for medium and large towns (51% and 44%). This
   is the open question there.
2. **A shortest way can win if the ox waits along it.** SPEC.md says that the shortest route ruins
   the ox, and that's so only because a wait counts as a move. In town 69 (small), the shortest way
   takes 13 moves, and `ffffrffwfflfff` wins, which is those 13 and one wait. In towns 1 to 500 of
   each size, that's possible in 3 of the 1,500 steady towns, in 34 of their 2,744 other allowed
   sides, and in 132 of the 1,500 shifting towns. One is town 1 (small, shifting), with
   `fffffwwwwwffffrfff`.
3. **A hint can take 10 s, and prints nothing meanwhile.** In town 13898 (large), `wind west`,
   `bbbbblffffflrwfbbww` and `hint` took 10 s. In town 8072 (large), `wind south`, `fffffrrbbbbb`
   and `hint` took 8.5 s. The slowest that README.md gives for a chosen wind is 3.7 s, and its
   4.8 s hint in town 4823 took 4.7 s here. These are rare: 3 of my 9,490 took over 5 s.
4. **One command can take 770 MB.** `wind north` in town 3686 (large) does, as README.md says, and
   I found nothing larger. A machine without that much to spare would lose the walk in progress.
5. **A chosen side can be far too long to solve by hand.** After `wind north` in town 8958 (large),
   the quickest safe route takes 339 moves. The heading does say so.

## 2027-01-07, at 6893e4c
**No bug found.** This looked where the review above didn't.

### What I tried
- Play on a pseudo-terminal: erasing, arrow keys, non-ASCII text, Ctrl-D in mid-line, Ctrl-C when
  idle and during a hint, a hang-up, a resize, stopping and continuing, and two idle minutes.
- About 30 command lines, with negative, huge and malformed numbers, and repeated or misspelled
  options. A folder or a non-blocking pipe as input, and a full or closed output.
- Towns 1 to 300 of each size, built at three earlier commits (c3122e2, f4ff183 and c08a385, the
  last with shifting towns too). Every opening screen and `solve` route is the same today.
- 1,800 small and medium towns of both kinds, numbered around 0, 2^32, 2^62 and -2^63. No two have
  the same map. `new` after the last number gives town 1.
- README.md's two maps, and its routes for them. A sitting of 1,500 `new`s, each followed by `wind`,
  moves and a hint, stayed at 68 MB.
- Four hints in each of large shifting towns 1 to 9,999, after walks that wander and wait. Then a
  search for slower hints in about 170 of the costliest. Nothing crashed, and none took a minute.

### For the owner to decide
The five gaps above still stand. This one makes the third worse.

1. **A hint can take 25 s and 710 MB in a shifting town, with no side chosen.** In town 4641 (large,
   shifting), type `bwwlwwrfw` and `hint`. It printed nothing for 17 to 26 s in three runs, and then
   said to undo 1. Ctrl-C is the only way out, and loses the walk. README.md's slowest hint is 4.8 s
   (4.7 s here), but it warns that others may be slower, so I don't count this as a bug. The slowest
   mostly follow waits before the wind settles, which the help suggests can pay. They're rare: the
   four random hints took over 4 s in just one town, and the search got none but 4641 past 8 s.
