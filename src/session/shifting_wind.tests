import ../pictures { bakery_street, gusty_street }
import ../session { answer, in_gusty_street }
import ../town { Shift }

test "solve waits for the wind, and the list of moves says when it changes" {
  expect in_gusty_street(["solve"]) == "From the start, a quickest safe route is wffffffff."
  shown = in_gusty_street(["wffffffff"])
  expect shown.lines()[7..12] == [
    "   6 forward   0      5+     0      4+     0      0",
    "The rain now drives in from the east.",
    "   7 forward   1+     5      0      4      0      0",
    "   8 forward   2+     5      0      4      0      0",
    "   9 forward   3+     5      0      4      0      0",
  ]

  expect shown.contains("after 9 moves.\nNobody could do it in fewer.")
}

test "the screen shows a new wind as soon as the next move will get it" {
  expect in_gusty_street(["wfffff"]).lines()[7..] == [
    "   6 forward   0      5+     0      4+     0      0",
    "",
    "  ############################## <",
    "  :::::: .  .  . (o)(>) .  . *** <",
    "  ############################## <",
    "Wind: east now, and it stays.",
    "",
    "  face           [      ] 0 dry       faces east, in the rain",
    "  left shoulder  [~~~~~ ] 5 sagging   faces north",
    "  right shoulder [      ] 0 dry       faces south",
    "  left haunch    [~~~~  ] 4 soggy     faces north",
    "  right haunch   [      ] 0 dry       faces south",
    "  tail           [      ] 0 dry       faces west",
    "",
    "Move 7: f (step east), b (step west), w (wait)",
  ]
}

test "a new wind is announced with its first move, and not with one that's refused" {
  expect not in_gusty_street(["wfffffl"]).contains("The rain now")
  expect in_gusty_street(["wfffffl", "f"]).lines()[2] == "The rain now drives in from the east."
  expect not in_gusty_street(["wffffff", "f"]).contains("The rain now")
}

test "undo and restart take the wind back, and a refused move doesn't bring it on" {
  undone = in_gusty_street(["wfffff", "undo"])
  expect undone.contains("\nWind: north now, east from move 7.\n")
  expect undone.contains("left shoulder  [~~~~  ] 4")
    and undone.contains("left haunch    [~~~   ] 3")
  expect in_gusty_street(["wfffff", "undo", "l"]).starts_with("There's no room to turn left")
  expect in_gusty_street(["wfffff", "undo", "l", "f"]).lines()[2]
    == "   6 forward   0      5+     0      4+     0      0"
  expect in_gusty_street(["wffffff", "restart", "map"]) == in_gusty_street(["map"])
}

test "after a ruin, the wind is still that of the last move" {
  expect gusty_street().shortest.size == 8
  expect in_gusty_street(["ffffffff"]).lines()[7..] == [
    "   6 forward   0      6+     0      5+     0      0",
    "This walk is over.",
    "Moves not made: ff",
    "",
    "   v  v  v  v  v  v  v  v  v  v",
    "  ##############################",
    "  :::::: .  .  .  . (o)(>) . ***",
    "  ##############################",
    "Wind: north now, east from move 7.",
    "",
    "  face           [      ] 0 dry       faces east",
    "  left shoulder  [~~~~~~] 6 SOAKED    faces north, in the rain",
    "  right shoulder [      ] 0 dry       faces south",
    "  left haunch    [~~~~~ ] 5 sagging   faces north, in the rain",
    "  right haunch   [      ] 0 dry       faces south",
    "  tail           [      ] 0 dry       faces west",
    "",
    "The rain soaks through the left shoulder.",
    "The ox folds up in the street. Type undo, restart or hint.",
  ]
}

test "after a win, the wind is still that of the last move" {
  puzzle = bakery_street([Shift { wind: :east, from_move: 15 }])
  shown = answer(["ffffffwfwfffff"], puzzle)
  expect shown.contains("Drums!") and shown.contains("\nWind: north now, east from move 15.\n")
  expect shown.contains("faces north, in the rain") and not shown.contains("The rain now")
}
