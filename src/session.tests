import ./moves { Pose }
import ./ox { panel_count }
import ./pictures { bakery_street, drawn_town, gusty_street, puzzle_in }
import ./puzzle { Puzzle }
import ./town { Shift }

// Types a line, and returns the answer.
pub fn say(edit session: Session, line: Str) -> Text {
  session.respond(commands.parse(line)).join("\n")
}

// Starts in this puzzle, as if it were town 7 (small), and types the lines in turn.
pub fn session_after(lines: [Str], puzzle: Puzzle = bakery_street()) -> Session {
  wind_kind: WindKind = if puzzle.town.shifts.is_empty() { :steady } else { :shifting }
  var session = Session { number: 7, scale: :small, wind_kind, walk: Walk(puzzle) }
  for line in lines { _ = say(edit session, line) }
  session
}

// Types the lines in turn, and returns the answer to the last.
pub fn answer(lines: [Str], puzzle: Puzzle = bakery_street()) -> Text {
  var session = session_after(lines[..lines.size - 1], puzzle)
  say(edit session, lines[lines.size - 1])
}

test "every move is reported, and a blocked one stops the line" {
  expect answer(["fflff"]) == """
                          shoulders     haunches
         move     face   left  right   left  right   tail
       1 forward   0      1+     0      1+     0      0
       2 forward   0      2+     0      2+     0      0
    There's no room to turn left: the head would swing into a house.
    Moves not made: lff

       v  v  v  v  v  v  v  v  v  v  v  v  v  v
      #####################OVN##################
       .  . (o)(>) .  . ::::::::: .  .  .  . ***
      ##########################################

      face           [      ] 0 dry       faces east
      left shoulder  [~~    ] 2 damp      faces north, in the rain
      right shoulder [      ] 0 dry       faces south
      left haunch    [~~    ] 2 damp      faces north, in the rain
      right haunch   [      ] 0 dry       faces south
      tail           [      ] 0 dry       faces west

    Move 3: f (step east), b (step west), w (wait)
    """
}

test "a refusal says what's in the way" {
  expect answer(["b"]).starts_with("The ox can't step back: a house is in the way.\nMove 1:")
  expect answer(["ffffff", "l"]).contains("the head would swing into an oven")
}

test "a line whose first move is blocked prints just the reason and the choices" {
  expect answer(["new 51", "fw"]) == """
    The ox can't step forward: an oven is in the way.
    Move 1: b (step east), l (face south), w (wait)
    """
}

// The ox has its back to a festival in column 1. A session needs a town that can be won, so the
// street goes on east, past a bakery, to a second one.
fn back_to_festival(hind_column: Size) -> Puzzle {
  town = drawn_town("#########O###### .*......===....*")
  puzzle_in(town, Pose { x: hind_column, y: 1, facing: :east })
}

test "a step back onto the festival is refused, and costs nothing" {
  puzzle = back_to_festival(2)
  expect answer(["b"], puzzle) == """
    The ox can't step back: it has to enter the festival head first.
    Move 1: f (step east), w (wait)
    """
  expect answer(["b", "map"], puzzle) == answer(["map"], puzzle)
}

test "a step back onto the festival drops the rest of its line" {
  expect answer(["bbf"], back_to_festival(3)).lines()[2..5] == [
    "   1 back      0      1+     0      1+     0      0",
    "The ox can't step back: it has to enter the festival head first.",
    "Moves not made: bf",
  ]
}

test "a ruin names the panels, and ends the walk" {
  expect answer(["fffffffffff"]).contains("through the left shoulder and the left haunch.\n")
  expect answer(["fffffffffff", "b"]).starts_with("This walk is over.\n")
}

test "a win says whether it could have been quicker" {
  expect answer(["ffffffwfwfffff"]).contains("after 14 moves.\nNobody could do it in fewer.")
  expect answer(["ffffffwwfwfffff"]).contains("after 15 moves.\nIt can be done in 14.")
}

test "a win drops the rest of its line" {
  shown = answer(["new 1", "bbbblbbbbbllffffww"])
  expect shown.lines()[17..20] == [
    "  16 forward   2      0      1      1      0      4+",
    "This walk is over.",
    "Moves not made: ww",
  ]

  expect shown.contains("dances into the festival after 16 moves.")
}

test "undo and restart bring back the earlier scene" {
  expect answer(["fff", "undo 2"]) == "Took back 2 moves.\n\n" + answer(["f", "map"])
  expect answer(["fff", "restart"]) == "Took back 3 moves.\n\n" + answer(["map"])
  expect answer(["f", "undo 2"]) == "You've made only 1 move."
  expect answer(["f", "undo 2", "map"]) == answer(["f", "map"])
  expect answer([each("undo", "restart")]) == "The ox is still at the start."
}

pub fn in_gusty_street(lines: [Str]) -> Text { answer(lines, gusty_street()) }

test "after a ruin, the wind is still that of the last move" {
  expect gusty_street().shortest.size == 8
  expect in_gusty_street(["ffffffff"]).lines()[7..] == [
    "   6 forward   0      6+     0      5+     0      0",
    "This walk is over.",
    "Moves not made: ff",
    "",
    "   v  v  v  v  v  v  v  v  v  v",
    "  ##############################",
    "  :::::: .  .  .  . (o)(>) . ***",
    "  ##############################",
    "Wind: north now, east from move 7.",
    "",
    "  face           [      ] 0 dry       faces east",
    "  left shoulder  [~~~~~~] 6 SOAKED    faces north, in the rain",
    "  right shoulder [      ] 0 dry       faces south",
    "  left haunch    [~~~~~ ] 5 sagging   faces north, in the rain",
    "  right haunch   [      ] 0 dry       faces south",
    "  tail           [      ] 0 dry       faces west",
    "",
    "The rain soaks through the left shoulder.",
    "The ox folds up in the street. Type undo, restart or hint.",
  ]
}

test "after a win, the wind is still that of the last move" {
  puzzle = bakery_street([Shift { wind: :east, from_move: 15 }])
  shown = answer(["ffffffwfwfffff"], puzzle)
  expect shown.contains("Drums!") and shown.contains("\nWind: north now, east from move 15.\n")
  expect shown.contains("faces north, in the rain") and not shown.contains("The rain now")
}

test "solve waits for the wind, and the list of moves says when it changes" {
  expect in_gusty_street(["solve"]) == "From the start, a quickest safe route is wffffffff."
  shown = in_gusty_street(["wffffffff"])
  expect shown.lines()[7..12] == [
    "   6 forward   0      5+     0      4+     0      0",
    "The rain now drives in from the east.",
    "   7 forward   1+     5      0      4      0      0",
    "   8 forward   2+     5      0      4      0      0",
    "   9 forward   3+     5      0      4      0      0",
  ]

  expect shown.contains("after 9 moves.\nNobody could do it in fewer.")
}

test "the screen shows a new wind as soon as the next move will get it" {
  expect in_gusty_street(["wfffff"]).lines()[7..] == [
    "   6 forward   0      5+     0      4+     0      0",
    "",
    "  ############################## <",
    "  :::::: .  .  . (o)(>) .  . *** <",
    "  ############################## <",
    "Wind: east now, and it stays.",
    "",
    "  face           [      ] 0 dry       faces east, in the rain",
    "  left shoulder  [~~~~~ ] 5 sagging   faces north",
    "  right shoulder [      ] 0 dry       faces south",
    "  left haunch    [~~~~  ] 4 soggy     faces north",
    "  right haunch   [      ] 0 dry       faces south",
    "  tail           [      ] 0 dry       faces west",
    "",
    "Move 7: f (step east), b (step west), w (wait)",
  ]
}

test "a new wind is announced with its first move, and not with one that's refused" {
  expect not in_gusty_street(["wfffffl"]).contains("The rain now")
  expect in_gusty_street(["wfffffl", "f"]).lines()[2] == "The rain now drives in from the east."
  expect not in_gusty_street(["wffffff", "f"]).contains("The rain now")
}

test "undo and restart take the wind back, and a refused move doesn't bring it on" {
  undone = in_gusty_street(["wfffff", "undo"])
  expect undone.contains("\nWind: north now, east from move 7.\n")
  expect undone.contains("left shoulder  [~~~~  ] 4")
    and undone.contains("left haunch    [~~~   ] 3")
  expect in_gusty_street(["wfffff", "undo", "l"]).starts_with("There's no room to turn left")
  expect in_gusty_street(["wfffff", "undo", "l", "f"]).lines()[2]
    == "   6 forward   0      5+     0      4+     0      0"
  expect in_gusty_street(["wffffff", "restart", "map"]) == in_gusty_street(["map"])
}

pub fn in_town_3(lines: [Str]) -> Text { answer(["new 3"] + lines) }

// How wet each panel is, from the face to the tail.
fn gauges(shown: Str) -> List<Int> {
  shown.lines().filter(line => line.contains(" faces ")).map(line => line.count("~"))
}

test "wind introduces the same streets in the wind that was chosen" {
  (own, chosen) = (in_town_3([]), in_town_3(["wind north"]))
  expect chosen.lines()[..4] == [
    "Town 3 (small). The rain drives in from the north.",
    "The shortest way takes 14 moves, and ruins the ox. A safe one takes 20.",
    view.legend,
    "",
  ]

  rows = own.lines().filter(line => line.ends_with(" <")).map(line => line.trim_suffix(" <"))
  expect chosen.lines()[4].ends_with("  v  v")
  expect chosen.lines()[5..6 + rows.size] == rows + [""]

  won = in_town_3(["wind north", "lfffflfffflffbbrffff"])
  expect gauges(won) == [5, 4, 0, 5, 0, 2] and won.contains("Nobody could do it in fewer.")
}

test "a route that won is ruined in another wind, and wins again in the town's own" {
  route = "lfffflffflwrfffff"
  expect in_town_3([route]).contains("Drums!")

  ruined = in_town_3([route, "wind north", route])
  expect ruined.contains("\n  13 forward") and not ruined.contains("\n  14 ")
  expect gauges(ruined) == [0, soaked, 0, 5, 0, 2] and ruined.contains("The ox folds up")

  back = in_town_3([route, "wind north", route, "wind east"])
  expect back == in_town_3([]) and back.contains("A safe one takes 17.")
  expect in_town_3([route, "wind north", route, "wind east", route]) == in_town_3([route])
}

test "wind leaves the ox dry with nothing to undo, even if the side is the same" {
  expect gauges(in_town_3(["lfff", "WIND North"])) == [0, 0, 0, 0, 0, 0]
  expect in_town_3(["lfff", "WIND North", "undo"]) == "The ox is still at the start."
  expect in_town_3(["lfff", "wind east"]) == in_town_3([])
  expect in_town_3(["wind north", "lfff", "wind north"]) == in_town_3(["wind north"])
}

test "undo and restart keep the chosen wind, and hint and solve go by it" {
  lines = ["wind north", "lfff", each("restart", "undo 4")]
  expect in_town_3(lines).lines()[2].ends_with("  v  v")
  expect in_town_3(lines + ["hint"]).ends_with("The festival is 20 moves away.")
  expect in_town_3(lines + ["solve"]).ends_with(" is lfffflfffflffbbrffff.")
}

test "a medium town can be won in two other winds" {
  (side, route) =
    each(("south", "ffffflbbbbblbwbwbbbrrffff"), ("west", "ffffflbbbbblblwwrbbbbrrffff"))
  expect answer(["new 8 medium"]).contains("21 moves, and ruins the ox. A safe one takes 35.")
  expect answer(["new 8 medium", "wind {side}"]).lines()[..2] == [
    "Town 8 (medium). The rain drives in from the {side}.",
    "The shortest way takes 21 moves, and ruins the ox. A safe one takes {route.size}.",
  ]

  expect answer(["new 8 medium", "wind {side}", route]).contains("Nobody could do it in fewer.")
}

test "a shifting town refuses any wind, and keeps its forecast" {
  lines = ["new 124 shifting", "ff", each("wind south", "wind north", "wind east")]
  expect answer(lines) == "This town's wind shifts as its forecast says, so you can't choose it."
  shown = answer(lines + ["map"])
  expect shown == answer(lines[..2] + ["map"])
  expect shown.contains("\nWind: north now, east from move 6.\n") and shown.contains("\nMove 3:")
}

test "a wind that makes no puzzle is refused, and the walk goes on in the wind that it had" {
  (town, chosen, refused, why) = each(
    ("new 3", "wind north", "wind south", "south, no route is safe here."),
    ("new 5 medium", "wind east", "wind north", "north, a shortest way would win."),
  )

  expect answer([town, chosen, "w", refused]) == "With rain from the {why} Nothing has changed."
  expect answer([town, chosen, "w", refused, "map"]) == answer([town, chosen, "w", "map"])
}

test "a side is allowed however long its best route is" {
  set_time_limit(120s)
  var session = session_after(["new 8958 large"])
  expect say(edit session, "wind north")
    .contains("The shortest way takes 31 moves, and ruins the ox. A safe one takes 339.")

  route = say(edit session, "solve").words().last() else panic("solve gives a route")
  expect say(edit session, route.trim_suffix("."))
    .contains("dances into the festival after 339 moves.")
}

test "a shortest way with a wait added is a longer route, and may win" {
  expect answer(["new 69"]).contains("The shortest way takes 13 moves")
  expect answer(["new 69", "ffffrfffflfff"]).contains("The ox folds up")
  expect answer(["new 69", "ffffrfffflfff", "restart", "ffffrffwfflfff"])
    .contains("dances into the festival after 14 moves.")
}
