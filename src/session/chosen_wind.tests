import ../ox { soaked }
import ../session { answer, in_town_3, say, session_after }
import ../view

// How wet each panel is, from the face to the tail.
fn gauges(shown: Str) -> List<Int> {
  shown.lines().filter(line => line.contains(" faces ")).map(line => line.count("~"))
}

test "wind introduces the same streets in the wind that was chosen" {
  (own, chosen) = (in_town_3([]), in_town_3(["wind north"]))
  expect chosen.lines()[..4] == [
    "Town 3 (small). The rain drives in from the north.",
    "The shortest way takes 14 moves, and ruins the ox. A safe one takes 20.",
    view.legend,
    "",
  ]

  rows = own.lines().filter(line => line.ends_with(" <")).map(line => line.trim_suffix(" <"))
  expect chosen.lines()[4].ends_with("  v  v")
  expect chosen.lines()[5..6 + rows.size] == rows + [""]

  won = in_town_3(["wind north", "lfffflfffflffbbrffff"])
  expect gauges(won) == [5, 4, 0, 5, 0, 2] and won.contains("Nobody could do it in fewer.")
}

test "a route that won is ruined in another wind, and wins again in the town's own" {
  route = "lfffflffflwrfffff"
  expect in_town_3([route]).contains("Drums!")

  ruined = in_town_3([route, "wind north", route])
  expect ruined.contains("\n  13 forward") and not ruined.contains("\n  14 ")
  expect gauges(ruined) == [0, soaked, 0, 5, 0, 2] and ruined.contains("The ox folds up")

  back = in_town_3([route, "wind north", route, "wind east"])
  expect back == in_town_3([]) and back.contains("A safe one takes 17.")
  expect in_town_3([route, "wind north", route, "wind east", route]) == in_town_3([route])
}

test "wind leaves the ox dry with nothing to undo, even if the side is the same" {
  expect gauges(in_town_3(["lfff", "WIND North"])) == [0, 0, 0, 0, 0, 0]
  expect in_town_3(["lfff", "WIND North", "undo"]) == "The ox is still at the start."
  expect in_town_3(["lfff", "wind east"]) == in_town_3([])
  expect in_town_3(["wind north", "lfff", "wind north"]) == in_town_3(["wind north"])
}

test "undo and restart keep the chosen wind, and hint and solve go by it" {
  lines = ["wind north", "lfff", each("restart", "undo 4")]
  expect in_town_3(lines).lines()[2].ends_with("  v  v")
  expect in_town_3(lines + ["hint"]).ends_with("The festival is 20 moves away.")
  expect in_town_3(lines + ["solve"]).ends_with(" is lfffflfffflffbbrffff.")
}

test "a medium town can be won in two other winds" {
  (side, route) =
    each(("south", "ffffflbbbbblbwbwbbbrrffff"), ("west", "ffffflbbbbblblwwrbbbbrrffff"))
  expect answer(["new 8 medium"]).contains("21 moves, and ruins the ox. A safe one takes 35.")
  expect answer(["new 8 medium", "wind {side}"]).lines()[..2] == [
    "Town 8 (medium). The rain drives in from the {side}.",
    "The shortest way takes 21 moves, and ruins the ox. A safe one takes {route.size}.",
  ]

  expect answer(["new 8 medium", "wind {side}", route]).contains("Nobody could do it in fewer.")
}

test "a side is allowed however long its best route is" {
  set_time_limit(120s)
  var session = session_after(["new 8958 large"])
  expect say(edit session, "wind north")
    .contains("The shortest way takes 31 moves, and ruins the ox. A safe one takes 339.")

  route = say(edit session, "solve").words().last() else panic("solve gives a route")
  expect say(edit session, route.trim_suffix("."))
    .contains("dances into the festival after 339 moves.")
}

test "a shifting town refuses any wind, and keeps its forecast" {
  lines = ["new 124 shifting", "ff", each("wind south", "wind north", "wind east")]
  expect answer(lines) == "This town's wind shifts as its forecast says, so you can't choose it."
  shown = answer(lines + ["map"])
  expect shown == answer(lines[..2] + ["map"])
  expect shown.contains("\nWind: north now, east from move 6.\n") and shown.contains("\nMove 3:")
}

test "a wind that makes no puzzle is refused, and the walk goes on in the wind that it had" {
  (town, chosen, refused, why) = each(
    ("new 3", "wind north", "wind south", "south, no route is safe here."),
    ("new 5 medium", "wind east", "wind north", "north, a shortest way would win."),
  )

  expect answer([town, chosen, "w", refused]) == "With rain from the {why} Nothing has changed."
  expect answer([town, chosen, "w", refused, "map"]) == answer([town, chosen, "w", "map"])
}
