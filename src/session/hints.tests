import tasks
import ../moves { Pose }
import ../ox { panel_count }
import ../pictures { drawn_town, puzzle_in }
import ../session { answer, in_gusty_street, say, session_after }

test "hints, and the whole answer" {
  expect answer(["hint"]) == "Try f (step east). The festival is 14 moves away."
  expect answer(["fffffffffff", "hint"]) == "There's no safe way on from here. Type undo 2."
  expect answer(["ffffffwfwfffff", "hint"]) == "The ox is already at the festival."
  expect answer(["ff", "solve"]) == "From the start, a quickest safe route is fffffffbffffff."
}

test "after a win is undone, a hint names the last move" {
  expect answer(["new 1", "bbbbl bbbbb llffff", "undo", "hint"])
    == "Try f (step east). The festival is 1 move away."
}

test "where two routes tie, a hint prefers l to r" {
  expect answer(["new 21", "lbbbblbbbb", each("llffff", "rrffff")]).contains("Drums!")
  expect answer(["new 21", "lbbbblbbbb", "hint"])
    == "Try l (face south). The festival is 6 moves away."
}

test "where two routes tie, solve prefers b to r" {
  expect answer(["new 159", each("bbbbbrffffrffff", "rffffrfffffffff")])
    .contains("dances into the festival after 15 moves.")
  expect answer(["new 159", "solve"]) == "From the start, a quickest safe route is bbbbbrffffrffff."
}

test "hints go by the forecast" {
  expect in_gusty_street(["f", "hint"]) == "Try b (step west). The festival is 9 moves away."
  expect in_gusty_street(["ff", "hint"]) == "There's no safe way on from here. Type undo 1."
  expect in_gusty_street(["www", "hint"]) == "Try f (step east). The festival is 8 moves away."
  expect in_gusty_street(["wwwwww"]).count("] 0 dry") == panel_count
  expect in_gusty_street(["wwwwww", "hint"]) == "There's no safe way on from here. Type undo 3."
}

test "a hint to go a long way back can be typed just as it's shown" {
  // One wait in the rain leaves the ox too wet to reach the oven. It backs under the eaves, and
  // stays.
  town = drawn_town("#########O###### ==......===....*")
  puzzle = puzzle_in(town, Pose { x: 2, y: 1, facing: :east })
  blunder = "wbb" + "w".repeat(1200)
  expect answer([blunder, "hint"], puzzle) == "There's no safe way on from here. Type undo 1203."
  expect answer([blunder, "undo 1203", "hint"], puzzle).starts_with("Try f")
  expect answer([blunder, "undo 1202", "hint"], puzzle).ends_with("Type undo 1.")
}

// A test counts processor time in steps, so this limit is the same on any machine.
test "a hint to undo comes within 3 seconds, where it's costly to be sure" {
  set_time_limit(120s)
  (lines, count) = each(
    ("new 4641 large shifting; bwwlwwrfw", 1),
    ("new 13898 large; wind west; bbbbblffffflrwfbbww", 1),
    ("new 8072 large; wind south; fffffrrbbbbb", 1),
    ("new 4823 large shifting; wbrlfrwwff", 8),
  )

  session = session_after(lines.split(';').list())
  hint = tasks.isolated(limits: tasks.Limits { cpu: :total(3s) }, () => {
    var timed = copy session
    say(edit timed, "hint")
  })

  expect hint == "There's no safe way on from here. Type undo {count}."
}
