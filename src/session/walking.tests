import ../moves { Pose }
import ../pictures { drawn_town, puzzle_in }
import ../puzzle { Puzzle }
import ../session { answer }

test "the first game in README.md ends as it's shown" {
  expect answer(["new 1", "bbbbl"])
    .ends_with("\nMove 6: b (step east), l (face south), r (face north), w (wait)")
  expect answer(["new 1", "bbbbl", "bbbbb llffff"]).lines().last_items(2) == [
    "Drums! Lanterns! The ox dances into the festival after 16 moves.",
    "Nobody could do it in fewer. Type new for the next town.",
  ]
}

test "every move is reported, and a blocked one stops the line" {
  expect answer(["fflff"]) == """
                          shoulders     haunches
         move     face   left  right   left  right   tail
       1 forward   0      1+     0      1+     0      0
       2 forward   0      2+     0      2+     0      0
    There's no room to turn left: the head would swing into a house.
    Moves not made: lff

       v  v  v  v  v  v  v  v  v  v  v  v  v  v
      #####################OVN##################
       .  . (o)(>) .  . ::::::::: .  .  .  . ***
      ##########################################

      face           [      ] 0 dry       faces east
      left shoulder  [~~    ] 2 damp      faces north, in the rain
      right shoulder [      ] 0 dry       faces south
      left haunch    [~~    ] 2 damp      faces north, in the rain
      right haunch   [      ] 0 dry       faces south
      tail           [      ] 0 dry       faces west

    Move 3: f (step east), b (step west), w (wait)
    """
}

test "a refusal says what's in the way" {
  expect answer(["b"]).starts_with("The ox can't step back: a house is in the way.\nMove 1:")
  expect answer(["ffffff", "l"]).contains("the head would swing into an oven")
}

test "a line whose first move is blocked prints just the reason and the choices" {
  expect answer(["new 51", "fw"]) == """
    The ox can't step forward: an oven is in the way.
    Move 1: b (step east), l (face south), w (wait)
    """
}

// The ox has its back to a festival in column 1. A session needs a town that can be won, so the
// street goes on east, past a bakery, to a second one.
fn back_to_festival(hind_column: Size) -> Puzzle {
  town = drawn_town("#########O###### .*......===....*")
  puzzle_in(town, Pose { x: hind_column, y: 1, facing: :east })
}

test "a step back onto the festival is refused, and costs nothing" {
  puzzle = back_to_festival(2)
  expect answer(["b"], puzzle) == """
    The ox can't step back: it has to enter the festival head first.
    Move 1: f (step east), w (wait)
    """
  expect answer(["b", "map"], puzzle) == answer(["map"], puzzle)
}

test "a step back onto the festival drops the rest of its line" {
  expect answer(["bbf"], back_to_festival(3)).lines()[2..5] == [
    "   1 back      0      1+     0      1+     0      0",
    "The ox can't step back: it has to enter the festival head first.",
    "Moves not made: bf",
  ]
}

test "a ruin names the panels, and ends the walk" {
  expect answer(["fffffffffff"]).contains("through the left shoulder and the left haunch.\n")
  expect answer(["fffffffffff", "b"]).starts_with("This walk is over.\n")
}

test "a win says whether it could have been quicker" {
  expect answer(["ffffffwfwfffff"]).contains("after 14 moves.\nNobody could do it in fewer.")
  expect answer(["ffffffwwfwfffff"]).contains("after 15 moves.\nIt can be done in 14.")
}

test "a win drops the rest of its line" {
  shown = answer(["new 1", "bbbblbbbbbllffffww"])
  expect shown.lines()[17..20] == [
    "  16 forward   2      0      1      1      0      4+",
    "This walk is over.",
    "Moves not made: ww",
  ]

  expect shown.contains("dances into the festival after 16 moves.")
}

test "a shortest way with a wait added is a longer route, and may win" {
  expect answer(["new 69"]).contains("The shortest way takes 13 moves")
  expect answer(["new 69", "ffffrfffflfff"]).contains("The ox folds up")
  expect answer(["new 69", "ffffrfffflfff", "restart", "ffffrffwfflfff"])
    .contains("dances into the festival after 14 moves.")
}

test "undo and restart bring back the earlier scene" {
  expect answer(["fff", "undo 2"]) == "Took back 2 moves.\n\n" + answer(["f", "map"])
  expect answer(["fff", "restart"]) == "Took back 3 moves.\n\n" + answer(["map"])
  expect answer(["f", "undo 2"]) == "You've made only 1 move."
  expect answer(["f", "undo 2", "map"]) == answer(["f", "map"])
  expect answer([each("undo", "restart")]) == "The ox is still at the start."
}
