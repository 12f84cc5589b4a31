import ../session { Session, answer, in_gusty_street, in_town_3 }

test "new goes on to the next town, and keeps what isn't named" {
  expect answer(["new"]).starts_with("Town 8 (small).")
  expect answer(["new medium", "new 3"]).starts_with("Town 3 (medium).")
  expect answer(["new {Int.max_value()}", "new"]).starts_with("Town 1 (small).")
}

test "new gives the same town as starting with that number and size" {
  fresh = Session(12, :medium).welcome().join("\n")
  expect fresh.ends_with(answer(["ff", "new 12 medium"]))
}

test "new keeps the kind of wind, and gives the same town as starting with it" {
  fresh = Session(8, :small, :shifting).welcome().join("\n")
  expect fresh.ends_with(answer(["new shifting"]))
  expect fresh.ends_with(in_gusty_street(["wffffff", "new"]))
  expect in_gusty_street(["new steady"]) == answer(["new"])
}

test "new forgets the chosen wind" {
  again = in_town_3(["wind north", "new 3"])
  expect again == in_town_3([]) and again.contains("from the east.") and again.contains("takes 17.")
  next = in_town_3(["wind north", "new"])
  expect next == answer(["new 4"])
  expect next.starts_with("Town 4 (small). The rain drives in from the south.")
}

test "town 1 is as README.md draws it" {
  expect answer(["new 1"]).lines()[4..13] == [
    "> #############################################",
    "> ######(^) . OVN###### .  . ###### .  . ######",
    "> ######(o) .  . :::::: .  .  .  .  .  .  . ###",
    "> ######:::############ . ############::: . ###",
    "> ###OVN:::############:::############:::######",
    "> ### . :::############::: . ######### . ######",
    "> ### .  . ::::::::::::::: .  .  .  . ***######",
    "> ### .  .  . ###### .  .  . ##################",
    "> #############################################",
  ]
}

test "town 124 keeps its map and its forecast, and is won by sitting out the first wind" {
  expect answer(["new 124 shifting"]).lines()[4..16] == [
    "   v  v  v  v  v  v  v  v  v  v  v  v  v  v",
    "  ##########################################",
    "  ################## .  . ###### .  . ######",
    "  ###### .  .  .  .  .  . ::::::(<)(o) . ###",
    "  ###### .  . ######### . ######### .  . ###",
    "  ###### . ############ . ######### . OVN###",
    "  ######:::############ . ######### . ######",
    "  ######::: . ###OVN .  .  . ###### .  . ###",
    "  ######*** .  . ::::::::: .  .  .  .  . ###",
    "  ###### .  . ################## .  . ######",
    "  ##########################################",
    "Wind: north now, east from move 6.",
  ]

  expect answer(["new 124 shifting", "ffwww", "bbr bbbbbr bbbbll ffff"])
    .contains("Nobody could do it in fewer.")
}
