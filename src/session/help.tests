import ../session { answer }

test "the help says to enter head first" {
  expect answer(["help"]).contains("enter head first, so it can't step back onto the festival.")
}

test "the help explains the forecast, and how to ask for one" {
  expect answer(["help"]).contains("move 7 means that move 7 is the first to be rained on")
  expect answer(["help"]).contains("with a steady or a shifting wind")
}

test "the help explains wind" {
  expect answer(["help"]).contains("wind SIDE            start afresh in a north, east, south or")
}

test "the help, a large map and a ruin fit in 80 columns" {
  for line in answer([each("help", "new large", "new large shifting", "fffffffffff")]).lines() {
    expect line.size <= 80
  }
}
