test "moves can be letters or words, in either case" {
  expect parse("fblrw") == :walk([:forward, :back, :left, :right, :wait])
  expect parse("  Forward, LEFT\tbb ") == :walk([:forward, :left, :back, :back])
}

test "a route that's spelled out reads back the same" (first: Move, rest: List<Move>) {
  expect parse(spell([first] + rest)) == :walk([first] + rest)
}

test "the other commands" {
  expect parse("") == :look and parse("map") == :look
  expect parse("u") == :undo(1) and parse("undo 12") == :undo(12)
  expect parse("restart") == :restart and parse("hint") == :hint and parse("solve") == :solve
  expect parse("?") == :help and parse("QUIT") == :quit
  expect parse("new") == :new_town(NewTown {})
  expect parse("new large 7") == :new_town(NewTown { number: 7, scale: :large })
  expect parse("new steady") == :new_town(NewTown { wind_kind: :steady })
  expect parse(each("new 7 large shifting", "new Shifting 7 large", "new large shifting 7"))
    == :new_town(NewTown { number: 7, scale: :large, wind_kind: :shifting })
}

test "wind takes exactly one side, in either case" {
  side = each(Direction.all)
  expect parse("wind {side.name}") == :change_wind(side)
  expect parse("WIND North") == :change_wind(:north)
  expect parse(
    each("wind", "wind up", "wind n", "wind shifting", "wind north east", "wind north north")
  ) fails :bad_wind
}

test "one mistake refuses the whole line" {
  expect parse(each("ffx", "ff quit", "hint f", "fé", "forwards")) fails :unknown
  expect parse(each("f3", "forward 3")) fails :counted_move
  expect parse(each("undo 0", "undo -1", "undo x", "undo 99999999999999999999")) fails :bad_undo
  expect parse(each("new 1 2", "new huge", "new small large")) fails :bad_new_town
  expect parse(
    each("new steady shifting", "new shifting shifting", "new gusty")
  ) fails :bad_new_town
}

test "no line makes it panic" (line: Text) {
  _ = parse(line) catch _ { return }
}
