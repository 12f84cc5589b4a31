import ./pictures { drawn_town }

const start = Pose { x: 0, y: 1, facing: :east }

test "a town is kept if the ox has to stop and dry off" {
  puzzle = Puzzle.of(drawn_town("#######O###### ......===....*"), start) else panic("it's a puzzle")
  expect puzzle.shortest.size == 12 and puzzle.best.size == 14
}

test "a town is refused if the shortest route is safe" {
  expect Puzzle.of(drawn_town("####### ......*"), start) is none
}

test "a town is refused if only one of two shortest routes ruins the ox" {
  // Two festivals lie equally far away, one to each side.
  middle = Pose { x: 8, y: 1, facing: :north }
  (lined, bare) = ("#######...#######", "*...............*")
  expect routes.shortest(drawn_town("{lined} {bare}"), middle)?.size == 8
  expect solver.best_route(drawn_town("{lined} {bare}"), Ox { pose: middle }) is none

  town = drawn_town("{lined} {each("*======.........*", "*.........======*")}")
  expect solver.best_route(town, Ox { pose: middle })?.size == 8
  expect Puzzle.of(town, middle) is none
}

test "a town is refused if no route is safe, or there's no route at all" {
  expect Puzzle.of(drawn_town("######## .......*"), start) is none
  expect Puzzle.of(drawn_town("#### ..#*"), start) is none
}

test "a town is refused if the only way to the festival is to back in" {
  expect Puzzle.of(drawn_town(".*..."), Pose { x: 3, y: 0, facing: :east }) is none

  // An ox that backed down this street, and stopped at the oven, would get there in one piece.
  town = drawn_town("#######O###### ......===...*.")
  expect Puzzle.of(town, Pose { x: 1, y: 1, facing: :west }) is none
}

test "a town is refused if the ox starts in a wall, or with its hind end on the festival" {
  expect Puzzle.of(drawn_town("#######O###### #.....===....*"), start) is none
  expect Puzzle.of(drawn_town("#######O###### *.....===....*"), start) is none
}
