import ./generator
import ./pictures { bakery_street, drawn_town, gusty_street, street_start }

test "a town is kept if the ox has to stop and dry off" {
  puzzle = bakery_street()
  expect puzzle.shortest.size == 12 and puzzle.best.size == 14
}

test "a town is refused if the shortest route is safe" {
  expect Puzzle.of(drawn_town("####### ......*"), street_start) is none
}

test "a town is refused if only one of two shortest routes ruins the ox" {
  // Two festivals lie equally far away, one to each side.
  middle = Pose { x: 8, y: 1, facing: :north }
  (lined, bare) = ("#######...#######", "*...............*")
  expect shortest_way(drawn_town("{lined} {bare}"), middle)?.size == 8
  expect solver.best_route(drawn_town("{lined} {bare}"), Ox { pose: middle }) is none

  town = drawn_town("{lined} {each("*======.........*", "*.........======*")}")
  expect solver.best_route(town, Ox { pose: middle })?.size == 8
  expect Puzzle.of(town, middle) is none
}

test "a town is refused if no route is safe, or there's no route at all" {
  expect Puzzle.of(drawn_town("######## .......*"), street_start) is none
  expect Puzzle.of(drawn_town("#### ..#*"), street_start) is none
}

test "a town is refused if the only way to the festival is to back in" {
  expect Puzzle.of(drawn_town(".*..."), Pose { x: 3, y: 0, facing: :east }) is none

  // An ox that backed down this street, and stopped at the oven, would get there in one piece.
  town = drawn_town("#######O###### ......===...*.")
  expect Puzzle.of(town, Pose { x: 1, y: 1, facing: :west }) is none
}

test "a town is refused if the ox starts in a wall, or with its hind end on the festival" {
  var town = copy bakery_street().town
  town.rows[street_start.y][street_start.x] = each(:house, :festival)
  expect Puzzle.of(town, street_start) is none
}

test "another wind keeps the streets and the start, and has its own best route" {
  own = generator.generate(3, :small)
  puzzle = own.in_wind(:north)
  expect puzzle.town == Town { rows: own.town.rows, first_wind: :north }
  expect puzzle.start == own.start and puzzle.shortest == own.shortest
  expect own.best.size == 17 and puzzle.best.size == 20
}

test "a wind is refused under a forecast, or if no route is safe in it" {
  expect gusty_street().in_wind(each(Direction.all)) fails :has_forecast

  // The oven is on the north side, and the street is too narrow to turn in.
  expect bakery_street().in_wind(:south) fails :no_safe_route
}

test "a wind is refused if a shortest route is safe in it" {
  expect generator.generate(5, :medium).in_wind(:north) fails :shortest_is_safe
}

test "a wind is allowed though its best route is too long for a new town" {
  puzzle = generator.generate(623, :small).in_wind(:north)
  expect puzzle.shortest.size == 18 and puzzle.best.size == 63
  expect Puzzle.of(puzzle.town, puzzle.start) is none
}

test "a side gives the same puzzle after any other, and the town's own gives the first" (
  number: Int,
  earlier: List<Direction>,
  side: Direction,
) {
  own = generator.generate(number, :small)
  var puzzle = own
  for wind in earlier {
    if if_allowed(puzzle, wind) is some(next) { puzzle = next }
  }

  expect if_allowed(puzzle, side) == if_allowed(own, side)
  expect puzzle.in_wind(own.town.first_wind) == own
}
