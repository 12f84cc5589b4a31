import ./pictures { drawn_town }

const dry_ox = Ox { pose: Pose { x: 0, y: 0, facing: :east } }

fn spelled(route: List<Move>?) -> Text {
  (route else return "none").map(move => "{move.name.first_bytes(1)}").join("")
}

test "five steps with one side to the wind are safe, and six aren't" {
  expect spelled(best_route(drawn_town("......*"), dry_ox)) == "fffff"
  expect spelled(best_route(drawn_town(".......*"), dry_ox)) == "none"
}

test "a route may be as long as the limit, and no longer" {
  town = drawn_town("......*")
  expect spelled(best_route(town, dry_ox, max_moves: 5)) == "fffff"
  expect best_route(town, dry_ox, max_moves: each(4, 0, -1)) is none
}

test "eaves stretch a route" {
  expect spelled(best_route(drawn_town("...==...*"), dry_ox)) == "fffffff"
}

test "it waits at an oven for as long as it has to" {
  damp = Ox { pose: Pose { x: 0, y: 1, facing: :east }, panels: [0, 5, 0, 0, 0, 0] }
  expect spelled(best_route(drawn_town("#O##### ==....*"), damp)) == "wwwfffff"
  expect spelled(best_route(drawn_town("####### ==....* #O#####"), damp)) == "none"
}

test "a ruined ox has no route, even at the festival" {
  expect best_route(drawn_town(".*"), Ox { ..dry_ox, panels: [6, 0, 0, 0, 0, 0] }) is none
  expect spelled(best_route(drawn_town(".*"), dry_ox)) == ""
}

test "backing across the festival isn't a safe route" {
  expect best_route(drawn_town(".*..."), Ox { pose: Pose { x: 3, y: 0, facing: :east } }) is none
}
