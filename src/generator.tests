import tasks
import ./commands
import ./town { Square }

fn count(town: Town, wanted: Tile) -> Int {
  town.rows.sum(row => row.count(tile => tile == wanted))
}

test "any number gives a whole town, and always the same one" {
  (number, scale) = (each(0, 1, 2, 3, -1, Int.max_value()), each(Scale.all))
  puzzle = generate(number, scale)
  expect puzzle == generate(number, scale)
  expect count(puzzle.town, :festival) == 1 and count(puzzle.town, :oven) == scale.ovens

  // Houses close the town in on every side.
  (height, width) = (puzzle.town.rows.size, puzzle.town.rows[0].size)
  for y in 0..height {
    for x in 0..width {
      if x == 0 or y == 0 or x == width - 1 or y == height - 1 {
        expect not puzzle.town.is_clear(Square { x, y })
      }
    }
  }
}

// Players note down a town's number, so a change that gives it another town shouldn't go unnoticed.
test "numbers still give the towns that they always have" {
  (number, scale, route) = each(
    (2, Scale.small, "lfffflbbbbbrrffff"),
    (9999, Scale.small, "rrbbbblfffflfff"),
    (2, Scale.medium, "fffffrrffbbllfffflbbbbbbbbbrffff"),
    (12, Scale.medium, "rbbbbblfffffrrrfffflfffffffffrfff"),
    (2, Scale.large, "rrbbbbbbbbrbbbbbrfffflffffflbbbblffff"),
    (12, Scale.large, "ffffflfffflllffbbrrrfffffrffffffffffff"),
  )

  expect commands.spell(generate(number, scale).best) == route
}

// The proof that every number gets a town rests on this test.
test "there's a spare town of every size, for a number that runs out of layouts" {
  scale = each(Scale.all)
  expect first_worth_playing(1, scale, max_layouts) == spare(scale)
  expect generate(2, scale, layouts: 0) == spare(scale)
}

test "numbers get towns of their own, with layouts to spare" (number: Int, scale: Scale) {
  set_time_limit(120s)
  expect first_worth_playing(number, scale, max_layouts / 10) is not none
}

// On the way to each of these towns, there's a layout that no route of a playable length wins.
test "a layout that's turned down doesn't use up the memory" {
  set_time_limit(120s)
  (number, scale) = each((5754, Scale.medium), (1513, Scale.large))
  puzzle = tasks.isolated(limits: tasks.Limits { memory: 64 << 20 }, () => generate(number, scale))
  expect outcome(puzzle, puzzle.best).has_won(puzzle.town)
}

test "different numbers give different towns" {
  var towns = List<Town>()
  for number in 1..=30 { towns.push_unique(generate(number, :small).town) }
  expect towns.size == 30
}

test "the best route wins, and the shortest soaks a panel" (number: Int) {
  puzzle = generate(number, :small)
  expect outcome(puzzle, puzzle.best).has_won(puzzle.town)
  expect outcome(puzzle, puzzle.shortest).is_ruined()
}

fn outcome(puzzle: Puzzle, route: [Move]) -> Ox {
  var ox = Ox { pose: puzzle.start }
  for move in route {
    if ox.is_ruined() { break }
    ox = ox.after(puzzle.town, move) else panic("the route is blocked")
  }

  ox
}
