import tasks
import ./commands
import ./pictures { bakery_street, gusty_street, ox_after }
import ./town { Shift, Square }

fn count(town: Town, wanted: Tile) -> Int {
  town.rows.sum(row => row.count(tile => tile == wanted))
}

test "any number gives a whole town, and always the same one" {
  set_time_limit(120s)
  (number, scale) = (each(0, 1, 2, 3, -1, Int.max_value()), each(Scale.all))
  wind_kind = each(WindKind.all)
  puzzle = generate(number, scale, wind_kind)
  expect puzzle == generate(number, scale, wind_kind)
  expect count(puzzle.town, :festival) == 1 and count(puzzle.town, :oven) == scale.oven_count

  // Houses close the town in on every side.
  (height, width) = (puzzle.town.rows.size, puzzle.town.rows[0].size)
  for y in 0..height {
    for x in 0..width {
      if x == 0 or y == 0 or x == width - 1 or y == height - 1 {
        expect not puzzle.town.is_clear(Square { x, y })
      }
    }
  }
}

// Players note down a town's number, so a change that gives it another town shouldn't go unnoticed.
test "numbers still give the towns that they always have" {
  (number, scale, route) = each(
    (2, Scale.small, "lfffflbbbbbrrffff"),
    (9999, Scale.small, "rrbbbblfffflfff"),
    (2, Scale.medium, "fffffrrffbbllfffflbbbbbbbbbrffff"),
    (12, Scale.medium, "rbbbbblfffffrrrfffflfffffffffrfff"),
    (2, Scale.large, "rrbbbbbbbbrbbbbbrfffflffffflbbbblffff"),
    (12, Scale.large, "ffffflfffflllffbbrrrfffffrffffffffffff"),
  )

  expect commands.spell(generate(number, scale).best) == route
}

test "numbers still give the shifting towns that they always have" {
  (scale, changes, route) = each(
    (Scale.small, "north 6", "fffffrbbbbblfff"),
    (Scale.medium, "west 7, north 13", "ffffflfffffrfffwffrfwblffff"),
    (Scale.large, "south 11, west 14", "fffffffbbblbbbbrrffffrbbbbblffffrrrffffffff"),
  )

  puzzle = generate(2, scale, :shifting)
  expect puzzle.town.shifts.map(shift => "{shift.wind.name} {shift.from_move}").join(", ")
    == changes
  expect commands.spell(puzzle.best) == route
}

// The proof that every number gets a town rests on this test.
test "there's a spare town of every size and kind, for a number that runs out of layouts" {
  (scale, wind_kind) = (each(Scale.all), each(WindKind.all))
  expect first_worth_playing(1, scale, wind_kind, max_layouts) == spare(scale, wind_kind)
  expect generate(2, scale, wind_kind, layouts: 0) == spare(scale, wind_kind)
}

test "numbers get towns of their own, with layouts to spare" (number: Int, scale: Scale) {
  set_time_limit(120s)
  expect first_worth_playing(number, scale, :steady, max_layouts / 10) is not none
}

test "numbers get shifting towns of their own, which meet the rules on forecasts" {
  set_time_limit(120s)
  (number, scale) = (each(1..=8), each(Scale.all))
  puzzle = first_worth_playing(number, scale, :shifting, max_layouts / 10) else panic("it ran out")
  (town, best) = (puzzle.town, puzzle.best)
  expect ox_after(town, puzzle.start, best).has_won(town)
  expect ox_after(town, puzzle.start, puzzle.shortest).is_ruined()

  spells = List
    .filled_by(best.size, i => town.wind_on(i + 1))
    .chunks_by(wind => wind)
    .map(spell => spell.size)
  expect spells.size == (if scale is :small { 2 } else { 3 }) and spells.all(spell => spell >= 3)
  expect town.shifts.size == spells.size - 1

  unshifted = Town { rows: town.rows, first_wind: town.wind_on(1) }
  expect solver.best_route_within(unshifted, Ox { pose: puzzle.start }, max_moves: best.size)
    is none
}

test "a forecast has to make the best route quicker" {
  expect rewards_the_forecast(gusty_street())

  // The ox has to stop at the oven before the wind changes, so it takes 14 moves either way.
  puzzle = bakery_street([Shift { wind: :south, from_move: 14 }])
  expect puzzle.best.size == 14 and not rewards_the_forecast(puzzle)
}

// On the way to each of these towns, there's a layout that no route of a playable length wins.
test "a layout that's turned down doesn't use up the memory" {
  set_time_limit(120s)
  (number, scale) = each((5754, Scale.medium), (1513, Scale.large))
  puzzle = tasks.isolated(limits: tasks.Limits { memory: 64 << 20 }, () => generate(number, scale))
  expect ox_after(puzzle.town, puzzle.start, puzzle.best).has_won(puzzle.town)
}

test "different numbers give different towns" {
  var towns = List<Town>()
  for number in 1..=30 { towns.push_unique(generate(number, :small).town) }
  expect towns.size == 30
}

test "the best route wins, and the shortest soaks a panel" (number: Int) {
  puzzle = generate(number, :small)
  expect ox_after(puzzle.town, puzzle.start, puzzle.best).has_won(puzzle.town)
  expect ox_after(puzzle.town, puzzle.start, puzzle.shortest).is_ruined()
}
