import tasks
import ./generator
import ./moves { Pose }
import ./ox { soaked }
import ./pictures { drawn_town, typed_route }
import ./town { Direction, Shift, Tile }

const dry_ox = Ox { pose: Pose { x: 0, y: 0, facing: :east } }

test "five steps with one side to the wind are safe, and six aren't" {
  expect best_route(drawn_town("......*"), dry_ox) == typed_route("fffff")
  expect best_route(drawn_town(".......*"), dry_ox) is none
}

test "a route may be as long as the limit, and no longer" {
  town = drawn_town("......*")
  expect best_route_within(town, dry_ox, max_moves: 5) == typed_route("fffff")
  expect best_route_within(town, dry_ox, max_moves: each(4, 0, -1)) is none
}

test "eaves stretch a route" {
  expect best_route(drawn_town("...==...*"), dry_ox) == typed_route("fffffff")
}

test "it waits at an oven for as long as it has to" {
  damp = Ox { pose: Pose { x: 0, y: 1, facing: :east }, panels: [0, 5, 0, 0, 0, 0] }
  expect best_route(drawn_town("#O##### ==....*"), damp) == typed_route("wwwfffff")
  expect best_route(drawn_town("####### ==....* #O#####"), damp) is none
}

test "a ruined ox has no route, even at the festival" {
  expect best_route(drawn_town(".*"), Ox { ..dry_ox, panels: [soaked, 0, 0, 0, 0, 0] }) is none
  expect best_route(drawn_town(".*"), dry_ox) is some([])
}

test "backing across the festival isn't a safe route" {
  expect best_route(drawn_town(".*..."), Ox { pose: Pose { x: 3, y: 0, facing: :east } }) is none
}

test "it waits under the eaves for the wind to change" {
  town = drawn_town("==.......*", :north, [Shift { wind: :east, from_move: 7 }])
  expect best_route(town, dry_ox) == typed_route("wffffffff")
}

test "it waits for as long as it has to, but not for a wind that's no better" {
  late = Shift { wind: :east, from_move: 100 }
  expect best_route(drawn_town("==.......*", :north, [late]), dry_ox)?.size == 102
  expect best_route(drawn_town("==............*", :north, [late]), dry_ox) is none
}

// Keeps every ox that each move can lead to. It tells an ox the move's number itself, and so
// doesn't rely on the ox's clock.
fn fewest_moves_by_trying_all(town: Town, max_moves: Int) -> Int? {
  var oxen = Set.of([dry_ox])
  for number in 1..=max_moves {
    steady = Town { rows: town.rows, first_wind: town.wind_on(number) }
    oxen = Set.of(oxen.keys().flat_map(ox => Move.all.filter_map(move => ox.after(steady, move))))
    if oxen.any(ox => ox.has_won(town)) { return number }
  }

  none
}

type Spell = Int where 1 <= it <= 6

test "under any forecast, it's as quick as trying every route" (
  winds: [Direction; 3],
  spells: [Spell; 2],
) {
  shifts = [
    Shift { wind: winds[1], from_move: 1 + spells[0] },
    Shift { wind: winds[2], from_move: 1 + spells[0] + spells[1] },
  ]

  town = drawn_town(each("==.........*", "==...=......* ####O########"), winds[0], shifts)
  expect best_route_within(town, dry_ox, max_moves: 16)?.size
    == fewest_moves_by_trying_all(town, 16)
}

// With the festival built over, a search can't stop early. That makes any town a hard one.
fn without_festival(town: Town) -> Town {
  rows = town.rows.map(row => row.map(tile => if tile is :festival { Tile.house } else { tile }))
  Town { ..town, rows }
}

// Tests run several times slower than the game, which leaves a hint time for several searches.
test "in 30 large towns and any wind, routes of every length are ruled out within 3 seconds" {
  set_time_limit(120s)
  puzzle = generator.generate(each(1..=30), :large)
  for side in Direction.all {
    town = Town { ..without_festival(puzzle.town), first_wind: side }
    limits = tasks.Limits { cpu: :total(3s) }
    expect tasks.isolated(limits: limits, () => best_route(town, Ox { pose: puzzle.start })) is none
  }
}

// This never asks `is_winnable`, so it can check that function's answers. And before it says no, it
// goes through all the oxen that it would if the festival were far away.
pub fn has_route_by_length_alone(town: Town, start: Ox) -> Bool {
  search_by_length(town, start, max_moves: none, asks_if_winnable: false) is not none
}

test "in 30 large towns, a search in order of length stays within 16 MB" {
  set_time_limit(120s)
  puzzle = generator.generate(each(1..=30), :large)
  (town, start) = (without_festival(puzzle.town), Ox { pose: puzzle.start })
  limits = tasks.Limits { memory: 16 << 20 }
  expect not tasks.isolated(limits: limits, () => has_route_by_length_alone(town, start))
}
