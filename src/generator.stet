// Lays out towns until one makes a good puzzle.
import random { Rng }
import ./forecasts { WindKind }
import ./layout { Scale }
import ./moves { Move, Pose, Route }
import ./ox { Ox }
import ./puzzle { Puzzle }
import ./routes
import ./shortest { shortest_way }
import ./solver
import ./town { Square, Tile, Town }
import ./winnable

// About one layout in 30 is kept, or one in 60 for a shifting wind, so no number is expected to
// need this many.
const max_layouts = 10_000
const forecasts_per_layout = 3

// The same number, scale and kind of wind always give the same town.
pub fn generate(
  number: Int,
  scale: Scale,
  wind_kind: WindKind = :steady,
  layouts: Size = max_layouts,
) -> Puzzle {
  claim terminates
  claim never panics except [spare]
  claim is_worth_playing(result, scale) and has_its_wind(result, scale, wind_kind)

  // No search spends time or memory on routes that are too long for the town to be kept.
  claim winnable.finds_a_win never called
  claim before solver.Search.expand(_, _, from) {
    last shortest_way returned some(way) and from.route.size <= 2 * way.size
  }

  first_worth_playing(number, scale, wind_kind, layouts) else spare(scale, wind_kind)
}

// A number that runs out of layouts gets town 1. This has only six inputs, and a test tries them.
fn spare(scale: Scale, wind_kind: WindKind) -> Puzzle {
  first_worth_playing(1, scale, wind_kind, max_layouts) else panic("town 1 is found at every size")
}

fn first_worth_playing(number: Int, scale: Scale, wind_kind: WindKind, layouts: Size) -> Puzzle? {
  claim if result is some(puzzle) {
    is_worth_playing(puzzle, scale) and has_its_wind(puzzle, scale, wind_kind)
  }

  // Each size and kind of wind has its own stream, numbered by its place in `Scale` and `WindKind`.
  // So reordering either, or adding a size, would give numbers other towns than players know.
  var rng = random.stream(number, Int(wind_kind) * Scale.all.size + Int(scale))
  for _ in 0..layouts {
    candidate = layout.random_layout(edit rng, scale)
    steady = if_worth_playing(candidate.town, candidate.start, scale) else continue
    if wind_kind is :steady { return steady }
    if with_shifting_wind(edit rng, steady, scale) is some(shifting) { return shifting }
  }

  none
}

// A search costs several times as much under a forecast, and most layouts can't be won at all. So
// forecasts are tried only on a layout that's known to be good in the wind that they end with.
fn with_shifting_wind(edit rng: Rng, steady: Puzzle, scale: Scale) -> Puzzle? {
  claim if result is some(puzzle) {
    is_worth_playing(puzzle, scale) and has_its_wind(puzzle, scale, :shifting)
  }

  // Whatever the wind, the best route is longer than the shortest.
  moves = steady.shortest.size + 1
  for _ in 0..forecasts_per_layout {
    town = try forecasts.with_earlier_winds(edit rng, steady.town, scale.shift_count, moves)
    puzzle = if_worth_playing(town, steady.start, scale) else continue
    if rewards_the_forecast(puzzle) { return puzzle }
  }

  none
}

fn if_worth_playing(town: Town, start: Pose, scale: Scale) -> Puzzle? {
  claim if result is some(puzzle) {
    puzzle.town == town and puzzle.start == start and is_worth_playing(puzzle, scale)
  }

  puzzle = try Puzzle.of(town, start)
  if needs_extra_turns(puzzle) and (scale is :small or rewards_an_oven(puzzle)) {
    puzzle
  } else {
    none
  }
}

// A town is dull if the answer is just the shortest route with a rest on the way. This compares
// only the two routes that were found, so such a town gets through if the solver picks an equally
// quick route with more turns. In town 69 (small), it picks ffffllbbbblfff, though the shortest way
// with one wait, ffffrffwfflfff, wins too. A stricter test would give those numbers other towns.
fn needs_extra_turns(puzzle: Puzzle) -> Bool { turns(puzzle.best) > turns(puzzle.shortest) }

fn turns(route: [Move]) -> Int {
  claim result == route.count_of(:left) + route.count_of(:right)

  route.count(move => move is :left | :right)
}

// Would the best route be longer, or gone, if the first wind blew throughout?
fn rewards_the_forecast(puzzle: Puzzle) -> Bool {
  steady_town = Town { ..puzzle.town, shifts: [] }
  solver.best_route_within(steady_town, Ox { pose: puzzle.start }, max_moves: puzzle.best.size)
    is none
}

// Would the best route be longer, or gone, if the ovens were cold?
fn rewards_an_oven(puzzle: Puzzle) -> Bool {
  cold_town = without_ovens(puzzle.town)
  solver.best_route_within(cold_town, Ox { pose: puzzle.start }, max_moves: puzzle.best.size)
    is none
}

fn without_ovens(town: Town) -> Town {
  claim result.first_wind == town.first_wind and result.shifts == town.shifts
  claim every square: Square {
    result.tile(square) == if town.tile(square) is :oven { Tile.house } else { town.tile(square) }
  }

  rows = town.rows.map(row => row.map(tile => if tile is :oven { Tile.house } else { tile }))
  Town { ..town, rows }
}

// What a town needs, besides being a puzzle.
spec fn is_worth_playing(puzzle: Puzzle, scale: Scale) -> Bool {
  (best, shortest) = (puzzle.best, puzzle.shortest)
  best_turns = best.count_of(:left) + best.count_of(:right)
  best_turns > shortest.count_of(:left) + shortest.count_of(:right)
    and best.size <= 2 * shortest.size
    and (scale is :small or every route: Route {
      if routes.wins(without_ovens(puzzle.town), Ox { pose: puzzle.start }, route.moves) {
        route.moves.size > best.size
      }
    })
}

// A steady wind never changes. A shifting one does so as often as it should, and the forecast
// matters.
spec fn has_its_wind(puzzle: Puzzle, scale: Scale, wind_kind: WindKind) -> Bool {
  town = puzzle.town
  if wind_kind is :steady { return town.shifts.is_empty() }

  unshifted = Town { rows: town.rows, first_wind: town.first_wind }
  town.shifts.size == (if scale is :small { 1 } else { 2 })
    and forecasts.has_fair_spells(town, puzzle.best.size)
    and every route: Route {
      if routes.wins(unshifted, Ox { pose: puzzle.start }, route.moves) {
        route.moves.size > puzzle.best.size
      }
    }
}
