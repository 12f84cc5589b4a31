// A town that's worth playing. Only this module can make one, so its rules hold for every town that
// the game offers, in every wind.
import ./moves { Move, Pose, Route }
import ./ox { Ox }
import ./routes
import ./shortest { shortest_way }
import ./solver
import ./town { Direction, Town }

part proofs/puzzle

pub type Puzzle {
  pub readonly town: Town,
  pub readonly start: Pose,
  pub readonly shortest: List<Move>,
  pub readonly best: List<Move>,
}
  claim @start.fits(@town) and not @start.has_hind_on_festival(@town)

  // A safe route exists, and `best` is the quickest.
  claim routes.wins(@town, Ox { pose: @start }, @best)
  claim every route: List<Move> {
    if routes.wins(@town, Ox { pose: @start }, route) { route.size >= @best.size }
  }

  // The festival can be reached in fewer moves than that, and no way is shorter than `shortest`.
  claim routes.arrives(@town, @start, @shortest) and @shortest.size < @best.size
  claim every route: List<Move> {
    if routes.arrives(@town, @start, route) { route.size >= @shortest.size }
  }

// Returns none unless every shortest route ruins the ox, and some route that's at most twice as
// long is safe.
pub fn Puzzle.of(town: Town, start: Pose) -> Puzzle? {
  claim if result is some(puzzle) { puzzle.town == town and puzzle.start == start }

  // It isn't a slog. A few towns can be won only by a hundred moves of shuttling between ovens.
  claim if result is some(puzzle) { puzzle.best.size <= 2 * puzzle.shortest.size }

  // No good town is turned down.
  claim (result is not none)
    == (start.fits(town)
      and not start.has_hind_on_festival(town)
      and needs_a_detour(town, start)
      and can_be_won_briskly(town, start))

  if not start.fits(town) or start.has_hind_on_festival(town) { return none }
  shortest = try shortest_way(town, start)
  best = try solver.best_route_within(town, Ox { pose: start }, max_moves: 2 * shortest.size)
  if best.size <= shortest.size { return none }
  Puzzle { town, start, shortest, best }
}

// Why a town can't be played in a wind that the player chose.
pub type WindRefusal = has_forecast | no_safe_route | shortest_is_safe

// The same streets in a steady wind from this side. The player asked for that wind, so a safe route
// of any length will do.
pub fn Puzzle.in_wind(self, side: Direction) -> Puzzle {
  claim terminates
  claim never panics
  claim succeeds == @can_be_played_in(side)
  claim if succeeds { result.is_in_wind(self, side) }

  // The side that the wind is already on is always allowed.
  claim if @town.shifts.is_empty() and side == @town.first_wind {
    succeeds and result.best.size == @best.size
  }

  // The reason for a refusal is true.
  claim (fails :has_forecast) == not @town.shifts.is_empty()
  claim if @town.shifts.is_empty() {
    (fails :no_safe_route)
      == not routes.can_win(Town { rows: @town.rows, first_wind: side }, Ox { pose: @start })
  }

  if not @town.shifts.is_empty() { fail WindRefusal.has_forecast }
  town = Town { ..@town, first_wind: side }
  prove every route: List<Move> {
    routes.walked(town, @start, route) == routes.walked(@town, @start, route)
  } by {
    routes.wind_is_ignored(town, @town, @start, route)
  }

  prove every route: List<Move> {
    if routes.wins(town, Ox { pose: @start }, route) { routes.can_win(town, Ox { pose: @start }) }
  } by {
    routes.shows_it_can_win(town, Ox { pose: @start }, Route { moves: route })
  }

  best = solver.best_route(town, Ox { pose: @start }) else fail WindRefusal.no_safe_route
  if best.size <= @shortest.size { fail WindRefusal.shortest_is_safe }
  prove routes.arrives(town, @start, @shortest)
  prove every route: List<Move> {
    if routes.wins(town, Ox { pose: @start }, route) { route.size >= best.size }
  }

  Puzzle { town, start: @start, shortest: @shortest, best }
}

// The town is steady, and in this wind it can be won, but not by a shortest route.
pub spec fn Puzzle.can_be_played_in(self, side: Direction) -> Bool {
  @town.shifts.is_empty() and needs_a_detour(Town { rows: @town.rows, first_wind: side }, @start)
}

// Every square and the start are as in `other`, and the wind blows from this side throughout.
pub spec fn Puzzle.is_in_wind(self, other: Puzzle, side: Direction) -> Bool {
  @town == Town { rows: other.town.rows, first_wind: side, shifts: [] } and @start == other.start
}

// There's a route that wins, and there's a way to the festival that's shorter than any that does.
spec fn needs_a_detour(town: Town, start: Pose) -> Bool {
  any route: List<Move> { routes.wins(town, Ox { pose: start }, route) } and any way: List<Move> {
    routes.arrives(town, start, way) and every route: List<Move> {
      if routes.wins(town, Ox { pose: start }, route) { route.size > way.size }
    }
  }
}

// Some route that wins is at most twice as long as any way to the festival.
spec fn can_be_won_briskly(town: Town, start: Pose) -> Bool {
  any route: List<Move> {
    routes.wins(town, Ox { pose: start }, route) and every way: List<Move> {
      if routes.arrives(town, start, way) { route.size <= 2 * way.size }
    }
  }
}
