// A town that's worth playing. The only way to make one is `Puzzle.of`, so its rules hold for every
// town that the game offers.
import ./moves { Move, Pose }
import ./ox { Ox }
import ./routes
import ./solver
import ./town { Town }

pub type Puzzle {
  pub readonly town: Town,
  pub readonly start: Pose,
  pub readonly shortest: List<Move>,
  pub readonly best: List<Move>,
}
  claim @start.fits(@town)

  // A safe route exists, and `best` is the quickest.
  claim solver.wins(@town, Ox { pose: @start }, @best)
  claim every route: List<Move> {
    if solver.wins(@town, Ox { pose: @start }, route) { route.size >= @best.size }
  }

  // The festival can be reached in fewer moves than that.
  claim routes.arrives(@town, @start, @shortest) and @shortest.size < @best.size

// Returns none unless a safe route exists, and every shortest route ruins the ox.
pub fn Puzzle.of(town: Town, start: Pose) -> Puzzle? {
  if not start.fits(town) { return none }
  shortest = try routes.shortest(town, start)
  best = try solver.best_route(town, Ox { pose: start })
  if best.size <= shortest.size { return none }
  Puzzle { town, start, shortest, best }
}

// Whichever of several equally short routes a player picks, it doesn't win.
pub proof fn no_shortest_route_wins(puzzle: Puzzle, route: List<Move>) {
  require every other: List<Move> {
    if routes.arrives(puzzle.town, puzzle.start, other) { route.size <= other.size }
  }

  claim not solver.wins(puzzle.town, Ox { pose: puzzle.start }, route)
}
