// What follows from a puzzle's claims, for the player. The game runs none of this.
part of puzzle

// Whichever of several equally short routes a player picks, it doesn't win.
pub proof fn no_shortest_route_wins(puzzle: Puzzle, route: List<Move>) {
  require every other: List<Move> {
    if routes.arrives(puzzle.town, puzzle.start, other) { route.size <= other.size }
  }

  claim not routes.wins(puzzle.town, Ox { pose: puzzle.start }, route)
}

// "The shortest way takes N moves, and ruins the ox" is true of every way that takes N moves.
pub proof fn every_shortest_route_ruins(puzzle: Puzzle, route: List<Move>) {
  require routes.arrives(puzzle.town, puzzle.start, route), route.size == puzzle.shortest.size
  claim is_ruined_on(puzzle.town, Ox { pose: puzzle.start }, route)

  only_ruin_stops_it(puzzle.town, Ox { pose: puzzle.start }, route)
}

spec fn is_ruined_on(town: Town, start: Ox, route: [Move]) -> Bool {
  any made in 0..=route.size {
    routes.followed(town, start, route[..made]) is some(ox) and ox.is_ruined()
  }
}

// The ox goes wherever it would go in fine weather, unless it's ruined on the way.
proof fn only_ruin_stops_it(town: Town, start: Ox, route: [Move]) {
  claim if routes.walked(town, start.pose, route) is some(pose) {
    is_ruined_on(town, start, route)
      or (routes.followed(town, start, route) is some(ox)
        and ox.pose == pose
        and not ox.is_ruined())
  }

  if route.size > 0 { only_ruin_stops_it(town, start, route[..route.size - 1]) }
}

// The route that's given away, whose length is announced, never puts the hind end on the festival.
pub proof fn best_enters_head_first(puzzle: Puzzle, made: Size) {
  require made <= puzzle.best.size
  claim if routes.followed(puzzle.town, Ox { pose: puzzle.start }, puzzle.best[..made])
      is some(ox) {
    not ox.pose.has_hind_on_festival(puzzle.town)
  }

  if made > 0 { best_enters_head_first(puzzle, made - 1) }
}

// "The same town and side always give the same puzzle", whichever side was chosen before.
pub fn earlier_side_is_forgotten(own: Puzzle, earlier: Direction, side: Direction) -> Bool {
  claim result

  chosen = own.in_wind(earlier) catch _ { return true }
  if_allowed(chosen, side) == if_allowed(own, side)
}

fn if_allowed(puzzle: Puzzle, side: Direction) -> Puzzle? {
  puzzle.in_wind(side) catch _ { none }
}
