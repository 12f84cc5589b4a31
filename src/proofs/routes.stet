// Facts about routes, which hold whatever search found them.
part of routes

// Where a route goes depends only on the streets.
pub proof fn wind_is_ignored(one: Town, other: Town, start: Pose, route: [Move]) {
  require one.rows == other.rows
  claim walked(one, start, route) == walked(other, start, route)

  if route.size > 0 { wind_is_ignored(one, other, start, route[..route.size - 1]) }
}

// A route can be followed by making its first move, and then following the rest.
pub proof fn first_then_rest(town: Town, start: Ox, route: [Move]) {
  require route.size > 0
  claim if start.after(town, route[0]) is some(next) {
    followed(town, start, route) == followed(town, next, route[1..])
  } else {
    followed(town, start, route) is none
  }

  if route.size > 1 { first_then_rest(town, start, route[..route.size - 1]) }
}

// No move gets a lost ox out of trouble.
pub proof fn lost_stays_lost(town: Town, start: Ox, move: Move) {
  claim if start.after(town, move) is some(next) and can_win(town, next) { can_win(town, start) }

  if start.after(town, move) is some(next) {
    prove every rest: Route {
      if wins(town, next, rest.moves) { can_win(town, start) }
    } by {
      first_then_rest(town, start, [move] + rest.moves)
    }
  }
}

pub proof fn shows_it_can_win(town: Town, start: Ox, route: Route) {
  require wins(town, start, route.moves)
  claim can_win(town, start)
}

pub proof fn stays_ruined(town: Town, start: Ox, route: [Move]) {
  require start.is_ruined()
  claim followed(town, start, route) is none or followed(town, start, route) == start

  if route.size > 0 { stays_ruined(town, start, route[..route.size - 1]) }
}
