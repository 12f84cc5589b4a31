// Players who do as they're told. The game never runs them: they're here for their claims.
part of walk

// "If I follow the hints, I win", from any walk at all, asking again before every move.
pub fn following_hints_wins(take walk: Walk) -> Bool {
  claim terminates
  claim never panics
  claim succeeds and result

  if walk.hint() is :take_back(count) {
    if count > walk.route.size { return false }
    walk.take_back(count)
  }

  :go_on(first_advice) = walk.hint() else return false

  // Each hint says that the festival is one move nearer than the last did.
  spec var plan = first_advice
  for made in 0..first_advice.size {
    invariant plan.size == first_advice.size - made
      and is_quickest(walk.puzzle.town, walk.ox(), plan)

    :go_on(route) = walk.hint() else return false
    if route.size != first_advice.size - made { return false }
    proof rest_is_quickest(walk.puzzle.town, walk.ox(), route)
    walk.make(route[0])
    spec plan = route[1..]
  }

  walk.status() is :won
}

// The route behind `solve` wins when it's played. No move of it is refused, as one would be if the
// walk had already ended.
pub fn playing_the_best_route_wins(puzzle: Puzzle) -> Bool {
  claim terminates
  claim never panics
  claim succeeds and result

  var walk = Walk(puzzle)
  for made, move in puzzle.best {
    invariant is_quickest(puzzle.town, walk.ox(), puzzle.best[made..])

    proof rest_is_quickest(puzzle.town, walk.ox(), puzzle.best[made..])
    walk.make(move)
  }

  walk.status() is :won and walk.route.size == puzzle.best.size
}

spec fn is_quickest(town: Town, start: Ox, route: [Move]) -> Bool {
  wins(town, start, route) and every other: Route {
    if wins(town, start, other.moves) { route.size <= other.moves.size }
  }
}

// The first move of a quickest route is allowed, and the rest is a quickest route from there.
proof fn rest_is_quickest(town: Town, start: Ox, route: [Move]) {
  require is_quickest(town, start, route), route.size > 0
  claim not start.has_won(town)
  claim start.after(town, route[0]) is some(next) and is_quickest(town, next, route[1..])

  if start.after(town, route[0]) is some(next) {
    prove every other: Route {
      if wins(town, next, other.moves) { route.size - 1 <= other.moves.size }
    } by {
      routes.first_then_rest(town, start, [route[0]] + other.moves)
    }
  }
}
