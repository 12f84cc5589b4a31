// Searches for ways to the festival.
import ./moves { Move, Pose }
import ./town { Town }

// Where a route ends, whatever the weather, or none if something is in its way.
pub spec fn walked(town: Town, start: Pose, route: [Move]) -> Pose? {
  move = route.last() else return start
  pose = try walked(town, start, route[..route.size - 1])
  pose.after(town, move)
}

pub spec fn arrives(town: Town, start: Pose, route: [Move]) -> Bool {
  walked(town, start, route) is some(pose) and pose.has_arrived(town)
}

// Returns a route with the fewest moves, paying no attention to the rain.
pub fn shortest(town: Town, start: Pose) -> List<Move>? {
  claim if result is some(route) { arrives(town, start, route) }

  var queue: List<(Pose, List<Move>)> = [(start, [])], seen = Set.of([start]), at = 0
  while at < queue.size {
    invariant every entry in queue { walked(town, start, entry.1) == entry.0 }

    (pose, route) = copy queue[at]
    if pose.has_arrived(town) { return route }
    for move in Move.all {
      next = pose.after(town, move) else continue
      if seen.has(next) { continue }
      seen.add(next)
      queue.push((next, route + [move]))
    }

    at += 1
  }

  none
}
