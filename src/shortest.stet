// Finds the shortest way to the festival, as if it weren't raining. Of the three searches, only
// this one ignores the panels, so the way that it finds may well ruin the ox.
import ./moves { Move, Pose, pose_count, pose_number }
import ./routes { arrives, walked }
import ./town { Town }

part proofs/shortest

// A pose that the search has reached, and the route that first reached it.
data Visit { pose: Pose, route: List<Move> }

// Returns a route with the fewest moves, paying no attention to the rain.
pub fn shortest_way(town: Town, start: Pose) -> List<Move>? {
  proved require start.fits(town)

  claim terminates
  claim never panics
  claim if result is some(route) { arrives(town, start, route) }

  // It finds a way whenever there is one, and no way is shorter.
  claim every other: List<Move> {
    if arrives(town, start, other) { result is some(route) and route.size <= other.size }
  }

  var visits: List<Visit> = [Visit { pose: start, route: [] }], seen = Set.of([start]), at = 0
  while at < visits.size {
    // No way has been missed so far, and no pose has been visited twice.
    invariant is_searched(town, start, visits, at) and has_no_repeats(town, visits)
    decreases pose_count(town) - at

    visit = copy visits[at]
    if visit.pose.has_arrived(town) {
      prove every other: List<Move> {
        if arrives(town, start, other) { visit.route.size <= other.size }
      } by {
        misses_nothing(town, start, visits, at, other)
      }

      return visit.route
    }

    spec before = visits
    expand(edit visits, edit seen, town, visit)
    proof advances(town, start, before, visits, at)
    proof is_bounded(town, visits)
    at += 1
  }

  none
}

// Adds the new poses that are one move on from a visit.
fn expand(edit visits: List<Visit>, edit seen: Set<Pose>, town: Town, from: Visit) {
  proved require is_index(seen, visits), has_no_repeats(town, visits), from.pose.fits(town)
  proved require every visit in visits { visit.route.size <= from.route.size + 1 }

  claim is_index(seen, visits) and has_no_repeats(town, visits) and extends(visits, old visits)
  claim every i in (old visits).size..visits.size { is_step(town, from, visits[i]) }
  claim is_expanded(town, visits, from)

  spec before = visits
  for done, move in Move.all {
    invariant is_index(seen, visits) and has_no_repeats(town, visits) and extends(visits, before)
    invariant every i in before.size..visits.size { is_step(town, from, visits[i]) }
    invariant every k in 0..done { is_tried(town, visits, from, Move.all[k]) }

    next = from.pose.after(town, move) else continue
    if seen.has(next) { continue }
    seen.add(next)
    visits.push(Visit { pose: next, route: from.route + [move] })
    prove every k in 0..done { is_tried(town, visits, from, Move.all[k]) }
  }
}
