// Finds the quickest route that brings the ox to the festival in one piece.
import ./moves { Move, Pose }
import ./ox { Ox }
import ./town { Town }

// The ox at the end of a route, or none if the route is blocked or goes on after the ox is ruined.
pub spec fn followed(town: Town, start: Ox, route: [Move]) -> Ox? {
  move = route.last() else return start
  ox = try followed(town, start, route[..route.size - 1])
  ox.after(town, move)
}

pub spec fn wins(town: Town, start: Ox, route: [Move]) -> Bool {
  followed(town, start, route) is some(ox) and ox.has_won(town)
}

data Visit { ox: Ox, route: List<Move> }

// A breadth-first search. It passes over an ox if another reached the same pose as soon, and was at
// least as dry on every panel.
type Search {
  visits: List<Visit>,  // These are in the order that they were found, which is shortest first.
  by_pose: Map<Pose, List<Size>> = Map(),  // The values are positions in `visits`.
}

fn is_no_worse(one: Ox, other: Ox) -> Bool {
  one.pose == other.pose and every i in 0..6 { one.panels[i] <= other.panels[i] }
}

fn Search.offer(edit self, ox: Ox, route: [Move], move: Move) {
  edit rivals = @by_pose.get_or_insert(ox.pose, [])
  for rival in rivals {
    if is_no_worse(@visits[rival].ox, ox) { return }
  }

  rivals.push(@visits.size)
  @visits.push(Visit { ox, route: route + [move] })
}

pub fn best_route(town: Town, start: Ox) -> List<Move>? {
  if start.is_ruined() { return none }
  var search = Search { visits: [Visit { ox: start, route: [] }] }, at = 0
  while at < search.visits.size {
    visit = copy search.visits[at]
    if visit.ox.pose.has_arrived(town) { return visit.route }
    for move in Move.all {
      next = visit.ox.after(town, move) else continue
      if not next.is_ruined() { search.offer(next, visit.route, move) }
    }

    at += 1
  }

  none
}
