// Finds the best route: the quickest that brings the ox to the festival in one piece. Of the three
// searches, only this one gives a route that wins, and it's by far the costliest.
import ./moves { Move, Route }
import ./ox { Ox, belongs_in, ox_count }
import ./reached { Reached, drier_stays_drier, is_bounded, is_no_worse }
import ./routes { can_win, followed, wins }
import ./town { Town }
import ./winnable { is_winnable }

part proofs/solver

// Considers routes of every length, so none means that the ox can't win.
pub fn best_route(town: Town, start: Ox) -> List<Move>? {
  proved require belongs_in(town, start)

  claim terminates
  claim never panics
  claim (result is not none) == can_win(town, start)
  claim if result is some(route) { wins(town, start, route) }
  claim every other: Route {
    if wins(town, start, other.moves) { result is some(route) and route.size <= other.moves.size }
  }

  search_by_length(town, start, max_moves: none, asks_if_winnable: true)
}

// Use this if a longer route would be no use, since it spends nothing on looking for one.
pub fn best_route_within(town: Town, start: Ox, max_moves: Int) -> List<Move>? {
  proved require belongs_in(town, start)

  claim terminates
  claim never panics
  claim if result is some(route) { wins(town, start, route) and route.size <= max_moves }
  claim every other: Route {
    if wins(town, start, other.moves) {
      if result is some(route) {
        route.size <= other.moves.size
      } else {
        other.moves.size > max_moves
      }
    }
  }

  search_by_length(town, start, max_moves, asks_if_winnable: false)
}

// Few searches get to this many visits. One that does stops to ask whether there's anything to
// find. Asking sooner would hold up those that are about to succeed.
const long_search = 20_000

// Tries routes in order of length, up to any `max_moves`. With `asks_if_winnable`, it stops after
// `long_search` visits to ask `is_winnable`. That never changes the answer, but if the ox is lost,
// it saves the rest of the search.
fn search_by_length(town: Town, start: Ox, max_moves: Int?, asks_if_winnable: Bool) -> List<Move>? {
  proved require belongs_in(town, start)

  claim terminates
  claim never panics
  claim if result is some(route) { wins(town, start, route) and is_within(route, max_moves) }
  claim if max_moves is none { (result is not none) == can_win(town, start) }

  // It finds a route whenever there's one within the limit, and no route that wins is shorter.
  claim every other: Route {
    if wins(town, start, other.moves) {
      if result is some(route) {
        route.size <= other.moves.size
      } else {
        not is_within(other.moves, max_moves)
      }
    }
  }

  if start.is_ruined() {
    prove every other: Route { not wins(town, start, other.moves) } by {
      routes.stays_ruined(town, start, other.moves)
    }

    return none
  }

  var search = Search(start), until_long = long_search
  spec var at = 0
  while search.waiting.pop_front() is some(visit) {
    invariant at == search.visits.size - search.waiting.size
    invariant is_searched(town, start, search.visits, at)

    // No ox has been visited twice, and a town has only so many.
    invariant all_belong_in(town, search.visits)
    decreases ox_count(town) - at

    prove visit == search.visits[at] and belongs_in(town, visit.ox)
    if max_moves is some(limit) and visit.route.size > limit { break }
    if visit.ox.pose.has_arrived(town) {
      prove every other: Route {
        if wins(town, start, other.moves) { visit.route.size <= other.moves.size }
      } by {
        misses_nothing(town, start, search.visits, at, other.moves)
      }

      return visit.route
    }

    if asks_if_winnable and until_long > 0 {
      until_long -= 1
      if until_long == 0 and not is_winnable(town, start) { return none }
    }

    spec before = search.visits
    search.expand(town, visit)
    proof advances(town, start, before, search.visits, at)
    proof is_bounded(town, search.reached)
    spec at += 1
  }

  prove every other: Route {
    if is_within(other.moves, max_moves) { not wins(town, start, other.moves) }
  } by {
    misses_nothing(town, start, search.visits, at, other.moves)
  }

  none
}

spec fn is_within(route: [Move], max_moves: Int?) -> Bool {
  limit = max_moves else return true
  route.size <= limit
}

data Visit { ox: Ox, route: List<Move> }

// A breadth-first search. It passes over an ox if another reached the same situation as soon, and
// was at least as dry on every panel.
type Search {
  // These are in the order that they were found, which is shortest first. There can be millions,
  // each with a long route, so only the proof keeps them all.
  visits: ProofOnly<List<Visit>>,
  waiting: Deque<Visit>,  // The last of them, which haven't been dealt with yet.
  reached: Reached,
}
  claim @waiting.size <= @visits.size
  claim @waiting.items() == @visits[@visits.size - @waiting.size..]
  claim @reached.oxen.size == @visits.size
  claim every i in 0..@visits.size { @reached.oxen[i] == @visits[i].ox }

fn Search.new(start: Ox) -> Search {
  proved require not start.is_ruined()

  claim result.visits == [Visit { ox: start, route: [] }] and result.waiting.size == 1

  var reached = Reached.new()
  _ = reached.add(start)
  visit = Visit { ox: start, route: [] }
  Search { visits: proof_only([visit]), waiting: Deque.of([visit]), reached }
}

// Adds the oxen that are one move on from a visit.
fn Search.expand(edit self, town: Town, from: Visit) {
  proved require every visit in @visits { visit.route.size <= from.route.size + 1 }
  proved require all_belong_in(town, @visits), belongs_in(town, from.ox)

  claim extends(@visits, old @visits) and all_belong_in(town, @visits)
  claim every i in (old @visits).size..@visits.size { is_step(town, from, @visits[i]) }
  claim is_expanded(town, @visits, from)
  claim @visits.size - @waiting.size == (old @visits).size - (old @waiting).size

  spec before = @visits
  for done, move in Move.all {
    invariant extends(@visits, before) and @reached.oxen.size == @visits.size
    invariant every i in 0..@visits.size { @reached.oxen[i] == @visits[i].ox }
    invariant every i in before.size..@visits.size { is_step(town, from, @visits[i]) }
    invariant every k in 0..done { is_tried(town, @visits, from, Move.all[k]) }

    next = from.ox.after(town, move) else continue
    if next.is_ruined() { continue }
    if not @reached.add(next) {
      prove is_covered(@visits, next, from.route.size + 1)
      continue
    }

    spec earlier = @visits
    visit = Visit { ox: next, route: extended(from.route, move) }
    @visits = proof_only(@visits + [visit])
    @waiting.push_back(visit)
    prove is_no_worse(@visits[earlier.size].ox, next)
  }
}

// This copies the route once, where `route + [move]` would copy it again to make room.
fn extended(route: [Move], move: Move) -> List<Move> {
  claim result == route + [move]

  var longer = List<Move>()
  longer.reserve(route.size + 1)
  longer.extend(route)
  longer.push(move)
  longer
}
