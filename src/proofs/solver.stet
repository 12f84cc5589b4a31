// Why the solver misses no quicker route: it has matched every safe route that's shorter than the
// one that it's looking at.
part of solver

spec fn all_belong_in(town: Town, visits: [Visit]) -> Bool {
  every visit in visits { belongs_in(town, visit.ox) }
}

spec fn extends(later: [Visit], earlier: [Visit]) -> Bool {
  later.size >= earlier.size and every i in 0..earlier.size { later[i] == earlier[i] }
}

spec fn is_step(town: Town, from: Visit, to: Visit) -> Bool {
  not to.ox.is_ruined()
    and to.route.size == from.route.size + 1
    and to.route[..from.route.size] == from.route
    and from.ox.after(town, to.route[from.route.size]) == to.ox
}

// Some visit does at least as well as this ox, in at most this many moves.
spec fn is_covered(visits: [Visit], ox: Ox, moves: Int) -> Bool {
  any i in 0..visits.size {
    is_no_worse(visits[i].ox, ox) and visits[i].route.size <= moves
  }
}

spec fn is_tried(town: Town, visits: [Visit], from: Visit, move: Move) -> Bool {
  next = from.ox.after(town, move) else return true
  next.is_ruined() or is_covered(visits, next, from.route.size + 1)
}

spec fn is_expanded(town: Town, visits: [Visit], from: Visit) -> Bool {
  every move: Move { is_tried(town, visits, from, move) }
}

// What holds of the search once it has dealt with the visits before `at`.
spec fn is_searched(town: Town, start: Ox, visits: [Visit], at: Int) -> Bool {
  0 <= at <= visits.size
    and is_covered(visits, start, 0)
    and every visit in visits {
      followed(town, start, visit.route) == visit.ox and not visit.ox.is_ruined()
    }
    and every i in 0..at {
      not visits[i].ox.pose.has_arrived(town) and is_expanded(town, visits, visits[i])
    }
    and every i in 0..visits.size {
      every j in i..visits.size { visits[i].route.size <= visits[j].route.size }
    }
    and (at == visits.size
      or every visit in visits { visit.route.size <= visits[at].route.size + 1 })
}

proof fn advances(town: Town, start: Ox, earlier: [Visit], later: [Visit], at: Int) {
  require is_searched(town, start, earlier, at), at < earlier.size, extends(later, earlier)
  require every i in earlier.size..later.size { is_step(town, earlier[at], later[i]) }
  require is_expanded(town, later, earlier[at]), not earlier[at].ox.pose.has_arrived(town)
  claim is_searched(town, start, later, at + 1)
}

// A safe route is matched by a visit, unless it's longer than the search has looked so far.
proof fn misses_nothing(town: Town, start: Ox, visits: [Visit], at: Int, route: [Move]) {
  require is_searched(town, start, visits, at)
  claim if followed(town, start, route) is some(ox) and not ox.is_ruined() {
    is_covered(visits, ox, route.size) or (at < visits.size and visits[at].route.size < route.size)
  }

  if route.last() is some(move) {
    misses_nothing(town, start, visits, at, route[..route.size - 1])
    if followed(town, start, route[..route.size - 1]) is some(before) {
      prove every i in 0..at {
        if is_no_worse(visits[i].ox, before)
            and visits[i].route.size < route.size
            and before.after(town, move) is some(ox)
            and not ox.is_ruined() {
          is_covered(visits, ox, route.size)
        }
      } by {
        // The visit that matched the route so far can make its last move too.
        drier_stays_drier(town, visits[i].ox, before, move)
        prove is_tried(town, visits, visits[i], move)
      }
    }
  }
}
