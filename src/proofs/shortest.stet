// Why `shortest_way` ends, and misses no shorter way.
part of shortest

spec fn is_index(seen: Set<Pose>, visits: [Visit]) -> Bool {
  every visit in visits { seen.has(visit.pose) } and every pose in seen {
    any visit in visits { visit.pose == pose }
  }
}

spec fn has_no_repeats(town: Town, visits: [Visit]) -> Bool {
  every j in 0..visits.size {
    visits[j].pose.fits(town) and every i in 0..j { visits[i].pose != visits[j].pose }
  }
}

proof fn is_bounded(town: Town, visits: [Visit]) {
  require has_no_repeats(town, visits)
  claim visits.size <= pose_count(town)

  pigeonhole_in_range(visits, visit => pose_number(town, visit.pose), 0, pose_count(town))
}

spec fn extends(later: [Visit], earlier: [Visit]) -> Bool {
  later.size >= earlier.size and every i in 0..earlier.size { later[i] == earlier[i] }
}

spec fn is_step(town: Town, from: Visit, to: Visit) -> Bool {
  to.route.size == from.route.size + 1
    and to.route[..from.route.size] == from.route
    and from.pose.after(town, to.route[from.route.size]) == to.pose
}

// Some visit reached this pose in at most this many moves.
spec fn is_covered(visits: [Visit], pose: Pose, moves: Int) -> Bool {
  any i in 0..visits.size { visits[i].pose == pose and visits[i].route.size <= moves }
}

spec fn is_tried(town: Town, visits: [Visit], from: Visit, move: Move) -> Bool {
  next = from.pose.after(town, move) else return true
  is_covered(visits, next, from.route.size + 1)
}

spec fn is_expanded(town: Town, visits: [Visit], from: Visit) -> Bool {
  every move: Move { is_tried(town, visits, from, move) }
}

// What holds of the search once it has dealt with the visits before `at`.
spec fn is_searched(town: Town, start: Pose, visits: [Visit], at: Int) -> Bool {
  0 <= at <= visits.size
    and is_covered(visits, start, 0)
    and every visit in visits { walked(town, start, visit.route) == visit.pose }
    and every i in 0..at {
      not visits[i].pose.has_arrived(town) and is_expanded(town, visits, visits[i])
    }
    and every i in 0..visits.size {
      every j in i..visits.size { visits[i].route.size <= visits[j].route.size }
    }
    and (at == visits.size
      or every visit in visits { visit.route.size <= visits[at].route.size + 1 })
}

proof fn advances(town: Town, start: Pose, earlier: [Visit], later: [Visit], at: Int) {
  require is_searched(town, start, earlier, at), at < earlier.size, extends(later, earlier)
  require every i in earlier.size..later.size { is_step(town, earlier[at], later[i]) }
  require is_expanded(town, later, earlier[at]), not earlier[at].pose.has_arrived(town)
  claim is_searched(town, start, later, at + 1)
}

// A route is matched by a visit, unless it's longer than the search has looked so far.
proof fn misses_nothing(town: Town, start: Pose, visits: [Visit], at: Int, route: [Move]) {
  require is_searched(town, start, visits, at)
  claim if walked(town, start, route) is some(pose) {
    is_covered(visits, pose, route.size)
      or (at < visits.size and visits[at].route.size < route.size)
  }

  if route.last() is some(move) {
    misses_nothing(town, start, visits, at, route[..route.size - 1])
  }
}
