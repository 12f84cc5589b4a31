// Why `finds_a_win` misses no route, however long: it says no only once every move from the oxen
// that it has reached leads back among them.
part of winnable

pub spec fn has_no_way_out(town: Town, oxen: [Ox]) -> Bool { is_explored(town, oxen, [], none) }

// None of the oxen is at the festival, and all their moves lead back, unless they're yet to be
// tried.
spec fn is_explored(town: Town, oxen: [Ox], waiting: [Ox], current: Ox?) -> Bool {
  every ox in oxen {
    belongs_in(town, ox)
      and not ox.pose.has_arrived(town)
      and (current == ox
        or waiting.has(ox)
        or every move: Move { leads_back(town, oxen, ox, move) })
  }
}

spec fn leads_back(town: Town, oxen: [Ox], ox: Ox, move: Move) -> Bool {
  next = ox.after(town, move) else return true
  is_ruled_out(oxen, next)
}

spec fn is_ruled_out(oxen: [Ox], ox: Ox) -> Bool { ox.is_ruined() or is_matched(oxen, ox) }

// If this ox can win, so can the start.
spec fn stems_from(town: Town, start: Ox, ox: Ox) -> Bool {
  belongs_in(town, ox) and (can_win(town, start) or not can_win(town, ox))
}

proof fn stays_explored(
  town: Town,
  earlier: [Ox],
  later: [Ox],
  were_waiting: [Ox],
  waiting: [Ox],
  current: Ox?,
) {
  require is_explored(town, earlier, were_waiting, current)
  require every ox: Ox {
    if is_ruled_out(earlier, ox) { is_ruled_out(later, ox) }
  }

  require every ox in were_waiting { waiting.has(ox) }
  require every ox in later {
    earlier.has(ox) or (belongs_in(town, ox) and not ox.pose.has_arrived(town) and waiting.has(ox))
  }

  claim is_explored(town, later, waiting, current)
}

proof fn never_gets_out(town: Town, oxen: [Ox], start: Ox, route: [Move]) {
  require has_no_way_out(town, oxen), is_ruled_out(oxen, start)
  claim if followed(town, start, route) is some(ox) { is_ruled_out(oxen, ox) }

  if route.last() is some(move) {
    never_gets_out(town, oxen, start, route[..route.size - 1])
    if followed(town, start, route[..route.size - 1]) is some(before) {
      prove every i in 0..oxen.size {
        if is_no_worse(oxen[i], before) { leads_back(town, oxen, before, move) }
      } by {
        drier_stays_drier(town, oxen[i], before, move)
        prove leads_back(town, oxen, oxen[i], move)
      }
    }
  }
}
