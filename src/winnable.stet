// Finds out whether an ox can win at all, which takes far less work than finding its quickest
// route.
part of solver

fn is_lost(town: Town, start: Ox) -> Bool {
  proved require belongs_in(town, start)

  claim result == not can_win(town, start)

  var lost = Reached.new()
  not is_winnable(town, start, edit lost)
}

// Is there a safe route of any length? This goes on from the driest ox first, whose routes make
// most of the wetter ones needless.
//
// It passes over the oxen in `lost`, and adds those that it reaches. If the answer is no, they're
// all lost too, and the next call needn't try them again. After a yes, throw `lost` away.
pub fn is_winnable(town: Town, start: Ox, edit lost: Reached) -> Bool {
  proved require belongs_in(town, start), has_no_way_out(town, lost.oxen)

  claim terminates
  claim never panics
  claim result == can_win(town, start)
  claim if not result { has_no_way_out(town, lost.oxen) }

  if start.has_won(town) { return true }

  var waiting = Heap<Ox>()
  spec known = lost.oxen
  keep_if_new(edit lost, edit waiting, start)
  proof stays_explored(town, known, lost.oxen, [], waiting.items(), none)
  loop {
    invariant is_ruled_out(lost.oxen, start) and is_explored(town, lost.oxen, waiting.items(), none)
    invariant every other in waiting.items() { stems_from(town, start, other) }
    decreases ox_count(town) - lost.oxen.size + waiting.items().size

    spec queued = waiting.items()
    ox = waiting.pop(is_drier_overall) else break
    prove every other in queued { other == ox or waiting.items().has(other) }
    spec backlog = waiting.items().size - lost.oxen.size
    for done, move in Move.all {
      invariant is_ruled_out(lost.oxen, start) and is_explored(town, lost.oxen, waiting.items(), ox)
      invariant every other in waiting.items() { stems_from(town, start, other) }
      invariant every k in 0..done { leads_back(town, lost.oxen, ox, Move.all[k]) }
      invariant waiting.items().size - lost.oxen.size == backlog

      next = ox.after(town, move) else continue
      proof routes.lost_stays_lost(town, ox, move)
      if next.has_won(town) {
        proof routes.shows_it_can_win(town, next, Route { moves: [] })
        return true
      }

      spec (earlier, were_waiting) = (lost.oxen, waiting.items())
      keep_if_new(edit lost, edit waiting, next)
      proof stays_explored(town, earlier, lost.oxen, were_waiting, waiting.items(), ox)
    }

    prove every move: Move { leads_back(town, lost.oxen, ox, move) }
    proof is_bounded(town, lost)
  }

  prove every route: Route { not wins(town, start, route.moves) } by {
    never_gets_out(town, lost.oxen, start, route.moves)
  }

  false
}

fn keep_if_new(edit lost: Reached, edit waiting: Heap<Ox>, ox: Ox) {
  claim is_ruled_out(lost.oxen, ox)
  claim every other: Ox {
    if is_ruled_out(old lost.oxen, other) { is_ruled_out(lost.oxen, other) }
  }

  claim every other in lost.oxen {
    (old lost.oxen).has(other) or (other == ox and not ox.is_ruined() and waiting.items().has(ox))
  }

  claim every other in old waiting.items() { waiting.items().has(other) }
  claim every other in waiting.items() { other == ox or (old waiting.items()).has(other) }
  claim waiting.items().size - lost.oxen.size == (old waiting.items()).size - (old lost.oxen).size

  if not ox.is_ruined() and lost.add(ox) { waiting.push(ox, is_drier_overall) }
}

fn is_drier_overall(one: Ox, other: Ox) -> Bool { one.panels.sum() < other.panels.sum() }
