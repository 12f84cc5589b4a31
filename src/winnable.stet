// Finds out whether an ox can win at all, by a route of any length. Of the three searches, only
// this one gives no route, which makes it far less work than the solver's.
import ./moves { Move, Route }
import ./ox { Ox, belongs_in, ox_count }
import ./reached { Reached, drier_stays_drier, is_bounded, is_matched, is_no_worse }
import ./routes { can_win, followed, wins }
import ./town { Town }

part proofs/winnable

pub fn is_winnable(town: Town, start: Ox) -> Bool {
  proved require belongs_in(town, start)

  claim terminates
  claim never panics
  claim result == can_win(town, start)

  var reached = Reached.new()
  finds_a_win(town, start, edit reached)
}

// Returns the position of the last ox that can win. The searches share what they rule out, so
// however many oxen there are, no ground is covered twice.
pub fn find_last_winnable(town: Town, oxen: [Ox]) -> Size? {
  proved require every ox in oxen { belongs_in(town, ox) }

  claim terminates
  claim never panics
  claim if result is some(last) { last < oxen.size and can_win(town, oxen[last]) }
  claim every i in 0..oxen.size {
    if can_win(town, oxen[i]) { result is some(last) and i <= last }
  }

  var reached = Reached.new()
  for at, ox in reverse oxen {
    // Every search so far has said no, so all that they reached is lost.
    invariant has_no_way_out(town, reached.oxen)

    if finds_a_win(town, ox, edit reached) { return at }
  }

  none
}

// This goes on from the driest ox first, whose routes make most of the wetter ones needless.
//
// It takes the oxen already in `reached` to be lost, and adds those that it comes to. After a no,
// those are lost too, so `reached` can be used again. After a yes, it can't.
fn finds_a_win(town: Town, start: Ox, edit reached: Reached) -> Bool {
  proved require belongs_in(town, start), has_no_way_out(town, reached.oxen)

  claim terminates
  claim never panics
  claim result == can_win(town, start)
  claim if not result { has_no_way_out(town, reached.oxen) }

  if start.has_won(town) { return true }

  var waiting = Heap<Ox>()
  spec known = reached.oxen
  keep_if_new(edit reached, edit waiting, start)
  proof stays_explored(town, known, reached.oxen, [], waiting.items(), none)
  loop {
    invariant is_ruled_out(reached.oxen, start)
      and is_explored(town, reached.oxen, waiting.items(), none)
    invariant every other in waiting.items() { stems_from(town, start, other) }
    decreases ox_count(town) - reached.oxen.size + waiting.items().size

    spec queued = waiting.items()
    ox = waiting.pop(is_drier_overall) else break
    prove every other in queued { other == ox or waiting.items().has(other) }
    spec backlog = waiting.items().size - reached.oxen.size
    for done, move in Move.all {
      invariant is_ruled_out(reached.oxen, start)
        and is_explored(town, reached.oxen, waiting.items(), ox)
      invariant every other in waiting.items() { stems_from(town, start, other) }
      invariant every k in 0..done { leads_back(town, reached.oxen, ox, Move.all[k]) }
      invariant waiting.items().size - reached.oxen.size == backlog

      next = ox.after(town, move) else continue
      proof routes.lost_stays_lost(town, ox, move)
      if next.has_won(town) {
        proof routes.shows_it_can_win(town, next, Route { moves: [] })
        return true
      }

      spec (earlier, were_waiting) = (reached.oxen, waiting.items())
      keep_if_new(edit reached, edit waiting, next)
      proof stays_explored(town, earlier, reached.oxen, were_waiting, waiting.items(), ox)
    }

    prove every move: Move { leads_back(town, reached.oxen, ox, move) }
    proof is_bounded(town, reached)
  }

  prove every route: Route { not wins(town, start, route.moves) } by {
    never_gets_out(town, reached.oxen, start, route.moves)
  }

  false
}

fn keep_if_new(edit reached: Reached, edit waiting: Heap<Ox>, ox: Ox) {
  claim is_ruled_out(reached.oxen, ox)
  claim every other: Ox {
    if is_ruled_out(old reached.oxen, other) { is_ruled_out(reached.oxen, other) }
  }

  claim every other in reached.oxen {
    (old reached.oxen).has(other)
      or (other == ox and not ox.is_ruined() and waiting.items().has(ox))
  }

  claim every other in old waiting.items() { waiting.items().has(other) }
  claim every other in waiting.items() { other == ox or (old waiting.items()).has(other) }
  claim waiting.items().size - reached.oxen.size
    == (old waiting.items()).size - (old reached.oxen).size

  if not ox.is_ruined() and reached.add(ox) { waiting.push(ox, is_drier_overall) }
}

fn is_drier_overall(one: Ox, other: Ox) -> Bool { one.panels.sum() < other.panels.sum() }
