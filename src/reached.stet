// The oxen that a search has reached. It can pass over any other that's no better than one of them.
import ./moves { Move, Pose }
import ./ox { Dampness, Ox, belongs_in, ox_count, ox_number, panel_count, soaked }
import ./town { MoveNumber, Town }

part proofs/reached

// Two oxen can be compared only if they stand alike, and have the same weather ahead of them. Until
// the wind has settled, one that got there sooner may be worse off.
data Situation { pose: Pose, clock: MoveNumber }

fn situation(ox: Ox) -> Situation { Situation { pose: ox.pose, clock: ox.clock } }

pub spec fn is_no_worse(one: Ox, other: Ox) -> Bool {
  one.pose == other.pose and one.clock == other.clock and is_as_dry(one, other)
}

spec fn is_as_dry(one: Ox, other: Ox) -> Bool {
  every i in 0..panel_count { one.panels[i] <= other.panels[i] }
}

// Thousands of oxen can reach a situation, each drier than the rest on some panel. So they aren't
// listed, but entered in at most 36 charts, and a search doesn't slow down as it grows.
pub type Reached {
  charts: Map<Situation, List<Chart>> = Map(),
  pub readonly oxen: ProofOnly<List<Ox>> = proof_only([]),
}
  claim every j in 0..@oxen.size {
    every i in 0..j { not is_no_worse(@oxen[i], @oxen[j]) }
  }

  claim every ox: Ox {
    if not ox.is_ruined() { is_charted(@charts, ox) == is_matched(@oxen, ox) }
  }

pub fn Reached.new() -> Reached {
  claim result.oxen.size == 0

  Reached {}
}

pub spec fn is_matched(oxen: [Ox], ox: Ox) -> Bool {
  any i in 0..oxen.size { is_no_worse(oxen[i], ox) }
}

spec fn is_charted(charts: Map<Situation, List<Chart>>, ox: Ox) -> Bool {
  charts.get(situation(ox)) is some(found) and any chart in found { chart.matches(ox) }
}

// Returns false, and leaves the ox out, if another was at least as dry in the same situation.
pub fn Reached.add(edit self, ox: Ox) -> Bool {
  proved require not ox.is_ruined()

  claim result == not is_matched(old @oxen, ox)
  claim @oxen == if result { old @oxen + [ox] } else { old @oxen }

  // The newest chart is the likeliest to match.
  edit charts = @charts.get_or_insert(situation(ox), [])
  if charts.last_where(chart => chart.matches(ox)) is not none { return false }

  (face, tail) = (ox.dampness(:face), ox.dampness(:tail))
  at = charts.find_last_where(chart => chart.face == face and chart.tail == tail) else charts.size
  if at == charts.size { charts.push(Chart { face, tail }) }
  charts[at].enter(ox)
  @oxen = proof_only(@oxen + [ox])
  true
}

// The oxen in one situation whose face and tail are just this damp.
data Chart {
  face: Dampness,
  tail: Dampness,
  // It's indexed by the left shoulder and the right. Each entry has a bit for each pair of
  // haunches, which is set if one of the oxen is at least that dry on all four.
  haunches: [[u64; soaked]; soaked] = [[0; soaked]; soaked],
}

// Is one of its oxen at least as dry as this one on every panel?
fn Chart.matches(self, ox: Ox) -> Bool {
  require not ox.is_ruined()

  claim never panics

  // With `&` in place of `and`, there's one branch to mispredict and not three.
  haunches = @haunches[ox.dampness(:left_shoulder)][ox.dampness(:right_shoulder)]
  (@face <= ox.dampness(:face))
    & (@tail <= ox.dampness(:tail))
    & ((haunches & haunch_bit(ox.dampness(:left_haunch), ox.dampness(:right_haunch))) != 0)
}

fn Chart.enter(edit self, ox: Ox) {
  proved require not ox.is_ruined(), @face == ox.dampness(:face), @tail == ox.dampness(:tail)

  claim every other: Ox {
    if not other.is_ruined() {
      @matches(other) == ((old self).matches(other) or is_as_dry(ox, other))
    }
  }

  // Setting whole rows is quicker than starting each at the right shoulder.
  wetter = haunch_bits_from(ox.dampness(:left_haunch), ox.dampness(:right_haunch))
  var row = [u64(0); soaked]
  for right in 0..soaked {
    row[right] = if right >= ox.dampness(:right_shoulder) { wetter } else { 0 }
  }

  for left in ox.dampness(:left_shoulder)..soaked {
    invariant @face == old @face and @tail == old @tail
    invariant every l in 0..soaked {
      every r in 0..soaked {
        @haunches[l][r]
          == if ox.dampness(:left_shoulder) <= l < left {
            (old @haunches)[l][r] | row[r]
          } else {
            (old @haunches)[l][r]
          }
      }
    }

    for right in 0..soaked { @haunches[left][right] |= row[right] }
  }

  prove every other: Ox {
    if not other.is_ruined() {
      @matches(other) == ((old self).matches(other) or is_as_dry(ox, other))
    }
  } by {
    sets_the_wetter_bits(
      (old @haunches)[other.dampness(:left_shoulder)][other.dampness(:right_shoulder)],
      ox.dampness(:left_haunch),
      ox.dampness(:right_haunch),
      other.dampness(:left_haunch),
      other.dampness(:right_haunch),
    )
  }
}

// The left haunch picks a byte, and the right picks a bit in it.
fn haunch_bit(left: Dampness, right: Dampness) -> u64 { u64(1) << (8 * left + right) }

// The bits for all haunches that are at least this damp.
fn haunch_bits_from(left: Dampness, right: Dampness) -> u64 {
  (u64(u8(0xff) <<% right) * 0x0101_0101_0101_0101) <<% (8 * left)
}
