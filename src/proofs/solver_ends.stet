// Why the solver's search ends: its index misses no visit, so no ox is visited twice.
part of solver

// Each rival stands for a visit to its situation, and each visit is matched or beaten by a rival.
spec fn is_index(driest: Map<Situation, List<Rival>>, visits: [Visit]) -> Bool {
  every key, rivals in driest {
    every rival in rivals { stands_for_a_visit(rival, key, visits) }
  } and every visit in visits { is_indexed(driest, visits, visit.ox) }
}

spec fn stands_for_a_visit(rival: Rival, key: Situation, visits: [Visit]) -> Bool {
  rival.visit < visits.size
    and situation(visits[rival.visit].ox) == key
    and rival.packed == packed(visits[rival.visit].ox)
}

spec fn is_indexed(driest: Map<Situation, List<Rival>>, visits: [Visit], ox: Ox) -> Bool {
  driest.get(situation(ox)) is some(rivals) and any rival in rivals {
    rival.visit < visits.size and is_no_worse(visits[rival.visit].ox, ox)
  }
}

proof fn packing_keeps_order(one: Ox, other: Ox) {
  claim is_bytewise_at_most(packed(one), packed(other))
    == every i in 0..6 { one.panels[i] <= other.panels[i] }
}

// A rival is dropped only for a newcomer that beats it, and so beats all that it stood in for.
proof fn stays_an_index(
  before: Map<Situation, List<Rival>>,
  after: Map<Situation, List<Rival>>,
  earlier: [Visit],
  later: [Visit],
  visit: Visit,
  newcomer: Rival,
) {
  require is_index(before, earlier), later == earlier + [visit]
  require newcomer.packed == packed(visit.ox), newcomer.visit == earlier.size
  require every key: Situation {
    key == situation(visit.ox) or after.get(key) == before.get(key)
  }

  require after.has(situation(visit.ox)), after[situation(visit.ox)].has(newcomer)
  require every rival in after[situation(visit.ox)] {
    rival == newcomer
      or (before.has(situation(visit.ox)) and before[situation(visit.ox)].has(rival))
  }

  require if before.get(situation(visit.ox)) is some(rivals) {
    every rival in rivals {
      is_bytewise_at_most(newcomer.packed, rival.packed) or after[situation(visit.ox)].has(rival)
    }
  }

  claim is_index(after, later)

  prove later[newcomer.visit] == visit
  prove is_indexed(after, later, visit.ox)
  prove every i in 0..earlier.size { is_indexed(after, later, earlier[i].ox) } by {
    if before.get(situation(earlier[i].ox)) is some(rivals)
        and rivals.first_where(
          rival => rival.visit < earlier.size
            and is_no_worse(earlier[rival.visit].ox, earlier[i].ox)
        ) is some(rival) {
      packing_keeps_order(visit.ox, earlier[rival.visit].ox)
      prove later[rival.visit] == earlier[rival.visit]
    }
  }
}

spec fn has_no_repeats(town: Town, visits: [Visit]) -> Bool {
  every j in 0..visits.size {
    belongs_in(town, visits[j].ox)
      and every i in 0..j { not is_no_worse(visits[i].ox, visits[j].ox) }
  }
}

// An ox's number is its situation's, followed by a digit in base 7 for each panel.
spec fn ox_count(town: Town) -> Int { situation_count(town) * 117_649 }

spec fn situation_count(town: Town) -> Int { town.settles_on() * pose_count(town) }

spec fn situation_number(town: Town, ox: Ox) -> Int {
  claim if belongs_in(town, ox) { 0 <= result < situation_count(town) }

  (ox.clock - 1) * pose_count(town) + pose_number(town, ox.pose)
}

spec fn ox_number(town: Town, ox: Ox) -> Int {
  claim if belongs_in(town, ox) { 0 <= result < ox_count(town) }

  digits = ox.panels
  situation_number(town, ox) * 117_649
    + ((((digits[0] * 7 + digits[1]) * 7 + digits[2]) * 7 + digits[3]) * 7 + digits[4]) * 7
    + digits[5]
}

proof fn is_bounded(town: Town, visits: [Visit]) {
  require has_no_repeats(town, visits)
  claim visits.size <= ox_count(town)

  pigeonhole_in_range(visits, visit => ox_number(town, visit.ox), 0, ox_count(town))
}
