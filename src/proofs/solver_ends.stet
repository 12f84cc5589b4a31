// Why the solver's search ends: its index misses no visit, so no ox is visited twice.
part of solver

// Each rival stands for a visit to its pose, and each visit is matched or beaten by a rival.
spec fn is_index(driest: Map<Pose, List<Rival>>, visits: [Visit]) -> Bool {
  every pose, rivals in driest {
    every rival in rivals { stands_for_a_visit(rival, pose, visits) }
  } and every visit in visits { is_indexed(driest, visits, visit.ox) }
}

spec fn stands_for_a_visit(rival: Rival, pose: Pose, visits: [Visit]) -> Bool {
  rival.visit < visits.size
    and visits[rival.visit].ox.pose == pose
    and rival.packed == packed(visits[rival.visit].ox)
}

spec fn is_indexed(driest: Map<Pose, List<Rival>>, visits: [Visit], ox: Ox) -> Bool {
  driest.get(ox.pose) is some(rivals) and any rival in rivals {
    rival.visit < visits.size and is_no_worse(visits[rival.visit].ox, ox)
  }
}

proof fn packing_keeps_order(one: Ox, other: Ox) {
  claim is_bytewise_at_most(packed(one), packed(other))
    == every i in 0..6 { one.panels[i] <= other.panels[i] }
}

// A rival is dropped only for a newcomer that beats it, and so beats all that it stood in for.
proof fn stays_an_index(
  before: Map<Pose, List<Rival>>,
  after: Map<Pose, List<Rival>>,
  earlier: [Visit],
  later: [Visit],
  visit: Visit,
  newcomer: Rival,
) {
  require is_index(before, earlier), later == earlier + [visit]
  require newcomer.packed == packed(visit.ox), newcomer.visit == earlier.size
  require every pose: Pose { pose == visit.ox.pose or after.get(pose) == before.get(pose) }
  require after.has(visit.ox.pose), after[visit.ox.pose].has(newcomer)
  require every rival in after[visit.ox.pose] {
    rival == newcomer or (before.has(visit.ox.pose) and before[visit.ox.pose].has(rival))
  }

  require if before.get(visit.ox.pose) is some(rivals) {
    every rival in rivals {
      is_bytewise_at_most(newcomer.packed, rival.packed) or after[visit.ox.pose].has(rival)
    }
  }

  claim is_index(after, later)

  prove later[newcomer.visit] == visit
  prove is_indexed(after, later, visit.ox)
  prove every i in 0..earlier.size { is_indexed(after, later, earlier[i].ox) } by {
    if before.get(earlier[i].ox.pose) is some(rivals)
        and rivals.first_where(
          rival => rival.visit < earlier.size
            and is_no_worse(earlier[rival.visit].ox, earlier[i].ox)
        ) is some(rival) {
      packing_keeps_order(visit.ox, earlier[rival.visit].ox)
      prove later[rival.visit] == earlier[rival.visit]
    }
  }
}

spec fn has_no_repeats(town: Town, visits: [Visit]) -> Bool {
  every j in 0..visits.size {
    visits[j].ox.pose.fits(town) and every i in 0..j { not is_no_worse(visits[i].ox, visits[j].ox) }
  }
}

// An ox's number is its pose's, followed by a digit in base 7 for each panel.
spec fn ox_count(town: Town) -> Int { pose_count(town) * 117_649 }

spec fn ox_number(town: Town, ox: Ox) -> Int {
  claim if ox.pose.fits(town) { 0 <= result < ox_count(town) }

  digits = ox.panels
  pose_number(town, ox.pose) * 117_649
    + ((((digits[0] * 7 + digits[1]) * 7 + digits[2]) * 7 + digits[3]) * 7 + digits[4]) * 7
    + digits[5]
}

proof fn is_bounded(town: Town, visits: [Visit]) {
  require has_no_repeats(town, visits)
  claim visits.size <= ox_count(town)

  pigeonhole_in_range(visits, visit => ox_number(town, visit.ox), 0, ox_count(town))
}
