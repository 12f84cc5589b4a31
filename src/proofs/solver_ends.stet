// Why the solver's search ends: no ox is visited twice, and a town has only so many.
part of solver

spec fn has_no_repeats(town: Town, visits: [Visit]) -> Bool {
  every j in 0..visits.size {
    belongs_in(town, visits[j].ox)
      and every i in 0..j { not is_no_worse(visits[i].ox, visits[j].ox) }
  }
}

// An ox's number is its situation's, followed by a digit in base 7 for each panel.
spec fn ox_count(town: Town) -> Int { situation_count(town) * 117_649 }

spec fn situation_count(town: Town) -> Int { town.settles_on() * pose_count(town) }

spec fn situation_number(town: Town, ox: Ox) -> Int {
  claim if belongs_in(town, ox) { 0 <= result < situation_count(town) }

  (ox.clock - 1) * pose_count(town) + pose_number(town, ox.pose)
}

spec fn ox_number(town: Town, ox: Ox) -> Int {
  claim if belongs_in(town, ox) { 0 <= result < ox_count(town) }

  digits = ox.panels
  situation_number(town, ox) * 117_649
    + ((((digits[0] * 7 + digits[1]) * 7 + digits[2]) * 7 + digits[3]) * 7 + digits[4]) * 7
    + digits[5]
}

proof fn is_bounded(town: Town, visits: [Visit]) {
  require has_no_repeats(town, visits)
  claim visits.size <= ox_count(town)

  pigeonhole_in_range(visits, visit => ox_number(town, visit.ox), 0, ox_count(town))
}
