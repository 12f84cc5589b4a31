// Why the solver's searches end: no ox is visited twice, and a town has only so many.
part of solver

// An ox's number is its situation's, followed by a digit in base 7 for each panel.
spec fn ox_count(town: Town) -> Int { situation_count(town) * 117_649 }

spec fn situation_count(town: Town) -> Int { town.settles_on() * pose_count(town) }

spec fn situation_number(town: Town, ox: Ox) -> Int {
  claim if belongs_in(town, ox) { 0 <= result < situation_count(town) }

  (ox.clock - 1) * pose_count(town) + pose_number(town, ox.pose)
}

spec fn ox_number(town: Town, ox: Ox) -> Int {
  claim if belongs_in(town, ox) { 0 <= result < ox_count(town) }

  digits = ox.panels
  situation_number(town, ox) * 117_649
    + ((((digits[0] * 7 + digits[1]) * 7 + digits[2]) * 7 + digits[3]) * 7 + digits[4]) * 7
    + digits[5]
}

proof fn is_bounded(town: Town, reached: Reached) {
  require every ox in reached.oxen { belongs_in(town, ox) }
  claim reached.oxen.size <= ox_count(town)

  pigeonhole_in_range(reached.oxen, ox => ox_number(town, ox), 0, ox_count(town))
}

spec fn all_belong_in(town: Town, visits: [Visit]) -> Bool {
  every visit in visits { belongs_in(town, visit.ox) }
}
