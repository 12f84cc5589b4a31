// Why the forecast comes true, and why a town has only so many oxen.
part of ox

// "The forecast is always true": whatever came before it, a route's last move gets its number's
// wind.
pub proof fn forecast_is_true(town: Town, start: Pose, route: [Move]) {
  claim if followed(town, Ox { pose: start }, route) is some(ox) {
    ox.clock == min(route.size + 1, town.settles_on())
  }

  claim if 0 < route.size <= Int.max_value()
      and followed(town, Ox { pose: start }, route[..route.size - 1]) is some(before)
      and followed(town, Ox { pose: start }, route) is some(after) {
    is_weathered(before, after, town, town.wind_on(route.size))
  }

  if route.size > 0 { forecast_is_true(town, start, route[..route.size - 1]) }
}

const dampness_patterns = (soaked + 1).pow(panel_count)

// The oxen in a town are numbered, so that a search that repeats none of them can be shown to end.
// An ox's number is its situation's, followed by a digit in base 7 for each panel.
pub spec fn ox_count(town: Town) -> Int { situation_count(town) * dampness_patterns }

spec fn situation_count(town: Town) -> Int { town.settles_on() * pose_count(town) }

spec fn situation_number(town: Town, ox: Ox) -> Int {
  claim if belongs_in(town, ox) { 0 <= result < situation_count(town) }

  (ox.clock - 1) * pose_count(town) + pose_number(town, ox.pose)
}

pub spec fn ox_number(town: Town, ox: Ox) -> Int {
  claim if belongs_in(town, ox) { 0 <= result < ox_count(town) }

  digits = ox.panels
  situation_number(town, ox) * dampness_patterns
    + ((((digits[0] * 7 + digits[1]) * 7 + digits[2]) * 7 + digits[3]) * 7 + digits[4]) * 7
    + digits[5]
}
