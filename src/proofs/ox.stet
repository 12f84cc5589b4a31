// What the weather does to the ox over a whole route.
part of ox

// "The forecast is always true": whatever came before it, a route's last move gets its number's
// wind.
pub proof fn forecast_is_true(town: Town, start: Pose, route: [Move]) {
  claim if followed(town, Ox { pose: start }, route) is some(ox) {
    ox.clock == min(route.size + 1, town.settles_on())
  }

  claim if 0 < route.size <= Int.max_value()
      and followed(town, Ox { pose: start }, route[..route.size - 1]) is some(before)
      and followed(town, Ox { pose: start }, route) is some(after) {
    is_weathered(before, after, town, town.wind_on(route.size))
  }

  if route.size > 0 { forecast_is_true(town, start, route[..route.size - 1]) }
}
