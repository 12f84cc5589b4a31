import ./ox { Panels }

type Damp = Int where 0 <= it < soaked
data Arrival { is_turned: Bool, is_late: Bool, panels: [Damp; panel_count] }

fn Arrival.ox(self) -> Ox {
  var panels: Panels = [0; panel_count]
  for i, dampness in @panels { panels[i] = dampness }
  Ox {
    pose: Pose { x: 0, y: 0, facing: if @is_turned { :north } else { :east } },
    panels,
    clock: if @is_late { 2 } else { 1 },
  }
}

test "one panel that's drier makes an ox worth keeping, and one that's wetter doesn't" {
  (panel, dampness) = (each(0..panel_count), each(0..soaked))
  first = Arrival { is_turned: false, is_late: false, panels: [3; panel_count] }.ox()
  var reached = Reached.new(), second = copy first
  second.panels[panel] = dampness
  expect reached.add(first)
  expect reached.add(second) == (dampness < 3)
}

test "it passes over the same oxen as a plain list does" (arrivals: List<Arrival>) {
  var reached = Reached.new(), listed = List<Ox>()
  for ox in arrivals.map(arrival => arrival.ox()) {
    is_new = not listed.any(
      other => other.pose == ox.pose
        and other.clock == ox.clock
        and every i in 0..panel_count { other.panels[i] <= ox.panels[i] }
    )
    expect reached.add(ox) == is_new
    listed.push(ox)
  }
}
