import ./pictures { drawn_town }
import ./town { Shift }

const eastward = Pose { x: 0, y: 1, facing: :east }

test "the map shows the ox, and the eaves that it's under" {
  expect map(drawn_town("#O## =.=*"), :north, eastward)
    == ["   v  v  v  v", "  ###OVN######", "  [o](>):::***"]
}

test "the rain comes in from the wind's side" {
  pose = Pose { x: 0, y: 0, facing: :south }
  expect map(drawn_town(". ."), :south, pose) == ["  (o)", "  (v)", "   ^"]
  expect map(drawn_town(". ."), :west, pose) == ["> (o)", "> (v)"]
  expect map(drawn_town(". *"), :east, pose) == ["  (o) <", "  *v* <"]
}

test "the forecast gives the wind now, and the changes still to come" {
  shifts = [Shift { wind: :north, from_move: 7 }, Shift { wind: :east, from_move: 15 }]
  town = drawn_town("..", :west, shifts)
  expect forecast(town, each(1, 6)) == ["Wind: west now, north from move 7, east from move 15."]
  expect forecast(town, each(7, 14)) == ["Wind: north now, east from move 15."]
  expect forecast(town, each(15, 1000)) == ["Wind: east now, and it stays."]
  expect forecast(drawn_town(".."), 1).is_empty()
}

test "each panel is reported with its condition and its exposure" {
  expect panels(drawn_town("#O## =.=*"), :north, Ox {
    pose: eastward,
    panels: [0, 1, 2, 3, 5, soaked],
  })
    == [
      "  face           [      ] 0 dry       faces east",
      "  left shoulder  [~     ] 1 speckled  faces north, in the rain, by an oven",
      "  right shoulder [~~    ] 2 damp      faces south",
      "  left haunch    [~~~   ] 3 wet       faces north, under the eaves",
      "  right haunch   [~~~~~ ] 5 sagging   faces south",
      "  tail           [~~~~~~] 6 SOAKED    faces west",
    ]
}

test "a row of the log marks what changed" {
  before = Ox { pose: eastward, panels: [1, 2, 3, 4, 5, 0] }
  after = Ox { pose: eastward, panels: [1, 3, 1, 5, 5, 0] }
  expect log_row(12, :forward, before, after)
    == "  12 forward   1      3+     1-     5+     5      0"
}

test "the choices are the moves that there's room for" {
  expect choices(drawn_town("..## ...*"), eastward) == "f (step east), l (face north), w (wait)"
  expect choices(drawn_town(".. .. .."), Pose { x: 1, y: 1, facing: :south })
    == "b (step north), r (face west), w (wait)"
}

test "a step back onto the festival isn't offered" {
  expect choices(drawn_town(".*.."), Pose { x: 2, y: 0, facing: :east }) == "w (wait)"
}
