import ./pictures { drawn_town, ox_after, street_start, typed_route }
import ./town { Shift }

// The panels are in the order face, left and right shoulder, left and right haunch, tail.
const eastward = Pose { x: 1, y: 1, facing: :east }

fn after_waiting(town: Town, panels: Panels = [0; panel_count]) -> Panels {
  (Ox { pose: eastward, panels }.after(town, :wait) else panic("it can wait")).panels
}

test "the rain wets the panels that face the wind" {
  expect after_waiting(drawn_town("#### #..#", :north)) == [0, 1, 0, 1, 0, 0]
  expect after_waiting(drawn_town("#### #..#", :south)) == [0, 0, 1, 0, 1, 0]
  expect after_waiting(drawn_town("#### #..#", :east)) == [1, 0, 0, 0, 0, 0]
  expect after_waiting(drawn_town("#### #..#", :west)) == [0, 0, 0, 0, 0, 1]
}

test "eaves shelter just the half that's under them, and dry nothing" {
  expect after_waiting(drawn_town("#### #.=#"), [2; panel_count]) == [2, 2, 2, 3, 2, 2]
  expect after_waiting(drawn_town("#### #=.#"), [2; panel_count]) == [2, 3, 2, 2, 2, 2]
}

test "an oven dries only the panel that's turned toward it" {
  expect after_waiting(drawn_town("#### #==O"), [3; panel_count]) == [1, 3, 3, 3, 3, 3]
  expect after_waiting(drawn_town("#O## #==#"), [3; panel_count]) == [3, 3, 3, 1, 3, 3]
  expect after_waiting(drawn_town("#### #==# ##O#"), [3; panel_count]) == [3, 3, 1, 3, 3, 3]
  expect after_waiting(drawn_town("O##O #==# O##O"), [3; panel_count]) == [3; panel_count]
}

test "a panel gets no drier than dry" {
  expect after_waiting(drawn_town("#### O==O"), [1, 0, 0, 0, 0, 0]) == [0; panel_count]
}

test "an oven outdoes the rain, even at the last moment" {
  expect after_waiting(drawn_town("##O# #..#"), [0, 5, 0, 0, 0, 0]) == [0, 4, 0, 1, 0, 0]
}

test "the weather acts where a move ends" {
  turned = Ox { pose: eastward }.after(drawn_town("#..# #..#"), :left)
  expect turned?.panels == [1, 0, 0, 0, 0, 0]
}

test "an ox that's soaked as it arrives hasn't won, and goes no further" {
  town = drawn_town("#### #..*", :east)
  ox = Ox { pose: eastward, panels: [5, 0, 0, 0, 0, 0] }.after(town, :forward) else panic("clear")
  expect ox.pose.has_arrived(town) and ox.is_ruined() and not ox.has_won(town)
  expect ox.after(town, each(Move.all)) is none
}

test "a step forward onto the festival wins" {
  town = drawn_town("..*")
  ox = Ox { pose: Pose { x: 0, y: 0, facing: :east } }.after(town, :forward) else panic("clear")
  expect ox.has_won(town)
}

test "an ox with its back to the festival has to turn round to win" {
  (town, start) = (drawn_town(".*.. ...."), Ox { pose: Pose { x: 2, y: 0, facing: :east } })
  expect start.after(town, :back) is none

  halfway = start.after(town, :right) else panic("there's room")
  ox = halfway.after(town, :right) else panic("there's room")
  expect ox.has_won(town) and ox.panels == [0, 0, 1, 0, 1, 1]
}

test "the ox can back up to the festival, and no further" {
  town = drawn_town(".*...")
  ox = Ox { pose: Pose { x: 3, y: 0, facing: :east } }.after(town, :back) else panic("clear")
  expect ox.panels == [0, 1, 0, 1, 0, 0] and ox.after(town, :back) is none
}

fn panels_after(town: Town, keys: Str) -> Panels {
  ox_after(town, street_start, typed_route(keys)).panels
}

test "each move gets its own wind, and eaves and ovens work in all of them" {
  shifts = [Shift { wind: :north, from_move: 4 }, Shift { wind: :west, from_move: 7 }]
  town = drawn_town("##O### ==...*", :east, shifts)
  expect panels_after(town, "fww") == [3, 0, 0, 0, 0, 0]
  expect panels_after(town, "fww wfw") == [3, 2, 0, 0, 0, 0]
  expect panels_after(town, "fww wfw wb") == [3, 0, 0, 0, 0, 1]
}

test "a turn counts toward the forecast, as a step or a wait does" {
  town = drawn_town("... ...", :south, [Shift { wind: :west, from_move: 3 }])
  expect panels_after(town, "lrw") == [0, 0, 1, 0, 1, 2]
}
