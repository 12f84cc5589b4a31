import ./pictures { drawn_town }

const northward = Pose { x: 1, y: 2, facing: :north }

test "each move in an open square" {
  town = drawn_town("... ... ... ...")
  expect northward.after(town, :forward) == Pose { x: 1, y: 1, facing: :north }
  expect northward.after(town, :back) == Pose { x: 1, y: 3, facing: :north }
  expect northward.after(town, :left) == Pose { x: 1, y: 2, facing: :west }
  expect northward.after(town, :right) == Pose { x: 1, y: 2, facing: :east }
  expect northward.after(town, :wait) == northward
}

test "a step needs only the square that it enters" {
  expect northward.after(drawn_town("#.# #.# #.# ###"), :forward) is not none
  expect northward.after(drawn_town("### #.# #.# #=#"), :back) is not none
  expect northward.after(drawn_town(".O. ... ... ..."), :forward) is none
  expect northward.after(drawn_town("... ... ... .#."), :back) is none
}

test "a turn is stopped by the corner that it swings through, and by where it would end" {
  corner = drawn_town("... ..# ... ...")
  expect northward.obstacle(corner, :right) == Square { x: 2, y: 1 }
  expect northward.after(corner, :right) is none and northward.after(corner, :left) is not none

  beside = drawn_town("... ... O.. ...")
  expect northward.obstacle(beside, :left) == Square { x: 0, y: 2 }
  expect northward.after(beside, :left) is none and northward.after(beside, :right) is not none
}

test "a yard of two squares by two is room enough to turn" {
  expect northward.after(drawn_town("### #.. #.. ###"), :right) is not none
}

test "the ox can't leave the map" {
  move = each(Move.forward, Move.back, Move.left, Move.right)
  expect Pose { x: 0, y: 0, facing: :east }.after(drawn_town(".."), move) is none
}

test "only the head arrives" {
  expect northward.has_arrived(drawn_town("... .*. ..."))
  expect not northward.has_arrived(drawn_town("... ... .*."))
}

test "the ox can't back onto the festival" {
  expect Pose { x: 2, y: 0, facing: :east }.after(drawn_town(".*.."), :back) is none
}

test "a turn may swing through the festival, and that isn't arriving" {
  town = drawn_town(".. .*")
  turned = Pose { x: 0, y: 0, facing: :east }.after(town, :right) else panic("there's room")
  expect turned == Pose { x: 0, y: 0, facing: :south } and not turned.has_arrived(town)
}
