import ./generator
import ./pictures { bakery_street, gusty_street }

fn after_steps(count: Int) -> Walk {
  var walk = Walk(bakery_street())
  for _ in 0..count { walk.make(:forward) }
  walk
}

test "a blocked move is refused, and costs nothing" {
  var walk = after_steps(2)
  expect walk.make(:left) fails :blocked(Square { x: 3, y: 0 })
  expect walk == after_steps(2)
}

test "a ruined walk is over until a move is taken back" {
  var walk = after_steps(11)
  expect walk.status() == :ruined
  expect walk.make(:back) fails :finished
  walk.take_back(1)
  expect walk == after_steps(10) and walk.status() == :walking
}

test "a walk that's won is over" {
  var walk = after_steps(0)
  for move in bakery_street().best { walk.make(move) }
  expect walk.status() == :won and walk.hint() == :go_on([])
  expect walk.make(:wait) fails :finished
}

test "the player in the proof wins by the best route" {
  expect playing_the_best_route_wins(bakery_street())
}

test "a hint goes back only as far as it must" {
  // After 9 steps the ox can still back up to the oven, and after 10 it can't.
  expect after_steps(9).hint() is :go_on([:back, ..])
  expect after_steps(10).hint() == :take_back(1)
  expect after_steps(11).hint() == :take_back(2)
}

test "the player in the proof follows the hints from the start, from a dead end and from a ruin" {
  expect following_hints_wins(after_steps(each(0, 9, 10, 11)))
}

test "waiting too long for the wind loses the game, and a hint takes back just the extra waits" {
  var walk = Walk(gusty_street())
  waits = each(1..=20)
  for _ in 0..waits { walk.make(:wait) }
  expect walk.hint()
    == if waits <= 3 { :go_on(List.filled(8, Move.forward)) } else { :take_back(waits - 3) }
  expect following_hints_wins(walk)
}

test "after any blunders, following the hints wins" (number: u8, blunders: List<Move>) {
  var walk = Walk(generator.generate(number, :small))
  for move in blunders {
    walk.make(move) catch _ {}
  }

  if walk.hint() is :take_back(count) {
    walk.take_back(count - 1)
    expect walk.hint() == :take_back(1)
    walk.take_back(1)
  }

  :go_on(route) = walk.hint() else panic("the hint didn't go back far enough")
  for left in reverse 1..=route.size {
    :go_on(rest) = walk.hint() else panic("a hint led to a dead end")
    expect rest.size == left
    walk.make(rest[0])
  }

  expect walk.status() == :won
}
