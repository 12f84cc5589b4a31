import ./pictures { drawn_town }

test "left and right are as a walker sees them, with north up" {
  expect Direction.north.right() == :east and Direction.north.left() == :west
  expect Direction.south.right() == :west and Direction.east.opposite() == :west
  expect Direction.all.map(direction => Square { x: 5, y: 5 }.toward(direction))
    == [Square { x: 5, y: 4 }, Square { x: 6, y: 5 }, Square { x: 5, y: 6 }, Square { x: 4, y: 5 }]
}

test "houses and ovens are in the way, and nothing else is" {
  town = drawn_town("##### .=*O#")
  expect [0, 1, 2, 3, 4].map(x => town.is_clear(Square { x, y: 1 }))
    == [true, true, true, false, false]
}

test "the edge of the map is closed" {
  (x, y) = each((-1, 0), (0, -1), (2, 0), (0, 2))
  expect drawn_town(".. ..").tile(Square { x, y }) == :house
}

test "each wind blows from its own move until the next one's, and the last stays" {
  shifts = [Shift { wind: :north, from_move: 4 }, Shift { wind: :west, from_move: 7 }]
  town = drawn_town("..", :east, shifts)
  expect town.wind_on(each(1..=3)) == :east and town.wind_on(each(4..=6)) == :north
  expect town.wind_on(each(7, 8, Int.max_value())) == :west and town.settles_on() == 7
}

test "a steady wind is settled from the first move" {
  town = drawn_town("..", :east)
  expect town.wind_on(each(1, 2, Int.max_value())) == :east and town.settles_on() == 1
}
