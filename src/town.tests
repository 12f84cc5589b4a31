import ./pictures { drawn_town }

test "left and right are as a walker sees them, with north up" {
  expect Direction.north.right() == :east and Direction.north.left() == :west
  expect Direction.south.right() == :west and Direction.east.opposite() == :west
  expect Direction.all.map(direction => Square { x: 5, y: 5 }.toward(direction))
    == [Square { x: 5, y: 4 }, Square { x: 6, y: 5 }, Square { x: 5, y: 6 }, Square { x: 4, y: 5 }]
}

test "houses and ovens are in the way, and nothing else is" {
  town = drawn_town("##### .=*O#")
  expect [0, 1, 2, 3, 4].map(x => town.is_clear(Square { x, y: 1 }))
    == [true, true, true, false, false]
}

test "the edge of the map is closed" {
  (x, y) = each((-1, 0), (0, -1), (2, 0), (0, 2))
  expect drawn_town(".. ..").tile(Square { x, y }) == :house
}
