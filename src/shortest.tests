import ./pictures { drawn_town }

const start = Pose { x: 0, y: 0, facing: :east }

test "the shortest route goes straight down a straight street" {
  expect shortest_way(drawn_town("...*"), start) == [Move.forward, Move.forward]
}

test "a corner can be taken only where there's room to swing" {
  expect shortest_way(drawn_town(".... ##.# ##*#"), start) is none
  expect shortest_way(drawn_town(".... ##.. ##*#"), start)
    == [Move.forward, Move.forward, Move.right, Move.forward]
}

test "a festival behind the ox is out of reach until it can turn round" {
  expect shortest_way(drawn_town("*.."), Pose { x: 1, y: 0, facing: :east }) is none
  expect shortest_way(drawn_town("*.. ..."), Pose { x: 1, y: 0, facing: :east })
    == [Move.right, Move.right]
}

test "backing across the festival isn't a way to it" {
  expect shortest_way(drawn_town(".*..."), Pose { x: 3, y: 0, facing: :east }) is none
  expect shortest_way(drawn_town(".*.. ...."), Pose { x: 2, y: 0, facing: :east })
    == [Move.right, Move.right]
}
