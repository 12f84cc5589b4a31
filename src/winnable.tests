import ./generator
import ./moves { Pose }
import ./ox { panel_count, soaked }
import ./pictures { drawn_town }
import ./solver { has_route_by_length_alone }
import ./town { Direction }

test "it's winnable exactly when a search in order of length finds a route" (
  number: u8,
  side: Direction,
  blunders: List<Move>,
) {
  puzzle = generator.generate(number, :small, each(:steady, :shifting))
  town = Town { ..puzzle.town, first_wind: side }
  var trail: List<Ox> = [Ox { pose: puzzle.start }]
  for move in blunders {
    if trail[trail.size - 1].after(town, move) is some(next) { trail.push(next) }
  }

  last = trail.find_last_where(ox => has_route_by_length_alone(town, ox))
  expect trail.find_last_where(ox => is_winnable(town, ox)) == last
  expect find_last_winnable(town, trail) == last
}

test "an ox at the festival is winnable unless it's ruined" {
  (town, pose) = (drawn_town(".*"), Pose { x: 0, y: 0, facing: :east })
  expect is_winnable(town, Ox { pose, panels: [5; panel_count] })
  expect not is_winnable(town, Ox { pose, panels: [soaked, 0, 0, 0, 0, 0] })
}
