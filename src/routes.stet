// Where a route leads. These are the terms that the claims are written in, and none of them runs.
import ./moves { Move, Pose }
import ./town { Town }

// Where a route ends, whatever the weather, or none if something is in its way.
pub spec fn walked(town: Town, start: Pose, route: [Move]) -> Pose? {
  move = route.last() else return start
  pose = try walked(town, start, route[..route.size - 1])
  pose.after(town, move)
}

pub spec fn arrives(town: Town, start: Pose, route: [Move]) -> Bool {
  walked(town, start, route) is some(pose) and pose.has_arrived(town)
}

// Where a route goes depends only on the streets.
pub proof fn wind_is_ignored(one: Town, other: Town, start: Pose, route: [Move]) {
  require one.rows == other.rows
  claim walked(one, start, route) == walked(other, start, route)

  if route.size > 0 { wind_is_ignored(one, other, start, route[..route.size - 1]) }
}
