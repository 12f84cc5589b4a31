// Where a route leads, and what it means to win. Claims are written in these terms, and the game
// runs none of them.
import ./moves { Move, Pose, Route }
import ./ox { Ox }
import ./town { Town }

part proofs/routes

// Where a route ends, whatever the weather, or none if something is in its way.
pub spec fn walked(town: Town, start: Pose, route: [Move]) -> Pose? {
  move = route.last() else return start
  pose = try walked(town, start, route[..route.size - 1])
  pose.after(town, move)
}

pub spec fn arrives(town: Town, start: Pose, route: [Move]) -> Bool {
  walked(town, start, route) is some(pose) and pose.has_arrived(town)
}

// The ox at the end of a route, or none if the route is blocked or goes on after the ox is ruined.
pub spec fn followed(town: Town, start: Ox, route: [Move]) -> Ox? {
  move = route.last() else return start
  ox = try followed(town, start, route[..route.size - 1])
  ox.after(town, move)
}

pub spec fn wins(town: Town, start: Ox, route: [Move]) -> Bool {
  followed(town, start, route) is some(ox) and ox.has_won(town)
}

pub spec fn can_win(town: Town, start: Ox) -> Bool {
  any route: Route { wins(town, start, route.moves) }
}
