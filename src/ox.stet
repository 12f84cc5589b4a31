// The ox's panels, and what the rain and the ovens do to them.
import ./moves { Move, Pose, pose_count, pose_number }
import ./routes { followed }
import ./town { Direction, MoveNumber, Square, Town }

part proofs/ox

pub const soaked = 6  // A panel that's this damp is soaked through.
pub const oven_drying = 2

// The other claims go by the name, so this holds them to the number that the rules give.
claim soaked == 6

pub type Dampness = Int where 0 <= it <= soaked

// There's a panel on each of the six outer edges of the ox's two squares.
pub table Panel  | title: Str {
  face           | "face"
  left_shoulder  | "left shoulder"
  right_shoulder | "right shoulder"
  left_haunch    | "left haunch"
  right_haunch   | "right haunch"
  tail           | "tail"
}

pub const panel_count = Panel.all.size

// How damp each panel is, in the order of `Panel`.
pub type Panels = [Dampness; panel_count]

pub fn Panel.square(self, pose: Pose) -> Square {
  match self {
    :face | :left_shoulder | :right_shoulder => pose.head()
    :left_haunch | :right_haunch | :tail => pose.hind()
  }
}

pub fn Panel.direction(self, pose: Pose) -> Direction {
  match self {
    :face => pose.facing
    :left_shoulder | :left_haunch => pose.facing.left()
    :right_shoulder | :right_haunch => pose.facing.right()
    :tail => pose.facing.opposite()
  }
}

pub fn Panel.faces_wind(self, wind: Direction, pose: Pose) -> Bool { @direction(pose) == wind }

pub fn Panel.is_rained_on(self, town: Town, wind: Direction, pose: Pose) -> Bool {
  @faces_wind(wind, pose) and town.tile(@square(pose)) is not :eaves
}

pub fn Panel.faces_oven(self, town: Town, pose: Pose) -> Bool {
  town.tile(@square(pose).toward(@direction(pose))) is :oven
}

// Returns the panel's dampness once the ox has spent a move in this pose.
inline fn Panel.weathered(
  self,
  dampness: Dampness,
  town: Town,
  wind: Direction,
  pose: Pose,
) -> Dampness {
  require dampness < soaked

  rain = if @is_rained_on(town, wind, pose) { 1 } else { 0 }
  drying = if @faces_oven(town, pose) { oven_drying } else { 0 }
  max(dampness + rain - drying, 0)
}

pub data Ox {
  pose: Pose,
  panels: Panels = [0; panel_count],
  // The number of its next move. The clock stops once the wind has settled, since all moves are
  // alike from then on. That's what lets a search end, though the ox could wait for ever.
  clock: MoveNumber = 1,
}

pub fn Ox.dampness(self, panel: Panel) -> Dampness { @panels[Int(panel)] }

pub fn Ox.is_ruined(self) -> Bool {
  claim result == any panel: Panel { @dampness(panel) >= soaked }

  any i in 0..panel_count { @panels[i] == soaked }
}

pub fn Ox.has_won(self, town: Town) -> Bool {
  claim result == (@pose.has_arrived(town) and every panel: Panel { @dampness(panel) < soaked })

  @pose.has_arrived(town) and not @is_ruined()
}

// Makes the move, and then lets the weather act where it ends. Returns none if something is in the
// way, or if the ox is already ruined.
pub fn Ox.after(self, town: Town, move: Move) -> Ox? {
  claim (result is none) == (@is_ruined() or @pose.after(town, move) is none)
  claim if result is some(next) { @pose.after(town, move) == next.pose }
  claim if result is some(next) { next.clock == min(@clock + 1, town.settles_on()) }
  claim if result is some(next) { is_weathered(self, next, town, town.wind_on(@clock)) }

  // A panel that's sheltered, or turned from the wind, never gets wetter.
  claim if result is some(next) {
    every panel: Panel {
      if next.dampness(panel) > @dampness(panel) {
        panel.direction(next.pose) == town.wind_on(@clock)
          and town.tile(panel.square(next.pose)) != :eaves
      }
    }
  }

  if @is_ruined() { return none }
  pose = try @pose.after(town, move)
  wind = town.wind_on(@clock)

  // These are written out because a loop over the panels makes every search a fifth slower.
  panels = [
    Panel.face.weathered(@dampness(:face), town, wind, pose),
    Panel.left_shoulder.weathered(@dampness(:left_shoulder), town, wind, pose),
    Panel.right_shoulder.weathered(@dampness(:right_shoulder), town, wind, pose),
    Panel.left_haunch.weathered(@dampness(:left_haunch), town, wind, pose),
    Panel.right_haunch.weathered(@dampness(:right_haunch), town, wind, pose),
    Panel.tail.weathered(@dampness(:tail), town, wind, pose),
  ]
  Ox { pose, panels, clock: min(@clock + 1, town.settles_on()) }
}

// Each panel has changed by just the rain from this wind, and the drying, where the move ended.
pub spec fn is_weathered(before: Ox, after: Ox, town: Town, wind: Direction) -> Bool {
  every panel: Panel {
    after.dampness(panel) == max(before.dampness(panel) + change(town, wind, after.pose, panel), 0)
  }
}

// What one move in a pose does to a panel, worked out from coordinates alone.
spec fn change(town: Town, wind: Direction, pose: Pose, panel: Panel) -> Int {
  (ahead_x, ahead_y) = (pose.facing.dx, pose.facing.dy)
  (along, out_x, out_y) = match panel {
    :face => (1, ahead_x, ahead_y)
    :left_shoulder => (1, ahead_y, -ahead_x)
    :right_shoulder => (1, -ahead_y, ahead_x)
    :left_haunch => (0, ahead_y, -ahead_x)
    :right_haunch => (0, -ahead_y, ahead_x)
    :tail => (0, -ahead_x, -ahead_y)
  }

  (x, y) = (pose.x + along * ahead_x, pose.y + along * ahead_y)
  is_windward = out_x == wind.dx and out_y == wind.dy
  is_wetted = is_windward and town.tile(Square { x, y }) != :eaves
  is_dried = town.tile(Square { x: x + out_x, y: y + out_y }) == :oven
  (if is_wetted { 1 } else { 0 }) - (if is_dried { 2 } else { 0 })
}

// The ox stands on clear ground, and its clock hasn't run past the forecast.
pub spec fn belongs_in(town: Town, ox: Ox) -> Bool {
  ox.pose.fits(town) and ox.clock <= town.settles_on()
}
