// Draws the town, and reports on the ox. Every function returns whole lines.
import ./moves { Move, Pose }
import ./ox { Dampness, Ox, Panel, soaked }
import ./town { Direction, Square, Tile, Town }

table symbol(tile: Tile) -> Str {
  :street   => " . "
  :eaves    => ":::"
  :festival => "***"
  :house    => "###"
  :oven     => "OVN"
}

table arrow(direction: Direction) -> Str {
  :north => "^"
  :east  => ">"
  :south => "v"
  :west  => "<"
}

pub const legend = "(>) head  (o) hind end  ::: eaves  OVN oven  *** festival  ### houses"

// Arrows along the windward edge show which way the rain is driving.
pub fn map(town: Town, wind: Direction, pose: Pose) -> List<Text> {
  rain = arrow(wind.opposite())
  var lines = List<Text>()
  for y, row in town.rows {
    var line = if wind is :west { "{rain} " } else { "  " }
    for x in 0..row.size { line.add(draw_square(town, pose, Square { x, y })) }
    if wind is :east { line.add(" {rain}") }
    lines.push(line)
  }

  edge = " " + "  {rain}".repeat(town.rows[0].size)
  if wind is :north { lines.insert(0, edge) }
  if wind is :south { lines.push(edge) }
  lines
}

// The wind on this move, and the changes after it. A steady town has no forecast to show.
pub fn forecast(town: Town, move_number: Int) -> List<Text> {
  if town.shifts.is_empty() { return [] }

  var line = "Wind: {town.wind_on(move_number).name} now"
  to_come = town.shifts.filter(shift => shift.from_move > move_number)
  for shift in to_come { line.add(", {shift.wind.name} from move {shift.from_move}") }
  if to_come.is_empty() { line.add(", and it stays") }
  ["{line}."]
}

fn draw_square(town: Town, pose: Pose, square: Square) -> Text {
  tile = town.tile(square)
  if square != pose.head() and square != pose.hind() { return symbol(tile) }
  part = if square == pose.head() { arrow(pose.facing) } else { "o" }
  match tile {
    :eaves => "[{part}]"
    :festival => "*{part}*"
    else => "({part})"
  }
}

table condition(dampness: Dampness) -> Str {
  0         => "dry"
  1         => "speckled"
  2         => "damp"
  3         => "wet"
  4         => "soggy"
  5         => "sagging"
  ox.soaked => "SOAKED"
}

// A line for each panel, with how wet it is and what it's turned toward.
pub fn panels(town: Town, wind: Direction, ox: Ox) -> List<Text> {
  Panel.all.map(panel => {
    dampness = ox.dampness(panel)
    gauge = "~".repeat(dampness).pad_end(soaked)
    state = "[{gauge}] {dampness} {condition(dampness).pad_end(8)}"
    "  {panel.title.pad_end(14)} {state}  {exposure(town, wind, ox.pose, panel)}"
  })
}

fn exposure(town: Town, wind: Direction, pose: Pose, panel: Panel) -> Text {
  var text = "faces {panel.direction(pose).name}"
  if panel.is_rained_on(town, wind, pose) {
    text.add(", in the rain")
  } else if panel.faces_wind(wind, pose) {
    text.add(", under the eaves")
  }

  if panel.faces_oven(town, pose) { text.add(", by an oven") }
  text
}

pub const log_heading: List<Text> = [
  "                      shoulders     haunches",
  "     move     face   left  right   left  right   tail",
]

// The line that goes before a move's row, if it's the first in a new wind.
pub fn log_shift(town: Town, move_number: Int) -> Text? {
  shift = try town.shifts.first_where(shift => shift.from_move == move_number)
  "The rain now drives in from the {shift.wind.name}."
}

// One move's row under `log_heading`. A sign marks each panel that the move made wetter or drier.
pub fn log_row(number: Int, move: Move, before: Ox, after: Ox) -> Text {
  var row = "{"{number}".pad_start(4)} {move.name.pad_end(7)}"
  for panel in Panel.all {
    (was, now) = (before.dampness(panel), after.dampness(panel))
    sign = if now > was { "+" } else if now < was { "-" } else { " " }
    row.add("   {now}{sign}  ")
  }

  row.trim_end()
}

// Says which way each possible move goes, since left and right are the ox's own.
pub fn choices(town: Town, pose: Pose) -> Text {
  open = Move.all.filter(move => pose.obstacle(town, move) is none)
  open.map(move => describe(pose, move)).join(", ")
}

pub fn describe(pose: Pose, move: Move) -> Text {
  match move {
    :forward => "f (step {pose.facing.name})"
    :back => "b (step {pose.facing.opposite().name})"
    :left => "l (face {pose.facing.left().name})"
    :right => "r (face {pose.facing.right().name})"
    :wait => "w (wait)"
  }
}
