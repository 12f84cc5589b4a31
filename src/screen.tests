// A second player, who knows only the help text and what's on the screen. It shares none of the
// game's rules, so it checks that the map and the numbers tell the truth.
import ./commands
import ./forecasts { WindKind }
import ./layout { Scale }
import ./session { Session }

type Point = (Int, Int)

data Model {
  squares: Map<Point, Text> = Map(),
  head: Point = (0, 0),
  hind: Point = (0, 0),
  upwind: Point = (0, 0),
  has_forecast: Bool = false,
  to_come: List<(Int, Point)> = [],  // The move on which each later wind begins.
  moves: Int = 0,
  last_upwind: Point? = none,  // The wind that the last move had.
  panels: List<Int> = [0, 0, 0, 0, 0, 0],
}

fn plus(a: Point, b: Point) -> Point { (a.0 + b.0, a.1 + b.1) }
fn minus(a: Point, b: Point) -> Point { (a.0 - b.0, a.1 - b.1) }

const compass: List<(Text, Point)> = [
  ("north", (0, -1)),
  ("east", (1, 0)),
  ("south", (0, 1)),
  ("west", (-1, 0)),
]

fn compass_name(step: Point) -> Text {
  (compass.first_where(entry => entry.1 == step) else panic("it isn't one square")).0
}

fn read_screen(lines: [Text]) -> Model {
  var model = Model {}
  for (name, upwind) in compass {
    if lines.any(line => line.ends_with("in from the {name}.")) { model.upwind = upwind }
  }

  if lines.first_where(line => line.starts_with("Wind: ")) is some(line) {
    model.has_forecast = true
    for change in line.trim_suffix(".").split_text(", ") {
      [name, "from", "move", number] = change.words().list() else continue
      upwind = (compass.first_where(entry => entry.0 == name) else panic("it isn't a wind")).1
      model.to_come.push((number.to_int() else panic("it isn't a number"), upwind))
    }
  }

  for y, line in lines.filter(line => is_map_row(line)) {
    for x in 0..(line.size - 2) / 3 {
      cell = line[2 + 3 * x..5 + 3 * x]
      if cell[1] == 'o' { model.hind = (x, y) }
      if "^>v<".has(cell[1]) { model.head = (x, y) }
      model.squares[(x, y)] = ground(cell)
    }
  }

  model
}

fn is_map_row(line: Str) -> Bool {
  (line.contains("###") or line.contains("OVN")) and not line.contains("houses")
}

// What a square would show if the ox weren't on it.
fn ground(cell: Str) -> Text {
  match cell[0] {
    '(' => " . "
    '[' => ":::"
    '*' => "***"
    else => cell
  }
}

fn Model.shows(self, point: Point, cell: Str) -> Bool { @squares[point] == cell }

// Returns false if there's no room, or if the ox would back into the festival.
fn Model.play(edit self, key: u8) -> Bool {
  ahead = minus(@head, @hind)
  left = (ahead.1, -ahead.0)
  right = (-ahead.1, ahead.0)
  (head, hind, corner) = match key {
    'f' => (plus(@head, ahead), @head, @head)
    'b' => (@hind, minus(@hind, ahead), @hind)
    'l' => (plus(@hind, left), @hind, plus(@head, left))
    'r' => (plus(@hind, right), @hind, plus(@head, right))
    else => (@head, @hind, @head)
  }

  if [head, hind, corner].any(point => @shows(point, "###") or @shows(point, "OVN")) {
    return false
  }

  if key == 'b' and @shows(hind, "***") { return false }

  (@head, @hind) = (head, hind)
  @moves += 1
  @last_upwind = @upwind
  @weather()
  if not @is_over() and @to_come.first() is some((from, upwind)) and from == @moves + 1 {
    @upwind = upwind
    _ = @to_come.remove(0)
  }

  true
}

// Each panel's square, and the way that it faces.
fn Model.edges(self) -> List<(Point, Point)> {
  ahead = minus(@head, @hind)
  behind = minus(@hind, @head)
  left = (ahead.1, -ahead.0)
  right = (-ahead.1, ahead.0)
  [(@head, ahead), (@head, left), (@head, right), (@hind, left), (@hind, right), (@hind, behind)]
}

fn Model.weather(edit self) {
  for i, (square, outward) in @edges() {
    if outward == @upwind and not @shows(square, ":::") { @panels[i] += 1 }
    if @shows(plus(square, outward), "OVN") { @panels[i] = max(@panels[i] - 2, 0) }
  }
}

fn Model.exposures(self) -> List<Text> {
  @edges().map(((square, outward)) => {
    var text = compass_name(outward)
    if outward == @upwind {
      text.add(if @shows(square, ":::") { ", under the eaves" } else { ", in the rain" })
    }

    if @shows(plus(square, outward), "OVN") { text.add(", by an oven") }
    text
  })
}

fn Model.is_at_festival(self) -> Bool { @shows(@head, "***") }

// This comes from the help, and not from the game's own constant.
const soaked_through = 6

fn Model.is_ruined(self) -> Bool { @panels.has(soaked_through) }

fn Model.is_over(self) -> Bool { @is_ruined() or @is_at_festival() }

fn Model.wind_line(self) -> Text {
  changes = @to_come.map(((from, upwind)) => "{compass_name(upwind)} from move {from}")
  rest = if changes.is_empty() { "and it stays" } else { changes.join(", ") }
  "Wind: {compass_name(@upwind)} now, {rest}."
}

// Checks the arrows around the map, and the line right under it.
fn expect_wind_shown(lines: [Text], model: Model) {
  top = lines.find_where(line => is_map_row(line)) else panic("there's a map")
  bottom = lines.find_last_where(line => is_map_row(line)) else panic("there's a map")
  wind = compass_name(model.upwind)
  expect lines[top - 1].ends_with(" v") == (wind == "north")
  expect lines[bottom + 1].ends_with(" ^") == (wind == "south")
  expect lines[top].starts_with("> ") == (wind == "west")
  expect lines[top].ends_with(" <") == (wind == "east")

  under = lines[if wind == "south" { bottom + 2 } else { bottom + 1 }]
  expect under == if model.has_forecast { model.wind_line() } else { "" }
}

// The moves that there's room for, and which way each goes.
fn Model.choices(self) -> Text {
  var choices = List<Text>()
  for key in "fblr".bytes {
    var next = copy self
    if not next.play(key) { continue }
    choices.push(
      if next.hind == @hind {
        "{Char(key)} (face {compass_name(minus(next.head, next.hind))})"
      } else {
        "{Char(key)} (step {compass_name(minus(next.hind, @hind))})"
      }
    )
  }

  choices.push("w (wait)")
  choices.join(", ")
}

// Spreads out a move at a time, taking no notice of how wet the ox gets.
fn fewest_moves(start: Model) -> Int {
  var model = copy start, places = Set.of([(start.head, start.hind)]), moves = 0
  while not places.any(place => start.shows(place.0, "***")) {
    for place in places.keys() {
      for key in "fblr".bytes {
        (model.head, model.hind) = place
        if model.play(key) { places.add((model.head, model.hind)) }
      }
    }

    moves += 1
  }

  moves
}

fn say(edit session: Session, line: Str) -> List<Text> { session.respond(commands.parse(line)) }

// Plays one key in both, and compares the log, the panels, the map and the ending.
fn play_both(edit session: Session, edit model: Model, key: u8) {
  var lines = say(edit session, "{Char(key)}")
  is_new_wind = model.last_upwind is some(last) and last != model.upwind
  announcement = "The rain now drives in from the {compass_name(model.upwind)}."
  if not model.play(key) {
    expect lines[0].contains("no room to turn") or lines[0].contains("can't step")
    return
  }

  if is_new_wind { expect lines.remove(2) == announcement }
  expect lines[2].words().first() == "{model.moves}"
  expect lines[2].words().list()[2..].map(word => Int(word[0] - '0')) == model.panels
  gauges = lines.filter(line => line.contains(" faces "))
  expect gauges.map(line => line.count("~")) == model.panels
  for i, exposure in model.exposures() {
    expect gauges[i].contains("] {model.panels[i]} ") and gauges[i].ends_with(" faces {exposure}")
  }

  drawn = read_screen(lines)
  expect drawn.head == model.head and drawn.hind == model.hind and drawn.squares == model.squares
  expect_wind_shown(lines, model)

  is_ruined = model.is_ruined()
  expect lines.any(line => line.contains("folds up")) == is_ruined
  expect lines.any(line => line.contains("Drums!")) == (model.is_at_festival() and not is_ruined)
  if not is_ruined and not model.is_at_festival() {
    expect lines[lines.size - 1].ends_with(": {model.choices()}")
  }
}

test "the screen agrees with the help, whatever is typed" (number: u8, picks: List<u8>) {
  var session = Session(number, :small)
  var model = read_screen(session.welcome())
  for pick in picks {
    if model.is_over() { break }
    play_both(edit session, edit model, "fblrw"[pick % 5])
  }
}

// One pick in eight takes back a move, or all of them.
test "the forecast comes true, whatever is typed or taken back" (number: u8, picks: List<u8>) {
  set_time_limit(120s)
  var session = Session(number, :small, :shifting)
  var history: List<Model> = [read_screen(session.welcome())]
  for pick in picks {
    choice = pick % 32
    if choice >= 28 and history.size > 1 {
      lines = say(edit session, if choice == 31 { "restart" } else { "undo" })
      history.truncate(if choice == 31 { 1 } else { history.size - 1 })
      expect_wind_shown(lines, history[history.size - 1])
    } else if not history[history.size - 1].is_over() {
      var model = copy history[history.size - 1]
      play_both(edit session, edit model, "fblrw"[choice % 5])
      if model.moves == history.size { history.push(model) }
    }
  }
}

// Checks a town's introduction, and then plays the route that `solve` gives.
fn expect_solve_to_win(edit session: Session, welcome: [Text]) {
  var model = read_screen(welcome)
  expect_wind_shown(welcome, model)
  shortest = fewest_moves(model)

  route = say(edit session, "solve")[0].cut_last(' ').1 else panic("the route is the last word")
  keys = route.trim_suffix(".")
  expect welcome.has(
    "The shortest way takes {shortest} moves, and ruins the ox. A safe one takes {keys.size}."
  )

  for key in keys.bytes { play_both(edit session, edit model, key) }
  expect model.is_at_festival() and not model.is_ruined()
}

test "the route that's given away wins, and the heading's numbers are right" {
  set_time_limit(120s)
  var session = Session(each(1..=8), each(Scale.all), each(WindKind.all))
  welcome = session.welcome()
  expect_solve_to_win(edit session, welcome)
}

// The fewest moves that win in this wind, by trying every place and dampness that can be reached.
fn fewest_safe_moves(start: Model, upwind: Point) -> Int? {
  var model = Model { ..start, upwind }, moves = 0
  var states: List<(Point, Point, List<Int>)> = [(start.head, start.hind, start.panels)]
  var seen = Set.of(states)
  while not states.is_empty() {
    moves += 1
    for state in replace(edit states, []) {
      for key in "fblrw".bytes {
        (model.head, model.hind, model.panels) = state
        if not model.play(key) or model.is_ruined() { continue }
        if model.is_at_festival() { return moves }
        next = (model.head, model.hind, model.panels)
        if seen.has(next) { continue }
        seen.add(next)
        states.push(next)
      }
    }
  }

  none
}

// Towns 1 to 18 have sides of all three kinds: allowed, unwinnable and too easy.
test "a side is allowed just when it makes a puzzle, and the screen then goes by it" {
  set_time_limit(120s)
  var session = Session(each(1..=18), :small)
  first = read_screen(session.welcome())
  for (name, upwind) in compass {
    before = say(edit session, "map")
    lines = say(edit session, "wind {name}")
    safe = fewest_safe_moves(first, upwind)
    if safe is some(moves) and moves > fewest_moves(first) {
      expect read_screen(lines) == Model { ..first, upwind }
      expect lines[1].ends_with("A safe one takes {moves}.")
      expect_solve_to_win(edit session, lines)
    } else {
      why = if safe is none { "no route is safe here" } else { "a shortest way would win" }
      expect lines == ["With rain from the {name}, {why}. Nothing has changed."]
      expect say(edit session, "map") == before
    }
  }
}

// Makes the blunders, and then types what each hint says to.
fn expect_hints_to_win(number: Int, scale: Scale, blunders: Str, wind_kind: WindKind = :steady) {
  var session = Session(number, scale, wind_kind)
  var model = read_screen(session.welcome()), history = List<Model>()
  for key in blunders.bytes {
    if model.is_over() { break }
    var trial = copy model
    if trial.play(key) { history.push(model) }
    play_both(edit session, edit model, key)
  }

  if say(edit session, "hint")[0].cut_text("Type ").1 is some(advice) {
    command = advice.trim_suffix(".")
    count = command.trim_prefix("undo ").to_int() else panic("it doesn't say how many")
    expect say(edit session, command)[0].starts_with("Took back {count} move")
    model = copy history[history.size - count]
  }

  var promised: Int? = none
  while not model.is_at_festival() {
    words = say(edit session, "hint")[0].words().map(word => "{word}")
    ["Try", key, ..] = words else panic("the hint doesn't name a move")
    left = words[words.size - 3].to_int() else panic("it doesn't say how far")
    expect left > 0 and left == (promised else left)
    promised = left - 1
    play_both(edit session, edit model, key[0])
  }

  expect (promised else 0) == 0 and not model.is_ruined()
  expect say(edit session, "hint") == ["The ox is already at the festival."]
}

test "typing what the hints say wins, after any blunders" (number: u8, picks: List<u8>) {
  expect_hints_to_win(number, :small, picks.map(pick => "{Char("fblrw"[pick % 5])}").join(""))
}

test "typing what the hints say wins in a shifting town too" (number: u8, picks: List<u8>) {
  set_time_limit(120s)
  blunders = picks.map(pick => "{Char("fblrw"[pick % 5])}").join("")
  expect_hints_to_win(number, :small, blunders, :shifting)
}

test "typing what the hints say wins in a town whose street has an oven at each end" {
  expect_hints_to_win(3123, :small, "")
}

test "typing what the hints say wins at every size, after standing in the rain" {
  set_time_limit(120s)
  expect_hints_to_win(each(1..=3), each(Scale.all), "flfrbwwwwww", each(WindKind.all))
}
