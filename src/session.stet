// A sitting at the game. It takes the player's commands, and returns the lines to print.
import ./commands { Command, NewTown }
import ./forecasts { WindKind }
import ./generator
import ./layout { Scale }
import ./moves { Move }
import ./ox { Panel, oven_drying, soaked }
import ./puzzle { WindRefusal }
import ./town { Direction, Square }
import ./view
import ./walk { Hint, Refusal, Walk }

pub type Session { number: Int, scale: Scale, wind_kind: WindKind, walk: Walk }

pub fn Session.new(number: Int, scale: Scale, wind_kind: WindKind = :steady) -> Session {
  Session { number, scale, wind_kind, walk: Walk(generator.generate(number, scale, wind_kind)) }
}

pub fn Session.welcome(self) -> List<Text> {
  claim never panics

  opening: List<Text> = [
    "PAPER OX IN DRIZZLE",
    "Bring the ox head first to the festival. The rain wets the panels that face",
    "the wind, and one that reaches {soaked} is soaked through. Type moves such as ffrfl,",
    "or help for the rules.",
    "",
  ]

  opening + @introduce_town()
}

pub fn Session.respond(edit self, command: Command) -> List<Text> {
  claim terminates
  claim never panics except [generator.spare]
  claim obeys(command, old @walk, @walk)
  claim if command is not :new_town(_) | :change_wind(_) { @walk.puzzle == (old @walk).puzzle }
  claim if command is not :new_town(_) {
    @number == old @number and @scale == old @scale and @wind_kind == old @wind_kind
  }

  match command {
    :walk(route) => @make_moves(route)
    :undo(count) => @take_back(count)
    :restart => @take_back(@walk.route.size)
    :hint => [@hint()]
    :solve => ["From the start, a quickest safe route is {commands.spell(@walk.puzzle.best)}."]
    :look => @scene()
    :change_wind(side) => @change_wind(side)
    :new_town(wanted) => @change_town(wanted)
    :help => help
    :quit => ["Good night."]
  }
}

// What each command does to the walk.
spec fn obeys(command: Command, before: Walk, after: Walk) -> Bool {
  made = before.route.size
  match command {
    :walk(route) => goes_as_far_as_it_can(route, before, after)
    :undo(count) => if count <= made {
      after.route == before.route[..made - count]
    } else {
      after == before
    }
    :restart | :new_town(_) => after.route.is_empty()
    :change_wind(side) => if before.puzzle.can_be_played_in(side) {
      after.route.is_empty() and after.puzzle.is_in_wind(before.puzzle, side)
    } else {
      after == before
    }
    :hint | :solve | :look | :help | :quit => after == before
  }
}

// The moves are made in order, and the rest are dropped only from one that's refused.
spec fn goes_as_far_as_it_can(route: [Move], before: Walk, after: Walk) -> Bool {
  done = after.route.size - before.route.size
  0 <= done <= route.size
    and after.route == before.route + route[..done]
    and (done == route.size
      or after.status() is not :walking
      or after.ox().after(after.puzzle.town, route[done]) is none)
}

// Stops at the first move that's refused.
fn Session.make_moves(edit self, route: [Move]) -> List<Text> {
  claim goes_as_far_as_it_can(route, old @walk, @walk) and @walk.puzzle == (old @walk).puzzle

  var log = List<Text>(), notes = List<Text>()
  for done, move in route {
    invariant @walk.route == (old @walk).route + route[..done]
      and @walk.puzzle == (old @walk).puzzle

    before = @walk.ox()
    @walk.make(move) catch refusal {
      notes.push(match refusal {
        :blocked(square) => @explain_obstacle(move, square)
        :finished => "This walk is over."
      })

      if done > 0 {
        notes.push("Moves not made: {commands.spell(route[done..])}")
      }

      break
    }

    if view.log_shift(@walk.puzzle.town, @walk.route.size) is some(line) { log.push(line) }
    log.push(view.log_row(@walk.route.size, move, before, @walk.ox()))
  }

  if log.is_empty() { return notes + @standing() }
  view.log_heading + log + notes + [""] + @scene()
}

fn Session.explain_obstacle(self, move: Move, square: Square) -> Text {
  tile = @walk.puzzle.town.tile(square)
  if tile is :festival {
    return "The ox can't step back: it has to enter the festival head first."
  }

  thing = if tile is :oven { "an oven" } else { "a house" }
  if move is :left | :right {
    "There's no room to turn {move.name}: the head would swing into {thing}."
  } else {
    "The ox can't step {move.name}: {thing} is in the way."
  }
}

fn Session.take_back(edit self, count: Size) -> List<Text> {
  made = @walk.route.size
  if made == 0 { return ["The ox is still at the start."] }
  if count > made {
    return ["You've made only {made.with_noun("move", "moves")}."]
  }

  @walk.take_back(count)
  ["Took back {count.with_noun("move", "moves")}.", ""] + @scene()
}

fn Session.hint(self) -> Text {
  match @walk.hint() {
    :go_on(route) => {
      move = route.first() else return "The ox is already at the festival."
      left = route.size.with_noun("move", "moves")
      "Try {view.describe(@walk.ox().pose, move)}. The festival is {left} away."
    }
    :take_back(count) => "There's no safe way on from here. Type undo {count}."
  }
}

fn Session.change_wind(edit self, side: Direction) -> List<Text> {
  puzzle = @walk.puzzle.in_wind(side) catch refusal { return [explain_wind(refusal, side)] }
  @walk = Walk(puzzle)
  @introduce_town()
}

fn explain_wind(refusal: WindRefusal, side: Direction) -> Text {
  match refusal {
    :has_forecast => "This town's wind shifts as its forecast says, so you can't choose it."
    :no_safe_route => "With rain from the {side.name}, no route is safe here. Nothing has changed."
    :shortest_is_safe =>
      "With rain from the {side.name}, a shortest way would win. Nothing has changed."
  }
}

fn Session.change_town(edit self, wanted: NewTown) -> List<Text> {
  following = @number.checked_add(1) else 1  // After the last town, it starts again.
  self = Session(
    wanted.number else following,
    wanted.scale else @scale,
    wanted.wind_kind else @wind_kind,
  )
  @introduce_town()
}

fn Session.introduce_town(self) -> List<Text> {
  puzzle = @walk.puzzle
  kind = if @wind_kind is :shifting { ", shifting" } else { "" }
  heading: List<Text> = [
    "Town {@number} ({@scale.name}{kind}). The rain drives in from the {puzzle.town.first_wind.name}.",
    "The shortest way takes {puzzle.shortest.size} moves, and ruins the ox. A safe one takes {puzzle.best.size}.",
    view.legend,
    "",
  ]

  heading + @scene()
}

fn Session.scene(self) -> List<Text> {
  (town, ox, now) = (@walk.puzzle.town, @walk.ox(), @walk.move_in_view())
  wind = town.wind_on(now)
  map = view.map(town, wind, ox.pose) + view.forecast(town, now)
  map + [""] + view.panels(town, wind, ox) + [""] + @standing()
}

// Says how the walk stands, and what the player can do next.
fn Session.standing(self) -> List<Text> {
  (puzzle, ox, made) = (@walk.puzzle, @walk.ox(), @walk.route.size)
  match @walk.status() {
    :walking => ["Move {made + 1}: {view.choices(puzzle.town, ox.pose)}"]
    :ruined => {
      torn = Panel.all.filter(panel => ox.dampness(panel) == soaked).map(panel => panel.title)
      [
        "The rain soaks through the {torn.join(" and the ")}.",
        "The ox folds up in the street. Type undo, restart or hint.",
      ]
    }
    :won => {
      verdict = if made == puzzle.best.size {
        "Nobody could do it in fewer."
      } else {
        "It can be done in {puzzle.best.size}."
      }

      [
        "Drums! Lanterns! The ox dances into the festival after {made} moves.",
        "{verdict} Type new for the next town.",
      ]
    }
  }
}

const help: List<Text> = [
  "Bring the ox's head onto the festival without letting any panel reach {soaked}.",
  "It has to enter head first, so it can't step back onto the festival.",
  "",
  "  f, b   step forward or back",
  "  l, r   turn to the ox's left or right",
  "  w      wait where you are",
  "",
  "Type as many as you like on a line, as in ffrfl. In a turn the hind end stays",
  "put and the head swings round it, so both squares marked x have to be clear:",
  "",
  "  (^) x     r     .  .",
  "  (o) x    -->   (o)(>)",
  "",
  "After every move, each panel that faces the wind gains 1, unless its half of",
  "the ox is under eaves, which the map shows as [>] or [o]. A panel that's right",
  "beside an oven, and faces it, loses {oven_drying}. Nothing else shelters or dries, but",
  "an ox that turns round and walks backward shows the wind its other side.",
  "",
  "In a shifting town, the wind changes as the line under the map says. North from",
  "move 7 means that move 7 is the first to be rained on from the north. Turns and",
  "waits count as moves, and undo takes the wind back. It can pay to wait under the",
  "eaves for a better wind, but waiting too long can lose the game.",
  "",
  "In a steady town, wind north starts afresh with the rain from the north. A side",
  "is refused if no route would be safe, or if a shortest way would win. Undo and",
  "restart keep the side that you chose, and new forgets it.",
  "",
  "  {view.legend}",
  "",
  "  undo [N]             take back a move, or N of them",
  "  restart              take back every move",
  "  hint                 suggest the next move",
  "  solve                give away a whole route",
  "  map                  show the town and the panels again",
  "  wind SIDE            start afresh in a north, east, south or west wind",
  "  new [NUMBER] [SIZE] [WIND]",
  "                       go to another town: small, medium or large,",
  "                       with a steady or a shifting wind",
  "  quit",
]
