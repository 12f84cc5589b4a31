// Lets a test draw its town, and play a route in it.
import ./commands
import ./moves { Move, Pose }
import ./ox { Ox }
import ./puzzle { Puzzle }
import ./town { Direction, Shift, Tile, Town }

table tile_for(symbol: u8) -> Tile {
  '.'  => :street
  '='  => :eaves
  '*'  => :festival
  'O'  => :oven
  else => :house
}

// A space separates the rows.
pub fn drawn_town(picture: Str, first_wind: Direction = :north, shifts: [Shift] = []) -> Town {
  rows = picture.words().map(row => row.bytes.map(symbol => tile_for(symbol)))
  Town { rows, first_wind, shifts }
}

// The west end of a street in a picture's second row.
pub const street_start = Pose { x: 0, y: 1, facing: :east }

pub fn puzzle_in(town: Town, start: Pose = street_start) -> Puzzle {
  Puzzle.of(town, start) else panic("it's a puzzle")
}

// A straight street that starts under eaves. The wind is north, and then east from move 7. It's won
// by "wffffffff", which saves three steps for the second wind.
pub fn gusty_street() -> Puzzle {
  town =
    drawn_town("########## ==.......* ##########", :north, [Shift { wind: :east, from_move: 7 }])
  puzzle_in(town)
}

// A straight street with an oven under its eaves. It's won by "ffffffwfwfffff", and walking
// straight through soaks the left side.
pub fn bakery_street(shifts: [Shift] = []) -> Puzzle {
  puzzle_in(drawn_town("#######O###### ......===....* ##############", :north, shifts))
}

pub fn typed_route(keys: Str) -> List<Move> {
  :walk(route) = commands.parse(keys) else panic("they're moves")
  route
}

// Walks a dry ox to the end of the route, or until it's ruined.
pub fn ox_after(town: Town, start: Pose, route: [Move]) -> Ox {
  var ox = Ox { pose: start }
  for move in route {
    if ox.is_ruined() { break }
    ox = ox.after(town, move) else panic("the route is blocked")
  }

  ox
}
