// Lets a test draw its town.
import ./moves { Pose }
import ./puzzle { Puzzle }
import ./town { Direction, Shift, Tile, Town }

table tile_for(symbol: u8) -> Tile {
  '.'  => :street
  '='  => :eaves
  '*'  => :festival
  'O'  => :oven
  else => :house
}

// A space separates the rows.
pub fn drawn_town(picture: Str, first_wind: Direction = :north, shifts: [Shift] = []) -> Town {
  rows = picture.words().map(row => row.bytes.map(symbol => tile_for(symbol)))
  Town { rows, first_wind, shifts }
}

// A straight street that starts under eaves. The wind is north, and then east from move 7. It's won
// by "wffffffff", which saves three steps for the second wind.
pub fn gusty_street() -> Puzzle {
  town =
    drawn_town("########## ==.......* ##########", :north, [Shift { wind: :east, from_move: 7 }])
  Puzzle.of(town, Pose { x: 0, y: 1, facing: :east }) else panic("it's a puzzle")
}

// A straight street with an oven under its eaves. It's won by "ffffffwfwfffff", and walking
// straight through soaks the left side.
pub fn bakery_street() -> Puzzle {
  town = drawn_town("#######O###### ......===....* ##############")
  Puzzle.of(town, Pose { x: 0, y: 1, facing: :east }) else panic("it's a puzzle")
}
