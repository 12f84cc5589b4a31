// Lets a test draw its town.
import ./town { Direction, Tile, Town }

table tile_for(symbol: u8) -> Tile {
  '.'  => :street
  '='  => :eaves
  '*'  => :festival
  'O'  => :oven
  else => :house
}

// A space separates the rows.
pub fn drawn_town(picture: Str, wind: Direction = :north) -> Town {
  Town { rows: picture.words().map(row => row.bytes.map(symbol => tile_for(symbol))), wind }
}
