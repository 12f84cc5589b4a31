// The streets that the ox walks through. North is up, so y grows toward the south.

pub table Direction | dx: Int | dy: Int {
  north             | 0       | -1
  east              | 1       | 0
  south             | 0       | 1
  west              | -1      | 0
}

pub table Direction.right(self) -> Direction {
  :north => :east
  :east  => :south
  :south => :west
  :west  => :north
}

pub fn Direction.opposite(self) -> Direction { @right().right() }
pub fn Direction.left(self) -> Direction { @opposite().right() }

pub data Square { x: Int, y: Int }

pub fn Square.toward(self, direction: Direction) -> Square {
  Square { x: @x + direction.dx, y: @y + direction.dy }
}

pub table Tile | is_clear: Bool {
  street       | true
  eaves        | true
  festival     | true
  house        | false
  oven         | false
}

pub type MoveNumber = Size where it >= 1

// A change of wind. `from_move` is the first move that gets the new one.
pub data Shift { wind: Direction, from_move: MoveNumber }

// A wind is named for the side that it comes from.
pub data Town {
  rows: List<List<Tile>>,
  first_wind: Direction,
  shifts: List<Shift> = [],  // These are in order. A steady town has none.
}

pub fn Town.wind_on(self, move_number: Int) -> Direction {
  claim if every shift in @shifts { move_number < shift.from_move } { result == @first_wind }
  claim every i in 0..@shifts.size {
    if @shifts[i].from_move <= move_number
        and every later in i + 1..@shifts.size { move_number < @shifts[later].from_move } {
      result == @shifts[i].wind
    }
  }

  @shifts.last_where(shift => shift.from_move <= move_number)?.wind else @first_wind
}

// The first move of the wind that stays for good.
pub fn Town.settles_on(self) -> MoveNumber { @shifts.last()?.from_move else 1 }

// Everything beyond the edge of the map is houses.
pub fn Town.tile(self, square: Square) -> Tile {
  claim if 0 <= square.y < @rows.size and 0 <= square.x < @rows[square.y].size {
    result == @rows[square.y][square.x]
  } else {
    result is :house
  }

  row = @rows.get(square.y) else return :house
  row.get(square.x) else :house
}

pub fn Town.is_clear(self, square: Square) -> Bool { @tile(square).is_clear }

// The length of the longest row.
pub spec fn widest(rows: [List<Tile>]) -> Int {
  claim result >= 0 and every row in rows { row.size <= result }

  last = rows.last() else return 0
  max(widest(rows[..rows.size - 1]), last.size)
}
