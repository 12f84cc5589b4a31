// Where the ox stands, and how it steps and turns. The rain plays no part here.
import ./town { Direction, Square, Tile, Town, widest }

part proofs/moves

// The searches try the moves in this order, so it decides ties: of several quickest routes, `hint`
// and `solve` give the one with the earlier move where they first differ. The generator counts the
// turns in the routes that were found, so another order could also give a number another town.
pub type Move = forward | back | left | right | wait

// A route of any length, for claims. Unlike a list in the running program, it can always grow.
pub spec data Route { moves: List<Move> }

// The ox's hind end is on the square (x, y), and its head is on the next one that it's facing.
pub data Pose { x: Size, y: Size, facing: Direction }

pub fn Pose.hind(self) -> Square { Square { x: @x, y: @y } }
pub fn Pose.head(self) -> Square { @hind().toward(@facing) }

pub fn Pose.fits(self, town: Town) -> Bool {
  claim result == every along in 0..2 { tile_along(town, self, along) is not :house | :oven }

  town.is_clear(@hind()) and town.is_clear(@head())
}

pub fn Pose.has_arrived(self, town: Town) -> Bool {
  claim result == (tile_along(town, self, 1) is :festival)

  town.tile(@head()) is :festival
}

pub fn Pose.has_hind_on_festival(self, town: Town) -> Bool {
  claim result == (tile_along(town, self, 0) is :festival)

  town.tile(@hind()) is :festival
}

// Returns the first square that's in the way of a move.
pub fn Pose.obstacle(self, town: Town, move: Move) -> Square? {
  claim if result is some(square) {
    town.tile(square) is :house | :oven or (move is :back and town.tile(square) is :festival)
  }

  match move {
    :forward => unless_clear(town, @head().toward(@facing))
    :back => @obstacle_behind(town)
    :left => @obstacle_to_swing(town, @facing.left())
    :right => @obstacle_to_swing(town, @facing.right())
    :wait => none
  }
}

// The ox has to come in head first, so the festival is in the way of its hind end.
fn Pose.obstacle_behind(self, town: Town) -> Square? {
  behind = @hind().toward(@facing.opposite())
  if town.tile(behind) is :festival { behind } else { unless_clear(town, behind) }
}

// The hind end stays put, while the head swings through the corner and comes to rest beside it.
fn Pose.obstacle_to_swing(self, town: Town, side: Direction) -> Square? {
  unless_clear(town, @head().toward(side)) else unless_clear(town, @hind().toward(side))
}

fn unless_clear(town: Town, square: Square) -> Square? {
  if town.is_clear(square) { none } else { square }
}

// Returns none if something is in the way.
pub fn Pose.after(self, town: Town, move: Move) -> Pose? {
  claim if result is some(next) { lands(self, move, next) }
  claim if @fits(town) and result is some(next) { next.fits(town) }
  claim if move is :wait { result is not none }

  // The list of possible moves, and the reason for a refusal, come from `obstacle`.
  claim if @fits(town) { (result is none) == (@obstacle(town, move) is not none) }

  // Whatever the move, the hind end doesn't get to the festival before the head does.
  claim if not @has_hind_on_festival(town) and not @has_arrived(town) and result is some(next) {
    not next.has_hind_on_festival(town)
  }

  // A step needs only the square that it enters, and the festival is open to the head alone.
  claim if @fits(town) and move is :forward {
    (result is not none) == (tile_along(town, self, 2) is :street | :eaves | :festival)
  }

  claim if @fits(town) and move is :back {
    (result is not none) == (tile_along(town, self, -1) is :street | :eaves)
  }

  // A turn is allowed exactly when the whole two-by-two block that it sweeps is clear.
  claim if @fits(town) and move is :left {
    (result is not none) == is_block_clear(town, self, @facing.dy, -@facing.dx)
  }

  claim if @fits(town) and move is :right {
    (result is not none) == is_block_clear(town, self, -@facing.dy, @facing.dx)
  }

  if @obstacle(town, move) is not none { return none }
  match move {
    :forward => @stepped(@facing)
    :back => @stepped(@facing.opposite())
    :left => Pose { ..self, facing: @facing.left() }
    :right => Pose { ..self, facing: @facing.right() }
    :wait => self
  }
}

fn Pose.stepped(self, direction: Direction) -> Pose? {
  Square { x, y } = @hind().toward(direction)
  Pose { x: try Size.of(x), y: try Size.of(y), facing: @facing }
}

// Where a move puts the hind end, and which way the ox then faces, from coordinates alone.
spec fn lands(from: Pose, move: Move, to: Pose) -> Bool {
  (dx, dy) = (from.facing.dx, from.facing.dy)
  (along, facing_x, facing_y) = match move {
    :forward => (1, dx, dy)
    :back => (-1, dx, dy)
    :left => (0, dy, -dx)
    :right => (0, -dy, dx)
    :wait => (0, dx, dy)
  }

  to.x == from.x + along * dx
    and to.y == from.y + along * dy
    and to.facing.dx == facing_x
    and to.facing.dy == facing_y
}

// The tile that's this many squares ahead of the hind end.
spec fn tile_along(town: Town, pose: Pose, along: Int) -> Tile {
  town.tile(Square { x: pose.x + along * pose.facing.dx, y: pose.y + along * pose.facing.dy })
}

// The block is the ox's own two squares, and the two that lie (dx, dy) away from them.
spec fn is_block_clear(town: Town, pose: Pose, dx: Int, dy: Int) -> Bool {
  every along in 0..2 {
    every across in 0..2 {
      town.tile(Square {
        x: pose.x + along * pose.facing.dx + across * dx,
        y: pose.y + along * pose.facing.dy + across * dy,
      }) is :street | :eaves | :festival
    }
  }
}
