// Lays out a random town, which may or may not make a puzzle.
//
// The streets are one square wide, and meet at a lattice of junctions. The ox can turn only where
// houses have been cleared to make a yard, and each yard allows only some turns.
import random { Rng }
import ./moves { Pose }
import ./town { Direction, Square, Tile, Town }

// How many junctions a town has, how many ovens, and how often its wind changes if it's shifting.
// Which town a number gets depends on the order and number of rows. See `first_worth_playing`.
pub table Scale | across: Int | down: Int | oven_count: Int | shift_count: Int {
  small         | 3           | 2         | 2               | 1
  medium        | 4           | 3         | 3               | 2
  large         | 5           | 4         | 5               | 2
}

const margin = 2  // This leaves room for a yard and a house beyond the outermost streets.

pub data Layout { town: Town, start: Pose }

pub fn random_layout(edit rng: Rng, scale: Scale) -> Layout {
  claim terminates
  claim never panics
  claim result.town.shifts.is_empty()

  xs = street_positions(edit rng, scale.across)
  ys = street_positions(edit rng, scale.down)
  (width, height) = (xs[xs.size - 1] + margin + 1, ys[ys.size - 1] + margin + 1)
  var town = Town {
    rows: List.filled(height, List.filled(width, Tile.house)),
    first_wind: pick(edit rng, Direction.all),
  }

  spec blank = town
  for row, y in ys {
    invariant is_same_shape(town, blank)

    for column, x in xs {
      invariant is_same_shape(town, blank)

      junction = Square { x, y }
      if column + 1 < xs.size {
        maybe_add_street(edit town, edit rng, junction, :east, xs[column + 1] - x)
      }

      if row + 1 < ys.size {
        maybe_add_street(edit town, edit rng, junction, :south, ys[row + 1] - y)
      }
    }
  }

  for y in ys {
    invariant is_same_shape(town, blank)

    for x in xs {
      invariant is_same_shape(town, blank)

      add_yards(edit town, edit rng, Square { x, y })
    }
  }

  // The ox starts at one side of the town, and the festival is on another street at the other.
  (west, east) = (xs[0], xs[xs.size - 1])
  is_eastward = rng.chance(0.5)
  start = Pose {
    x: if is_eastward { west } else { east },
    y: pick(edit rng, ys),
    facing: pick(edit rng, Direction.all),
  }

  prove ys[0] != start.y or ys[1] != start.y
  festival = Square {
    x: if is_eastward { east } else { west },
    y: pick(edit rng, ys.filter(y => y != start.y)),
  }

  put(edit town, festival, :festival)

  add_ovens(edit town, edit rng, scale.oven_count)
  Layout { town, start }
}

fn pick<T: Copy>(edit rng: Rng, choices: [T]) -> T { choices[rng.below(choices.size)] }

fn put(edit town: Town, square: Square, tile: Tile) {
  proved require is_on_map(town, square.x, square.y)

  claim is_same_shape(town, old town)

  town.rows[square.y][square.x] = tile
}

fn street_positions(edit rng: Rng, count: Int) -> List<Int> {
  proved require 0 <= count <= 100

  claim result.size == count and is_spaced(result)

  var positions = List<Int>(), position = margin
  for done in 0..count {
    invariant positions.size == done
      and is_spaced(positions)
      and margin <= position <= margin + 5 * done
    invariant every earlier in positions { earlier + 4 <= position }

    positions.push(position)
    position += rng.between(4, 5)
  }

  positions
}

// Some streets are left out, and about half of the rest have a stretch of eaves.
fn maybe_add_street(
  edit town: Town,
  edit rng: Rng,
  from: Square,
  direction: Direction,
  length: Int,
) {
  proved require 4 <= length <= 1000, direction is :east | :south
  proved require every along in 0..=length {
    is_on_map(town, from.x + along * direction.dx, from.y + along * direction.dy)
  }

  claim is_same_shape(town, old town)

  if rng.chance(0.15) { return }
  eaves_from = rng.between(1, length - 2)
  eaves_length = if rng.chance(0.55) { rng.between(2, 4) } else { 0 }
  var square = from
  for along in 0..=length {
    invariant square.x == from.x + along * direction.dx
      and square.y == from.y + along * direction.dy

    if eaves_from <= along < eaves_from + eaves_length {
      put(edit town, square, :eaves)
    } else {
      clear(edit town, square)
    }

    square = square.toward(direction)
  }
}

fn clear(edit town: Town, square: Square) {
  proved require is_on_map(town, square.x, square.y)

  claim is_same_shape(town, old town)

  if not town.is_clear(square) { put(edit town, square, :street) }
}

// Clears some of the two-by-two blocks that have a corner at the junction, and a street along them.
fn add_yards(edit town: Town, edit rng: Rng, junction: Square) {
  proved require every dx in -1..=1 {
    every dy in -1..=1 { is_on_map(town, junction.x + dx, junction.y + dy) }
  }

  claim is_same_shape(town, old town)

  for side in Direction.all {
    (one, other) = (junction.toward(side), junction.toward(side.right()))
    if (town.is_clear(one) or town.is_clear(other)) and rng.chance(0.4) {
      for square in [one, other, one.toward(side.right())] { clear(edit town, square) }
    }
  }
}

// Turns some of the houses that stand beside a street into bakeries.
fn add_ovens(edit town: Town, edit rng: Rng, count: Int) {
  var sites = List<Square>()
  for y, row in town.rows {
    invariant every site in sites { is_on_map(town, site.x, site.y) }

    for x, tile in row {
      invariant every site in sites { is_on_map(town, site.x, site.y) }

      square = Square { x, y }
      if tile is :house and Direction.all.any(side => town.is_clear(square.toward(side))) {
        sites.push(square)
      }
    }
  }

  for site in rng.sample(sites, count) {
    invariant is_same_shape(town, old town)

    put(edit town, site, :oven)
  }
}

spec fn is_on_map(town: Town, x: Int, y: Int) -> Bool {
  0 <= y < town.rows.size and 0 <= x < town.rows[y].size
}

spec fn is_same_shape(one: Town, other: Town) -> Bool {
  one.shifts.size == other.shifts.size
    and one.rows.size == other.rows.size
    and every y in 0..one.rows.size { one.rows[y].size == other.rows[y].size }
}

// Streets are at least four squares apart, and clear of the edge.
spec fn is_spaced(positions: [Int]) -> Bool {
  every j in 0..positions.size {
    margin <= positions[j] <= margin + 5 * j
      and every i in 0..j { positions[i] + 4 <= positions[j] }
  }
}
