// Lays out towns until one makes a good puzzle.
import random
import ./layout { Scale }
import ./moves { Move, Route }
import ./ox { Ox }
import ./puzzle { Puzzle }
import ./routes
import ./solver
import ./town { Square, Tile, Town }

// About one layout in 30 is kept, so no number is expected to need this many.
const max_layouts = 10_000

// The same number and scale always give the same town.
pub fn generate(number: Int, scale: Scale, layouts: Size = max_layouts) -> Puzzle {
  claim terminates
  claim never panics except [spare]
  claim is_worth_playing(result, scale)

  // No search spends time or memory on routes that are too long for the town to be kept.
  claim before solver.Search.expand(_, _, from) {
    last routes.shortest returned some(way) and from.route.size <= 2 * way.size
  }

  first_worth_playing(number, scale, layouts) else spare(scale)
}

// A number that runs out of layouts gets town 1. This has only three inputs, and a test tries them.
fn spare(scale: Scale) -> Puzzle {
  first_worth_playing(1, scale, max_layouts) else panic("town 1 is found at every size")
}

fn first_worth_playing(number: Int, scale: Scale, layouts: Size) -> Puzzle? {
  claim if result is some(puzzle) { is_worth_playing(puzzle, scale) }

  var rng = random.stream(number, Int(scale))
  for _ in 0..layouts {
    candidate = layout.random_layout(edit rng, scale)
    puzzle = Puzzle.of(candidate.town, candidate.start) else continue
    if not needs_extra_turns(puzzle) { continue }
    if scale is :small or rewards_an_oven(puzzle) { return puzzle }
  }

  none
}

// A town is dull if the answer is just the shortest route with a rest on the way. This compares
// only the two routes that were found, so a few such towns get through on a tie (see NOTES.md).
fn needs_extra_turns(puzzle: Puzzle) -> Bool { turns(puzzle.best) > turns(puzzle.shortest) }

fn turns(route: [Move]) -> Int {
  claim result == route.count_of(:left) + route.count_of(:right)

  route.count(move => move is :left | :right)
}

// Would the best route be longer, or gone, if the ovens were cold?
fn rewards_an_oven(puzzle: Puzzle) -> Bool {
  cold_town = without_ovens(puzzle.town)
  solver.best_route(cold_town, Ox { pose: puzzle.start }, max_moves: puzzle.best.size) is none
}

fn without_ovens(town: Town) -> Town {
  claim result.first_wind == town.first_wind and result.shifts == town.shifts
  claim every square: Square {
    result.tile(square) == if town.tile(square) is :oven { Tile.house } else { town.tile(square) }
  }

  rows = town.rows.map(row => row.map(tile => if tile is :oven { Tile.house } else { tile }))
  Town { ..town, rows }
}

// What a town needs, besides being a puzzle.
spec fn is_worth_playing(puzzle: Puzzle, scale: Scale) -> Bool {
  (best, shortest) = (puzzle.best, puzzle.shortest)
  best_turns = best.count_of(:left) + best.count_of(:right)
  best_turns > shortest.count_of(:left) + shortest.count_of(:right)
    and (scale is :small or every route: Route {
      if solver.wins(without_ovens(puzzle.town), Ox { pose: puzzle.start }, route.moves) {
        route.moves.size > best.size
      }
    })
}
