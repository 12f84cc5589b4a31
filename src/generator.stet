// Lays out towns until one makes a good puzzle.
import random
import ./layout { Scale }
import ./moves { Move }
import ./ox { Ox }
import ./puzzle { Puzzle }
import ./solver
import ./town { Tile, Town }

// The same number and scale always give the same town.
pub fn generate(number: Int, scale: Scale) -> Puzzle {
  var rng = random.stream(number, Int(scale))
  loop {
    candidate = layout.random_layout(edit rng, scale)
    puzzle = Puzzle.of(candidate.town, candidate.start) else continue
    if is_a_slog(puzzle) or not needs_extra_turns(puzzle) { continue }
    if scale is :small or rewards_an_oven(puzzle) { return puzzle }
  }
}

// A few towns can be won only by a hundred moves of shuttling between ovens.
fn is_a_slog(puzzle: Puzzle) -> Bool { puzzle.best.size > 2 * puzzle.shortest.size }

// A town is dull if the answer is just the shortest route with a rest on the way.
fn needs_extra_turns(puzzle: Puzzle) -> Bool { turns(puzzle.best) > turns(puzzle.shortest) }

fn turns(route: [Move]) -> Int { route.count(move => move is :left | :right) }

// Would the best route be longer, or gone, if the ovens were cold?
fn rewards_an_oven(puzzle: Puzzle) -> Bool {
  rows = puzzle.town.rows.map(row => row.map(tile => if tile is :oven { Tile.house } else { tile }))
  cold = Town { ..puzzle.town, rows }
  route = solver.best_route(cold, Ox { pose: puzzle.start }) else return true
  route.size > puzzle.best.size
}
