// Draws a random forecast, which may or may not matter to the town that it's for.
import random { Rng }
import ./town { Direction, Shift, Town }

// Which town a number gets depends on this order. See `first_worth_playing`.
pub type WindKind = steady | shifting

const min_spell = 3  // Each wind has to blow for this many moves of the best route.

// Until the wind settles, the solver has to tell apart every way of passing the time. Letting it
// settle as late as move 22 would about double the time that it takes to make a town.
const latest_shift = 15

// Gives a steady town `count` other winds before its own. They're all different, and each blows for
// at least its spell in the first `moves` moves. Returns none if those are too few.
pub fn with_earlier_winds(edit rng: Rng, steady: Town, count: Int, moves: Int) -> Town? {
  proved require 1 <= count <= 2, moves >= 0

  claim terminates
  claim never panics
  claim if result is some(town) { town.shifts.size == count and has_fair_spells(town, moves) }

  spare_moves = min(moves - min_spell, latest_shift - 1) - count * min_spell
  if spare_moves < 0 { return none }

  var others = Direction.all.filter(wind => wind != steady.first_wind)
  rng.shuffle(edit others)
  winds = others[..count] + [steady.first_wind]
  delays = List.filled_by(count, _ => rng.below(spare_moves + 1)).sorted()
  shifts = List.filled_by(count, i => Shift {
    wind: winds[i + 1],
    from_move: 1 + (i + 1) * min_spell + delays[i],
  })

  Town { rows: steady.rows, first_wind: winds[0], shifts }
}

// Each shift is to a different side, and each wind blows for at least three of the first `moves`.
pub spec fn has_fair_spells(town: Town, moves: Int) -> Bool {
  every i in 0..town.shifts.size {
    shift = town.shifts[i]
    previous = if i == 0 {
      Shift { wind: town.first_wind, from_move: 1 }
    } else {
      town.shifts[i - 1]
    }

    shift.wind != previous.wind and previous.from_move + 3 <= shift.from_move <= moves - 2
  }
}
