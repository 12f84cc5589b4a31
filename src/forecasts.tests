import ./pictures { drawn_town }

test "the winds all differ, end with the town's own, and each get three moves" (
  seed: Int,
  last: Direction,
  moves: u8,
) {
  (steady, count) = (drawn_town("..*", last), each(1, 2))
  var rng = random.new(seed)
  town = with_earlier_winds(edit rng, steady, count, moves) else {
    expect moves < 3 * (count + 1)
    return
  }

  blown = List.filled_by(moves, i => town.wind_on(i + 1))
  spells = Direction.all.map(wind => blown.count(other => other == wind)).filter(spell => spell > 0)
  expect spells.size == count + 1 and spells.all(spell => spell >= 3)
  expect town.shifts.size == count and town.wind_on(15) == last and town.rows == steady.rows
}

test "nine moves are just enough for three winds" {
  var rng = random.new(1)
  town = with_earlier_winds(edit rng, drawn_town("..*"), 2, 9) else panic("they're enough")
  expect town.shifts.map(shift => shift.from_move) == [4, 7]
  expect with_earlier_winds(edit rng, drawn_town("..*"), 2, 8) is none
}
