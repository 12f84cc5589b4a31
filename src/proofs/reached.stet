// Why a search that keeps a `Reached` ends, and loses nothing by the oxen that it passes over.
part of reached

// No ox is reached twice, and a town has only so many.
pub proof fn is_bounded(town: Town, reached: Reached) {
  require every ox in reached.oxen { belongs_in(town, ox) }
  claim reached.oxen.size <= ox_count(town)

  pigeonhole_in_range(reached.oxen, ox => ox_number(town, ox), 0, ox_count(town))
}

// An ox that starts drier stays drier, so the search loses nothing by passing over the wetter one.
pub proof fn drier_stays_drier(town: Town, drier: Ox, wetter: Ox, move: Move) {
  require is_no_worse(drier, wetter)
  claim if wetter.after(town, move) is some(wet) {
    drier.after(town, move) is some(dry) and is_no_worse(dry, wet)
  }
}

proof fn sets_the_wetter_bits(
  bits: u64,
  left: Dampness,
  right: Dampness,
  other_left: Dampness,
  other_right: Dampness,
) {
  claim (((bits | haunch_bits_from(left, right)) & haunch_bit(other_left, other_right)) != 0)
    == ((bits & haunch_bit(other_left, other_right)) != 0
      or (left <= other_left and right <= other_right))
}
