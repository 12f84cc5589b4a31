// Reads the lines that the player types.
import ./forecasts { WindKind }
import ./layout { Scale }
import ./moves { Move }
import ./town { Direction }

pub type Command =
  | walk(List<Move>)
  | undo(Size)
  | restart
  | hint
  | solve
  | look
  | change_wind(Direction)
  | new_town(NewTown)
  | help
  | quit

// What's left out is carried over from the town that's being played.
pub data NewTown { number: Int? = none, scale: Scale? = none, wind_kind: WindKind? = none }

pub table Mistake | advice: Str {
  unknown         | "I didn't follow that. Type moves such as ffrfl, or help."
  counted_move    | "To repeat a move, repeat its letter, as in fff."
  bad_undo        | "Type undo, or say how many moves, as in undo 3."
  bad_wind        | "Type wind and one side, as in wind north. The others are east, south and west."
  bad_new_town    | "Type new, with a number, size or wind if you like, as in new 12 large shifting."
}

pub table letter(move: Move) -> u8 {
  :forward => 'f'
  :back    => 'b'
  :left    => 'l'
  :right   => 'r'
  :wait    => 'w'
}

pub fn spell(route: [Move]) -> Text {
  var text = ""
  for move in route { text.push(letter(move)) }
  text
}

// A line with any mistake in it is refused whole, so that a slip doesn't walk the ox half way.
pub fn parse(line: Str) -> Command {
  claim terminates
  claim never panics

  lowered = line.lower_ascii().replace(",", " ")
  words = lowered.words().list()
  match words {
    [] | ["look" | "map"] => :look
    ["undo" | "u"] => :undo(1)
    ["undo" | "u", count] => :undo(parse_count(count))
    ["restart"] => :restart
    ["hint"] => :hint
    ["solve"] => :solve
    ["wind", ..] => :change_wind(parse_side(words[1..]))
    ["new", ..] => :new_town(parse_new_town(words[1..]))
    ["help" | "h" | "?"] => :help
    ["quit" | "q" | "exit"] => :quit
    else => :walk(words.flat_map(word => parse_moves(word)))
  }
}

fn parse_count(word: Str) -> Size {
  if word.to_int() is some(number) and Size.of(number) is some(count) and count > 0 { return count }
  fail Mistake.bad_undo
}

fn parse_side(words: [Str]) -> Direction {
  [word] = words else fail Mistake.bad_wind
  Direction.from_name(word) else fail Mistake.bad_wind
}

fn parse_new_town(words: [Str]) -> NewTown {
  var wanted = NewTown {}
  for word in words {
    if wanted.number is none and word.to_int() is some(number) {
      wanted.number = number
    } else if wanted.scale is none and Scale.from_name(word) is some(scale) {
      wanted.scale = scale
    } else if wanted.wind_kind is none and WindKind.from_name(word) is some(wind_kind) {
      wanted.wind_kind = wind_kind
    } else {
      fail Mistake.bad_new_town
    }
  }

  wanted
}

// A word is a move's name, or a run of letters.
fn parse_moves(word: Str) -> List<Move> {
  if Move.from_name(word) is some(move) { return [move] }
  var route = List<Move>()
  for byte in word.bytes {
    if byte.is_digit() { fail Mistake.counted_move }
    route.push(Move.all.first_where(move => letter(move) == byte) else fail Mistake.unknown)
  }

  route
}
