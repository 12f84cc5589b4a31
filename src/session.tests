// Lets a test type at a session. The tests themselves are in session/, with a file to a subject.
import ./pictures { bakery_street, gusty_street }
import ./puzzle { Puzzle }

// Types a line, and returns the answer.
pub fn say(edit session: Session, line: Str) -> Text {
  session.respond(commands.parse(line)).join("\n")
}

// Starts in this puzzle, as if it were town 7 (small), and types the lines in turn.
pub fn session_after(lines: [Str], puzzle: Puzzle = bakery_street()) -> Session {
  wind_kind: WindKind = if puzzle.town.shifts.is_empty() { :steady } else { :shifting }
  var session = Session { number: 7, scale: :small, wind_kind, walk: Walk(puzzle) }
  for line in lines { _ = say(edit session, line) }
  session
}

// Types the lines in turn, and returns the answer to the last.
pub fn answer(lines: [Str], puzzle: Puzzle = bakery_street()) -> Text {
  var session = session_after(lines[..lines.size - 1], puzzle)
  say(edit session, lines[lines.size - 1])
}

pub fn in_gusty_street(lines: [Str]) -> Text { answer(lines, gusty_street()) }

pub fn in_town_3(lines: [Str]) -> Text { answer(["new 3"] + lines) }
