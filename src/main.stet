import cli
import io
import ./commands
import ./forecasts { WindKind }
import ./layout { Scale }
import ./session { Session }

// Steer a paper ox through the rain to the festival. Type help in the game for the rules.
data Options {
  town: Int?,                     // which town to play, or a random one if it's left out
  size: Scale = :small,           // how large a town
  wind_kind: WindKind = :steady,  // whether the wind stays, or changes as a forecast says
}

Options is cli.Cli { town as "TOWN", size as "-s --size", wind_kind as "--wind" }

const random_towns = 9999  // A random town gets a number that's easy to note down.

fn print(lines: [Text]) {
  for line in lines { Console.print(line) }
}

fn play(edit session: Session) {
  print(session.welcome())
  var input = io.stdin()
  while input.read_line() is some(line) {
    command = commands.parse(line.utf8_lossy()) catch mistake {
      Console.print(mistake.advice)
      continue
    }

    print(session.respond(command))
    if command is :quit { return }
  }
}

fn main() -> u8 {
  options = cli.read<Options>("paper-ox") catch e { return cli.report(e) }
  number = options.town else (1 + Random.below(random_towns))
  var session = Session(number, options.size, options.wind_kind)
  play(edit session) catch e { return io.report(1, "paper-ox: {e}") }
  0
}
