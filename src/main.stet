// turtle [--seed N]
import cli
import io
import ./screens
import ./session { Session }

// Lots on the Turtle, a property game where you set your own land's price.
data Options {
  seed: Int?,  // play the same shell and dives each time
}

Options is cli.Cli { seed as "--seed N" }

fn main() -> u8 {
  options = cli.read<Options>("turtle") catch e { return cli.report(e) }
  play(options.seed else Random.below(1_000_000_000)) catch e { return io.report(2, "turtle: {e}") }

  0
}

fn play(seed: Int) {
  var session = Session(seed), input = io.stdin()
  Console.print(session.greeting())
  while not session.is_over() {
    Console.print(match input.read_line() {
      some(line) => session.respond(line.utf8_lossy())
      none => session.quit()
    })
  }

  // The seed gives away the dives, so it's only shown afterward.
  Console.print(screens.how_to_replay(seed))
}
