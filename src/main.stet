import cli
import io
import ./game { Game, Years }
import ./manual
import ./play
import ./week_view

// Steer a floating kingdom over the farms that feed it, and pay for what your shadow spoils.
data Options {
  seed: Int?,        // the same seed brings the same weather
  years: Years = 3,  // the length of the reign
}

Options is cli.Cli

fn run(options: Options) {
  var game = Game.new(options.seed else Random.below(1_000_000), options.years)
  Console.print("THE KINGDOM'S SHADOW TAX (seed {game.seed})\n")
  Console.print("{manual.welcome}\n\n{manual.orders}\n")
  Console.print("{week_view.opening(game)}\n")

  var input = io.stdin()
  while input.read_line() is some(bytes) {
    line = bytes.utf8_lossy()
    if line.is_blank() { continue }

    reply = play.respond(edit game, line)
    Console.print("{reply.text}\n")
    if reply.is_last { return }
  }
}

fn main() -> u8 {
  options = cli.read<Options>("shadow-tax") catch e { return cli.report(e) }
  run(options) catch e { return io.report(2, "shadow-tax: {e}") }
  0
}
