// wardrobe [--seed N]
//
// Plays one game on standard input and output, a line at a time.
import cli
import io
import ./game { Game }
import ./manual
import ./session
import ./view

// Manage a herd of coat hangers that breed in the dark.
data Options {
  seed: Int?,  // play the same wardrobe again
}

Options is cli.Cli

fn play(seed: Int) {
  var state = Game.new(seed), input = io.stdin()
  Console.print("{manual.introduction(seed)}\n\n{view.look(state)}\n")
  while input.read_line() is some(line) {
    reply = session.respond(edit state, line.utf8_lossy())
    Console.print("{reply.text}\n")
    if reply.is_last { return }
  }
}

fn main() -> u8 {
  options = cli.read<Options>("wardrobe") catch e { return cli.report(e) }
  play(options.seed else Random.below(1_000_000)) catch e { return io.report(2, "wardrobe: {e}") }
  0
}
