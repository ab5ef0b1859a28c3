// A tall-tale contest with a jackalope, a line at a time.
import cli
import io
import ./game { Game }
import ./voice

// Swap tall tales with a jackalope who works out what your boasts imply.
data Options {
  seed: Int?,  // makes the jackalope answer the same way each time
}

Options is cli.Cli

// The jackalope's lines are indented, to set them off from the player's.
fn say(lines: [Text]) {
  if lines.is_empty() { return }
  for line in lines { Console.print("  {line}") }
  Console.print("")
}

fn play(seed: Int) {
  var game = Game(seed), input = io.stdin()
  say(voice.greeting)
  while not game.is_over {
    line = input.read_line() else return say(voice.farewell)
    say(game.respond(line.utf8_lossy()))
  }
}

fn main() -> u8 {
  options = cli.read<Options>("jackalope") catch e { return cli.report(e) }
  play(options.seed else Random.below(Int.max_value())) catch e {
    return io.report(2, "jackalope: {e}")
  }

  0
}
