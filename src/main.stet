// divider-recall [--seed N]
//
// Plays one game, with a move on each line of standard input.
import cli
import io
import printf
import ./session { Session }

// Craft rare divisions to expose the blank cells in a divider's table before the chip ships.
data Options {
  seed: u64?,  // which chip to test. The same seed and moves replay the same game
}

Options is cli.Cli { seed as "--seed N" }

fn play(seed: u64) {
  var game = Session(seed), input = io.stdin()
  is_typed = Terminal.is_terminal(:input)
  io.write_stdout(game.opening())
  while not game.has_shipped {
    io.write_stdout("\n{game.prompt()}")
    bytes = input.read_line() else {
      // The end of the input ships the chip, so that every game ends with its blanks revealed.
      io.write_stdout("ship\n{game.ship()}")
      return
    }

    // A terminal shows what's typed. Showing moves from a file too makes a replay easy to read.
    line = bytes.utf8_lossy()
    if not is_typed { io.write_stdout("{printf.replace_control_chars(line)}\n") }
    io.write_stdout(game.respond(line))
  }
}

fn main() -> u8 {
  options = cli.read<Options>("divider-recall") catch e { return cli.report(e) }
  play(options.seed else u64(Random.below(1_000_000))) catch e {
    return io.report(1, "divider-recall: {e}")
  }

  0
}
