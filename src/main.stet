// divider-recall [--seed N] [--hard]
//
// Plays one game, with a move on each line of standard input.
import cli
import io
import printf
import ./session { Session }

// Craft rare divisions to expose the blank cells in a divider's table before the chip ships.
data Options {
  seed: u64?,  // which chip to test. The same seed and moves replay the same game
  hard: Bool,  // a hard game: a jig limits the dividends, and failures hide answers
}

Options is cli.Cli { seed as "--seed N" }

// Moves that have already arrived are played in batches of this many, which bounds both the memory
// for their searches and the wait for their replies.
const most_at_once = 256

fn play(seed: u64, is_hard: Bool) {
  var game = Session(seed, is_hard: is_hard), input = io.stdin()
  is_typed = Terminal.is_terminal(:input)
  io.write_stdout("{game.opening()}\n{game.prompt()}")
  while not game.has_shipped {
    lines = read_moves(edit input)
    if lines.is_empty() {
      // The end of the input ships the chip, so that every game ends with its blanks revealed.
      io.write_stdout("ship\n{game.ship()}")
      return
    }

    game.look_ahead(lines)
    var output = ""
    for line in lines {
      // A terminal shows what's typed. Showing moves from a file too makes a replay easy to read.
      if not is_typed { output.add("{printf.replace_control_chars(line)}\n") }
      output.add(game.respond(line))
      if game.has_shipped { break }
      output.add("\n{game.prompt()}")
    }

    io.write_stdout(output)
  }
}

// Waits for one line, and takes any whole lines that came with it. The list is empty at the input's
// end.
fn read_moves(edit input: io.Reader) -> List<Text> {
  var lines = List<Text>()
  while lines.size < most_at_once and (lines.is_empty() or input.buffered().has('\n')) {
    bytes = input.read_line() else break
    lines.push(bytes.utf8_lossy())
  }

  lines
}

fn run() {
  options = cli.parse<Options>("divider-recall", Env.args().map(word => word[..])) catch e {
    if e.reason is not :help { fail e }
    io.write_stdout(e.help.map(line => "{line}\n").join(""))
    return
  }

  play(options.seed else u64(Random.below(1_000_000)), options.hard)
}

fn main() -> u8 {
  // Lost output always exits with 1. Console can't report a failure, so nothing prints through it.
  claim never uses Console except [io.write_stdout]
  claim if io.write_stdout failed { result == 1 }

  run() catch e {
    return match e {
      cli.Error(mistake) => io.report(2, "divider-recall: {mistake} (see --help)")
      io.Error(reason) => io.report(1, "divider-recall: {reason}")
    }
  }

  0
}
