// These run the real main on a simulated machine. Whole games at full size are in test/.
import server/scenarios { run_command }

test "a bad option is refused before the game starts" with scenarios {
  scenarios.run(main, autostart: false, () => {
    for arguments in ["--seed x", "--seed -1", "--seed 18446744073709551616", "extra"] {
      outcome = run_command(arguments)
      expect outcome.exit_code == 2 and outcome.stdout == "" and outcome.stderr != ""
    }
  })
}

test "a seed that's too large is refused by name, and no move is played" with scenarios {
  scenarios.run(main, autostart: false, () => {
    outcome = run_command("--seed 18446744073709551616", input: "board\n")
    expect outcome.exit_code == 2 and outcome.stdout == "" and outcome.stderr.contains("seed")
  })
}

const usage = """
  usage: divider-recall [options]
  Craft rare divisions to expose the blank cells in a divider's table before the chip ships.
    --seed N  which chip to test. The same seed and moves replay the same game
    --hard    a hard game: a jig limits the dividends, and failures hide answers
    -h, --help

  """

test "asking for help prints the usage, and starts no game" with scenarios {
  scenarios.run(main, autostart: false, () => {
    for arguments in ["--help", "-h", "--hard --help", "--hard -h", "--seed x -h"] {
      outcome = run_command(arguments)
      expect outcome.exit_code == 0 and outcome.stdout == usage and outcome.stderr == ""
    }
  })
}
