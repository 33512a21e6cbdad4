// These run the real main on a simulated machine. Whole games at full size are in test/.
import server/scenarios { run_command }

test "a bad option is refused before the game starts" with scenarios {
  scenarios.run(main, autostart: false, () => {
    for arguments in ["--seed x", "--seed -1", "--seed 18446744073709551616", "extra"] {
      outcome = run_command(arguments)
      expect outcome.exit_code == 2 and outcome.stdout == "" and outcome.stderr != ""
    }

    expect run_command("--help").stdout.contains("--seed")
    expect run_command("--help").stdout.contains("--hard")
  })
}
