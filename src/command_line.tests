// These tests run the real main on a simulated machine, which main.tests's fakes would displace.
import server/scenarios { CommandResult, run_command }
import ./main

test "--help says what the program is" with scenarios {
  scenarios.run(main.main, autostart: false, () => {
    expect run_command("--help") == CommandResult {
      stdout: """
        usage: cider
        Pedal a cider mill at a harvest fair. The first screen explains the keys.
          -h, --help

        """,
    }
  })
}

test "an operand is refused" with scenarios {
  scenarios.run(main.main, autostart: false, () => {
    expect run_command("extra") == CommandResult {
      exit_code: 2,
      stderr: "cider: it doesn't take any operands (see --help)\n",
    }
  })
}
