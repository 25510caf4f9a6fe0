// These tests run the real main on a simulated machine.
import server/scenarios { CommandResult, run_command }

fn with_tool(scene: fn()) { scenarios.run(main, autostart: false, scene) }

test "each calculation prints its answer" with scenarios {
  with_tool(() => {
    expect run_command("fibonacci 10") == CommandResult { stdout: "answer: 55\n" }
    expect run_command("queens 5") == CommandResult { stdout: "answer: 10\n" }
    expect run_command("primes 12") == CommandResult { stdout: "answer: 2 3 5 7 11\n" }
  })
}

test "a calculation that can't be run is refused" with scenarios {
  with_tool(() => {
    refused = run_command(each("", "fibonacci 93", "queens -1", "primes many", "squares 3"))
    expect refused.exit_code == 2 and refused.stdout == ""
  })
}
