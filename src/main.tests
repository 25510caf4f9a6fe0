// These tests run the real main on a simulated machine.
import server/scenarios { CommandResult, run_command }

fn with_tool(scene: fn()) { scenarios.run(main, autostart: false, scene) }

test "each calculation prints its answer" with scenarios {
  with_tool(() => {
    expect run_command("fibonacci 10").stdout.contains("answer:   55\n")
    expect run_command("queens 5").stdout.contains("answer:   10\n")
    expect run_command("primes 12").stdout.contains("answer:   2 3 5 7 11\n")
    expect run_command("primes 1").stdout.contains("answer:   none\n")
  })
}

test "a calculation that can't be run is refused" with scenarios {
  with_tool(() => {
    refused = run_command(each("", "fibonacci 93", "queens -1", "primes many", "squares 3"))
    expect refused.exit_code == 2 and refused.stdout == ""
  })
}

test "an option that's out of range is refused" with scenarios {
  with_tool(() => {
    refused = run_command(
      "queens 4 {each("--nodes 0", "--delay 0", "--loss 101", "--repeats 101", "--crash 4@10", "--crash 1@9-5")}"
    )
    expect refused.exit_code == 2 and refused.stdout == ""
  })
}

test "the seed alone decides the run" with scenarios {
  with_tool(() => {
    first = run_command("queens 5 --seed 7")
    expect first.stdout.contains("stole /1 from node 0\n")
    expect first == run_command("queens 5 --seed 7") and first != run_command("queens 5 --seed 8")
  })
}

test "there's no answer if every node dies for good" with scenarios {
  with_tool(() => {
    expect run_command("queens 6 --nodes 2 --crash 0@1 --crash 1@5") == CommandResult {
      exit_code: 1,
      stdout: "tick 1: node 0 crashed\ntick 5: node 1 crashed\n",
      stderr: "salvage: no answer, since every node is dead for good\n",
    }
  })
}
