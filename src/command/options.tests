// The command line: its defaults, its limits and what it refuses.
import server/scenarios { CommandResult, run_command }
import ../cluster { Setup }
import ../main { expect_report, with_tool }
import ../network { Conditions }
import ../outage { Outage }
import ../report

with scenarios

test "every option reaches the simulation, and has its default" {
  chosen = Setup {
    calculation: :queens(5),
    node_count: 3,
    conditions: Conditions { max_delay: 7, loss: 20, repeats: 45 },
    outages: [Outage { node: 1, from: 30, until: 50 }, Outage { node: 2, from: 90 }],
    seed: -6,
  }

  usual = Setup {
    calculation: :queens(5),
    node_count: 4,
    conditions: Conditions { max_delay: 3, loss: 0, repeats: 0 },
    seed: 1,
  }

  options = "--nodes 3 --delay 7 --loss 20 --repeats 45 --crash 1@30-50 --crash 2@90 --seed -6"
  with_tool(() => {
    for (command, setup) in [("queens 5 {options}", chosen), ("queens 5", usual)] {
      summary = report.summarize(cluster.run(setup, _ => {}))
      expect run_command(command).stdout.ends_with(summary + "\n")
    }
  })
}

test "the seed alone decides the run" {
  with_tool(() => {
    first = run_command("queens 5 --seed 7")
    expect first.stdout.contains("stole /1 from node 0\n")
    expect first == run_command("queens 5 --seed 7") and first != run_command("queens 5 --seed 8")
  })
}

test "a calculation that can't be run is refused" {
  with_tool(() => {
    refused = run_command(each("", "fibonacci 93", "queens -1", "primes many", "squares 3"))
    expect refused.exit_code == 2 and refused.stdout == ""
  })
}

test "an option that's out of range is refused" {
  with_tool(() => {
    refused = run_command(
      "queens 4 {each("--nodes 0", "--delay 0", "--loss 101", "--repeats 101", "--crash 4@10", "--crash 1@9-5")}"
    )
    expect refused.exit_code == 2 and refused.stdout == ""
  })
}

test "too many nodes, or too long a delay, is refused" {
  (options, complaint) = each(
    ("1 --nodes 257", "--nodes must be 1 to 256"),
    ("1 --delay 1001", "--delay must be 1 to 1000"),
    ("10 --nodes 99999999999", "--nodes must be 1 to 256"),
    ("10 --delay 4294967295 --crash 0@3", "--delay must be 1 to 1000"),
  )

  with_tool(() => {
    expect run_command("fibonacci {options}")
      == CommandResult { exit_code: 2, stderr: "salvage: {complaint} (see --help)\n" }
  })
}

test "the most nodes give an answer" {
  expect_report(
    "fibonacci 1 --nodes 256",
    """
      answer:   1
      ticks:    1
      steals:   0
      tasks:    1 needed, 1 computed
      salvaged: 0 tasks
      messages: 255 sent, 0 lost, 0 repeated
      """,
  )
}

test "the longest delay gives an answer" {
  expect_report(
    "fibonacci 3 --nodes 1 --delay 1000 --crash 0@4-10",
    """
      tick 4: node 0 crashed
      tick 10: node 0 came back, with its memory empty
      tick 24010: node 0 restarted the original problem
      answer:   2
      ticks:    24,018
      steals:   0
      tasks:    5 needed, 6 computed
      salvaged: 0 tasks
      messages: 0 sent, 0 lost, 0 repeated
      """,
  )
}

table Ranged | low: Int | high: Int {
  nodes      | 1        | 256
  delay      | 1        | 1000
  loss       | 0        | 100
  repeats    | 0        | 100
}

test "any value of an option gives an answer, or is outside its range in --help and refused" (
  drawn: Int,
) {
  option = each(Ranged.all)
  range = "{option.low} to {option.high}"
  with_tool(() => {
    for value in [drawn, option.low - 1, option.low, option.high, option.high + 1] {
      run = run_command("fibonacci 1 --{option.name} {value}")
      if option.low <= value <= option.high {
        expect run.exit_code == 0 and run.stdout.starts_with("answer:   1\n")
      } else {
        complaint = "salvage: --{option.name} must be {range} (see --help)\n"
        expect run == CommandResult { exit_code: 2, stderr: complaint }
      }
    }

    help = run_command("--help").stdout
    expect help.lines().any(line => line.contains("--{option.name} ") and line.contains(range))
  })
}
