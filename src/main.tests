// These tests run the real main on a simulated machine. This file has the helpers and the plainest
// runs, and src/command/ has the rest, by subject.
import server/scenarios { CommandResult, run_command, write_file }

with scenarios

pub fn with_tool(scene: fn()) { scenarios.run(main, autostart: false, scene) }

// Runs `file job.txt` on some text.
pub fn run_file(text: [u8], options: Str = "") -> CommandResult {
  write_file("job.txt", text)
  run_command("file job.txt {options}")
}

// Expects the command to print just this report, and to exit with 0.
pub fn expect_report(command: Str, report: Str) {
  with_tool(() => {
    expect run_command(command) == CommandResult { stdout: "{report}\n" }
  })
}

// The same, for `file job.txt` with this text in the file.
pub fn expect_file_report(job: Str, options: Str, report: Str) {
  with_tool(() => {
    expect run_file(job, options) == CommandResult { stdout: "{report}\n" }
  })
}

pub fn east_and_west(cost: Int) -> Text {
  "both = join east west\neast = 1 cost=5\nwest = 2 cost={cost}\n"
}

test "each calculation prints its answer" {
  with_tool(() => {
    expect run_command("fibonacci 10").stdout.contains("answer:   55\n")
    expect run_command("queens 5").stdout.contains("answer:   10\n")
    expect run_command("primes 12").stdout.contains("answer:   2 3 5 7 11\n")
    expect run_command("primes 1").stdout.contains("answer:   none\n")
  })
}

test "one node computes each task once, and sends nothing" {
  expect_report(
    "queens 5 --nodes 1",
    """
      answer:   10
      ticks:    441
      steals:   0
      tasks:    221 needed, 221 computed
      salvaged: 0 tasks
      messages: 0 sent, 0 lost, 0 repeated
      """,
  )
}

test "an empty answer is printed as none" {
  expect_report(
    "primes 1",
    """
      answer:   none
      ticks:    1
      steals:   0
      tasks:    1 needed, 1 computed
      salvaged: 0 tasks
      messages: 3 sent, 0 lost, 0 repeated
      """,
  )
}
