// Runs with crashes and lost messages, and which node restarts the original problem.
import server/scenarios { CommandResult, run_command }
import ../main { east_and_west, expect_file_report, expect_report, run_file, with_tool }

with scenarios

test "a crash loses the progress on a task" {
  expect_file_report(
    "solo = 7 cost=10\n",
    "--nodes 1 --delay 1 --crash 0@6-10",
    """
      tick 6: node 0 crashed
      tick 10: node 0 came back, with its memory empty
      tick 34: node 0 restarted the original problem
      answer:   7
      ticks:    43
      steals:   0
      tasks:    1 needed, 1 computed
      salvaged: 0 tasks
      work:     10 needed, 15 spent, 0 salvaged
      messages: 0 sent, 0 lost, 0 repeated
      """,
  )
}

test "crashes may overlap, and one that's set for after the answer doesn't happen" {
  expect_file_report(
    east_and_west(100),
    "--nodes 2 --delay 1 --crash 0@10-14 --crash 0@12-18 --crash 1@500",
    """
      tick 3: node 1 stole /1:west from node 0
      tick 10: node 0 crashed
      tick 18: node 0 came back, with its memory empty
      tick 42: node 0 restarted the original problem
      tick 102: node 1 advertised 1 result within /1:west (1 task)
      tick 103: node 0 adopted /1:west (1 task)
      answer:   1 2
      ticks:    103
      steals:   1
      tasks:    3 needed, 4 computed
      salvaged: 1 task
      work:     106 needed, 165 spent, 100 salvaged
      messages: 117 sent, 0 lost, 0 repeated
      """,
  )
}

test "a result isn't thrown away because its sender came back" {
  expect_report(
    "primes 16 --nodes 2 --delay 9 --crash 1@36-37 --seed 2",
    """
      tick 6: node 1 stole /1 from node 0
      tick 36: node 1 crashed
      tick 37: node 1 came back, with its memory empty
      answer:   2 3 5 7 11 13
      ticks:    41
      steals:   1
      tasks:    31 needed, 31 computed
      salvaged: 0 tasks
      messages: 10 sent, 0 lost, 0 repeated
      """,
  )
}

test "the answer arrives though every message is lost" {
  expect_file_report(
    east_and_west(100),
    "--nodes 2 --delay 1 --loss 100",
    """
      tick 25: node 1 restarted the original problem
      answer:   1 2
      ticks:    108
      steals:   0
      tasks:    3 needed, 4 computed
      salvaged: 0 tasks
      work:     106 needed, 188 spent, 0 salvaged
      messages: 116 sent, 116 lost, 0 repeated
      """,
  )
}

test "there's no answer if every node dies for good" {
  with_tool(() => {
    expect run_command("queens 6 --nodes 2 --crash 0@1 --crash 1@5") == CommandResult {
      exit_code: 1,
      stdout: "tick 1: node 0 crashed\ntick 5: node 1 crashed\n",
      stderr: "salvage: no answer, since every node is dead for good\n",
    }
  })
}

test "there's no answer if the node that restarted the original problem dies too" {
  events = """
    tick 3: node 1 stole /1:west from node 0
    tick 10: node 0 crashed
    tick 33: node 1 restarted the original problem
    tick 40: node 1 crashed
    """
  with_tool(() => {
    expect run_file(east_and_west(100), "--nodes 2 --delay 1 --crash 0@10 --crash 1@40")
      == CommandResult {
        exit_code: 1,
        stdout: events + "\n",
        stderr: "salvage: no answer, since every node is dead for good\n",
      }
  })
}

test "a node that restarted the original problem in vain leaves it to the one that has it" {
  expect_report(
    "primes 30 --nodes 3 --delay 1 --loss 70 --repeats 30 --seed 107",
    """
      tick 17: node 2 stole /1 from node 0
      tick 25: node 1 restarted the original problem
      tick 35: node 1 left the original problem to node 0
      tick 35: node 1 advertised 3 results within / (3 tasks)
      tick 37: node 1 stole /1/0/1/1/1 from node 2
      tick 40: node 0 took back /0/1, with no word of it from node 2
      tick 44: node 2 took back /1/1, with no word of it from node 1
      tick 46: node 1 stole /0/1/1 from node 0
      tick 57: node 2 advertised 6 results within /1 (14 tasks)
      tick 81: node 0 took back /1, with no word of it from node 2
      tick 82: node 0 adopted /1/0/0 (5 tasks)
      tick 83: node 0 adopted /1/0/1/0 (3 tasks)
      tick 84: node 0 adopted /1/0/1/1/1 (1 task)
      tick 108: node 0 took back /1/1, with no word of it from node 2
      tick 109: node 0 adopted /1/1/0/0 (3 tasks)
      tick 110: node 0 adopted /1/1/0/1/0, /1/1/0/1/1 (2 tasks)
      tick 146: node 0 took back /1/1/1/1/1, with no word of it from node 2
      answer:   2 3 5 7 11 13 17 19 23 29
      ticks:    152
      steals:   3
      tasks:    59 needed, 62 computed
      salvaged: 14 tasks
      messages: 680 sent, 468 lost, 60 repeated
      """,
  )
}

// Crashes a node at each of these ticks, for one tick.
fn brief_crashes(node: Int, ticks: [Int]) -> Text {
  ticks.map(tick => "--crash {node}@{tick}-{tick + 1}").join(" ")
}

test "a node that keeps crashing doesn't hold up the answer" {
  crashes = brief_crashes(0, List.filled_by(1000, index => 60 * (index + 1)))
  with_tool(() => {
    report = run_command("fibonacci 10 {crashes}").stdout
    ticks = report.lines().filter_map(line => line.strip_prefix("ticks:")?.trim().replace(",", ""))
    expect report.contains("answer:   55\n") and ticks[0].to_int() is some(taken) and taken < 400
  })
}

test "a node that has crashed twice leaves the restart to one that hasn't" {
  job = "both = join east west\neast = 1 cost=50\nwest = 2 cost=100\n"
  crashes = brief_crashes(0, List.filled_by(12, index => 20 * (index + 1)))
  expect_file_report(
    job,
    "--nodes 2 --delay 1 {crashes}",
    """
      tick 3: node 1 stole /1:west from node 0
      tick 20: node 0 crashed
      tick 21: node 0 came back, with its memory empty
      tick 40: node 0 crashed
      tick 41: node 0 came back, with its memory empty
      tick 43: node 1 restarted the original problem
      tick 45: node 0 stole /0:east from node 1
      tick 60: node 0 crashed
      tick 61: node 0 came back, with its memory empty
      tick 80: node 0 crashed
      tick 81: node 0 came back, with its memory empty
      tick 83: node 1 took back /0:east, with no word of it from node 0
      tick 85: node 0 stole /0:east from node 1
      tick 100: node 0 crashed
      tick 101: node 0 came back, with its memory empty
      tick 102: node 1 adopted /1:west (1 task)
      tick 120: node 0 crashed
      tick 121: node 0 came back, with its memory empty
      tick 123: node 1 took back /0:east, with no word of it from node 0
      tick 140: node 0 crashed
      tick 141: node 0 came back, with its memory empty
      tick 160: node 0 crashed
      tick 161: node 0 came back, with its memory empty
      answer:   1 2
      ticks:    174
      steals:   3
      tasks:    3 needed, 3 computed
      salvaged: 1 task
      work:     151 needed, 199 spent, 100 salvaged
      messages: 249 sent, 0 lost, 0 repeated
      """,
  )
}

test "the lower node restarts the original problem until it has crashed more often" {
  crashes = "{brief_crashes(1, [2, 5, 8])} {brief_crashes(0, [12, 50, 100, 140, 180, 220])}"
  expect_file_report(
    "solo = 7 cost=60\n",
    "--nodes 2 --delay 1 {crashes}",
    """
      tick 2: node 1 crashed
      tick 3: node 1 came back, with its memory empty
      tick 5: node 1 crashed
      tick 6: node 1 came back, with its memory empty
      tick 8: node 1 crashed
      tick 9: node 1 came back, with its memory empty
      tick 12: node 0 crashed
      tick 13: node 0 came back, with its memory empty
      tick 37: node 0 restarted the original problem
      tick 50: node 0 crashed
      tick 51: node 0 came back, with its memory empty
      tick 75: node 0 restarted the original problem
      tick 100: node 0 crashed
      tick 101: node 0 came back, with its memory empty
      tick 125: node 0 restarted the original problem
      tick 140: node 0 crashed
      tick 141: node 0 came back, with its memory empty
      tick 163: node 1 restarted the original problem
      tick 180: node 0 crashed
      tick 181: node 0 came back, with its memory empty
      tick 220: node 0 crashed
      tick 221: node 0 came back, with its memory empty
      answer:   7
      ticks:    222
      steals:   0
      tasks:    1 needed, 1 computed
      salvaged: 0 tasks
      work:     60 needed, 124 spent, 0 salvaged
      messages: 371 sent, 0 lost, 0 repeated
      """,
  )
}

test "the README's pause: two nodes that have fallen into step find the answer in the end" {
  expect_report(
    "fibonacci 6 --nodes 2 --delay 1 --repeats 100 --crash 0@27-33",
    """
      tick 3: node 1 stole /1 from node 0
      tick 22: node 1 stole /0/0/1 from node 0
      tick 25: node 0 stole /0/0/1/1 from node 1
      tick 27: node 0 crashed
      tick 33: node 0 came back, with its memory empty
      tick 33: node 0 advertised 1 result within /0/0/1 (3 tasks)
      tick 34: node 1 advertised 1 result within /1 (9 tasks)
      tick 34: node 1 advertised 1 result within /0/0/1 (3 tasks)
      tick 57: node 0 restarted the original problem
      tick 57: node 0 adopted /1 (9 tasks)
      tick 59: node 1 stole /0/0 from node 0
      tick 59: node 1 adopted /0/0/1 (3 tasks)
      answer:   8
      ticks:    2,071
      steals:   4
      tasks:    25 needed, 35 computed
      salvaged: 12 tasks
      messages: 8,128 sent, 0 lost, 8,128 repeated
      """,
  )
}
