// These tests run the real main on a simulated machine.
import server/scenarios { CommandResult, run_command, write_file }

with scenarios

fn with_tool(scene: fn()) { scenarios.run(main, autostart: false, scene) }

// Runs `file job.txt` on some text.
fn run_file(text: [u8], options: Str = "") -> CommandResult {
  write_file("job.txt", text)
  run_command("file job.txt {options}")
}

// Expects the command to print just this report, and to exit with 0.
fn expect_report(command: Str, report: Str) {
  with_tool(() => {
    expect run_command(command) == CommandResult { stdout: "{report}\n" }
  })
}

// The same, for `file job.txt` with this text in the file.
fn expect_file_report(job: Str, options: Str, report: Str) {
  with_tool(() => {
    expect run_file(job, options) == CommandResult { stdout: "{report}\n" }
  })
}

fn east_and_west(cost: Int) -> Text {
  "both = join east west\neast = 1 cost=5\nwest = 2 cost={cost}\n"
}

test "each calculation prints its answer" {
  with_tool(() => {
    expect run_command("fibonacci 10").stdout.contains("answer:   55\n")
    expect run_command("queens 5").stdout.contains("answer:   10\n")
    expect run_command("primes 12").stdout.contains("answer:   2 3 5 7 11\n")
    expect run_command("primes 1").stdout.contains("answer:   none\n")
  })
}

test "a calculation that can't be run is refused" {
  with_tool(() => {
    refused = run_command(each("", "fibonacci 93", "queens -1", "primes many", "squares 3"))
    expect refused.exit_code == 2 and refused.stdout == ""
  })
}

test "an option that's out of range is refused" {
  with_tool(() => {
    refused = run_command(
      "queens 4 {each("--nodes 0", "--delay 0", "--loss 101", "--repeats 101", "--crash 4@10", "--crash 1@9-5")}"
    )
    expect refused.exit_code == 2 and refused.stdout == ""
  })
}

test "the seed alone decides the run" {
  with_tool(() => {
    first = run_command("queens 5 --seed 7")
    expect first.stdout.contains("stole /1 from node 0\n")
    expect first == run_command("queens 5 --seed 7") and first != run_command("queens 5 --seed 8")
  })
}

test "there's no answer if every node dies for good" {
  with_tool(() => {
    expect run_command("queens 6 --nodes 2 --crash 0@1 --crash 1@5") == CommandResult {
      exit_code: 1,
      stdout: "tick 1: node 0 crashed\ntick 5: node 1 crashed\n",
      stderr: "salvage: no answer, since every node is dead for good\n",
    }
  })
}

test "the README's example: the first node dies, and its children's results are adopted" {
  expect_report(
    "primes 40 --nodes 3 --loss 10 --crash 0@40 --seed 2",
    """
      tick 4: node 1 stole /1 from node 0
      tick 4: node 2 stole /0/0 from node 0
      tick 40: node 0 crashed
      tick 65: node 2 stole /1/1/1/0 from node 1
      tick 86: node 2 advertised 1 result within /0/0 (19 tasks)
      tick 87: node 1 advertised 1 result within /1 (39 tasks)
      tick 111: node 1 restarted the original problem
      tick 111: node 1 adopted /1 (39 tasks)
      tick 111: node 1 adopted /0/0 (19 tasks)
      tick 115: node 2 stole /0/1/1 from node 1
      answer:   2 3 5 7 11 13 17 19 23 29 31 37
      ticks:    135
      steals:   4
      tasks:    79 needed, 98 computed
      salvaged: 58 tasks
      messages: 145 sent, 16 lost, 0 repeated
      """,
  )
}

test "every option reaches the simulation, and has its default" {
  chosen = Setup {
    calculation: :queens(5),
    node_count: 3,
    conditions: Conditions { max_delay: 7, loss: 20, repeats: 45 },
    outages: [Outage { node: 1, from: 30, until: 50 }, Outage { node: 2, from: 90 }],
    seed: -6,
  }

  usual = Setup {
    calculation: :queens(5),
    node_count: 4,
    conditions: Conditions { max_delay: 3, loss: 0, repeats: 0 },
    seed: 1,
  }

  options = "--nodes 3 --delay 7 --loss 20 --repeats 45 --crash 1@30-50 --crash 2@90 --seed -6"
  with_tool(() => {
    for (command, setup) in [("queens 5 {options}", chosen), ("queens 5", usual)] {
      summary = report.summarize(cluster.run(setup, _ => {}))
      expect run_command(command).stdout.ends_with(summary + "\n")
    }
  })
}

test "a result isn't thrown away because its sender came back" {
  expect_report(
    "primes 16 --nodes 2 --delay 9 --crash 1@36-37 --seed 2",
    """
      tick 6: node 1 stole /1 from node 0
      tick 36: node 1 crashed
      tick 37: node 1 came back, with its memory empty
      answer:   2 3 5 7 11 13
      ticks:    41
      steals:   1
      tasks:    31 needed, 31 computed
      salvaged: 0 tasks
      messages: 10 sent, 0 lost, 0 repeated
      """,
  )
}

test "too many nodes, or too long a delay, is refused" {
  (options, complaint) = each(
    ("1 --nodes 257", "--nodes must be 1 to 256"),
    ("1 --delay 1001", "--delay must be 1 to 1000"),
    ("10 --nodes 99999999999", "--nodes must be 1 to 256"),
    ("10 --delay 4294967295 --crash 0@3", "--delay must be 1 to 1000"),
  )

  with_tool(() => {
    expect run_command("fibonacci {options}")
      == CommandResult { exit_code: 2, stderr: "salvage: {complaint} (see --help)\n" }
  })
}

test "the most nodes give an answer" {
  expect_report(
    "fibonacci 1 --nodes 256",
    """
      answer:   1
      ticks:    1
      steals:   0
      tasks:    1 needed, 1 computed
      salvaged: 0 tasks
      messages: 255 sent, 0 lost, 0 repeated
      """,
  )
}

test "the longest delay gives an answer" {
  expect_report(
    "fibonacci 3 --nodes 1 --delay 1000 --crash 0@4-10",
    """
      tick 4: node 0 crashed
      tick 10: node 0 came back, with its memory empty
      tick 24010: node 0 restarted the original problem
      answer:   2
      ticks:    24,018
      steals:   0
      tasks:    5 needed, 6 computed
      salvaged: 0 tasks
      messages: 0 sent, 0 lost, 0 repeated
      """,
  )
}

table Ranged | low: Int | high: Int {
  nodes      | 1        | 256
  delay      | 1        | 1000
  loss       | 0        | 100
  repeats    | 0        | 100
}

test "any value of an option gives an answer, or is outside its range in --help and refused" (
  drawn: Int,
) {
  option = each(Ranged.all)
  range = "{option.low} to {option.high}"
  with_tool(() => {
    for value in [drawn, option.low - 1, option.low, option.high, option.high + 1] {
      run = run_command("fibonacci 1 --{option.name} {value}")
      if option.low <= value <= option.high {
        expect run.exit_code == 0 and run.stdout.starts_with("answer:   1\n")
      } else {
        complaint = "salvage: --{option.name} must be {range} (see --help)\n"
        expect run == CommandResult { exit_code: 2, stderr: complaint }
      }
    }

    help = run_command("--help").stdout
    expect help.lines().any(line => line.contains("--{option.name} ") and line.contains(range))
  })
}

test "a file's answer is printed, and its paths have names" {
  with_tool(() => {
    job = concat(["both = join east west # caf", [0xe9], "\neast = 1\nwest = sum east east"])
    run = run_file(job, "--nodes 2 --delay 1")
    expect run.exit_code == 0
    expect run.stdout.lines().first_items(3) == [
      "tick 3: node 1 stole /1:west from node 0",
      "tick 5: node 0 stole /1/1:east from node 1",
      "answer:   1 2",
    ]
  })
}

test "a file that can't be run is refused in one line that names it" {
  doubling = List.filled_by(70, n => "t{n} = sum t{n + 1} t{n + 1}\n").join("") + "t70 = 1\n"
  (text, complaint) = each(
    ("# Totals\nall = sum a b\na = 1\n\nb = join a b\n", "line 5: b is part of itself"),
    (doubling, "the total cost is above 10,000,000"),
    ("", "it has no definition"),
    ("all = sum a missing\na = 1\nspare = 2\na = 3\n", "line 4: a is already defined"),
  )

  with_tool(() => {
    expect run_file(text)
      == CommandResult { exit_code: 2, stderr: "salvage: job.txt: {complaint}\n" }
  })
}

test "a file that can't be read is refused" {
  with_tool(() => {
    expect run_command("file gone.txt")
      == CommandResult { exit_code: 2, stderr: "salvage: gone.txt: no such file or folder\n" }
  })
}

test "--help describes the file" {
  with_tool(() => {
    help = run_command("--help").stdout
    expect ["file PATH", "NAME = NUMBER", "join|sum|min|max", "cost=N"].all(
      words => help.contains(words)
    )
  })
}

test "a file with comments, tabs, CRLF and names that are used twice" {
  job = """
    # Nightly figures
    report = join low high sum days cost=4

    low = min days
    high\t=\tmax days\r
    sum = sum days tue_2  # Tuesday counts twice
    days = join mon tue_2 Mon cost=2
    mon = 30 cost=300
    tue_2 = -7
    Mon = 1000000000
    """
  expect_file_report(
    job,
    "--nodes 1",
    """
      answer:   -7 1000000000 1000000016 30 -7 1000000000
      ticks:    1,244
      steals:   0
      tasks:    21 needed, 21 computed
      salvaged: 0 tasks
      work:     1,224 needed, 1,224 spent, 0 salvaged
      messages: 0 sent, 0 lost, 0 repeated
      """,
  )
}

test "a crash loses the progress on a task" {
  expect_file_report(
    "solo = 7 cost=10\n",
    "--nodes 1 --delay 1 --crash 0@6-10",
    """
      tick 6: node 0 crashed
      tick 10: node 0 came back, with its memory empty
      tick 34: node 0 restarted the original problem
      answer:   7
      ticks:    43
      steals:   0
      tasks:    1 needed, 1 computed
      salvaged: 0 tasks
      work:     10 needed, 15 spent, 0 salvaged
      messages: 0 sent, 0 lost, 0 repeated
      """,
  )
}

test "a long task is stolen, and no work is wasted" {
  expect_file_report(
    east_and_west(100),
    "--nodes 2 --delay 1",
    """
      tick 3: node 1 stole /1:west from node 0
      answer:   1 2
      ticks:    103
      steals:   1
      tasks:    3 needed, 3 computed
      salvaged: 0 tasks
      work:     106 needed, 106 spent, 0 salvaged
      messages: 155 sent, 0 lost, 0 repeated
      """,
  )
}

test "an abandoned task is finished and advertised" {
  expect_file_report(
    east_and_west(28),
    "--nodes 2 --delay 1 --crash 0@10",
    """
      tick 3: node 1 stole /1:west from node 0
      tick 10: node 0 crashed
      tick 30: node 1 advertised 1 result within /1:west (1 task)
      tick 33: node 1 restarted the original problem
      tick 33: node 1 adopted /1:west (1 task)
      answer:   1 2
      ticks:    39
      steals:   1
      tasks:    3 needed, 4 computed
      salvaged: 1 task
      work:     34 needed, 39 spent, 28 salvaged
      messages: 27 sent, 0 lost, 0 repeated
      """,
  )
}

test "a node stops a task when its orphan arrives" {
  expect_file_report(
    east_and_west(100),
    "--nodes 2 --delay 1 --crash 0@10-11",
    """
      tick 3: node 1 stole /1:west from node 0
      tick 10: node 0 crashed
      tick 11: node 0 came back, with its memory empty
      tick 35: node 0 restarted the original problem
      tick 102: node 1 advertised 1 result within /1:west (1 task)
      tick 103: node 0 adopted /1:west (1 task)
      answer:   1 2
      ticks:    103
      steals:   1
      tasks:    3 needed, 4 computed
      salvaged: 1 task
      work:     106 needed, 172 spent, 100 salvaged
      messages: 120 sent, 0 lost, 0 repeated
      """,
  )
}

test "an abandoned task is adopted by the node that finishes it" {
  expect_file_report(
    east_and_west(100),
    "--nodes 2 --delay 1 --crash 0@10",
    """
      tick 3: node 1 stole /1:west from node 0
      tick 10: node 0 crashed
      tick 33: node 1 restarted the original problem
      tick 102: node 1 adopted /1:west (1 task)
      answer:   1 2
      ticks:    109
      steals:   1
      tasks:    3 needed, 4 computed
      salvaged: 1 task
      work:     106 needed, 111 spent, 100 salvaged
      messages: 62 sent, 0 lost, 0 repeated
      """,
  )
}

test "a node stops a task whose result the restarted parent has finished itself" {
  job = "all = join a b\na = 1 cost=300\nb = 2 cost=200\n"
  expect_file_report(
    job,
    "--nodes 3 --delay 1 --crash 0@100-101 --crash 0@150",
    """
      tick 3: node 1 stole /1:b from node 0
      tick 100: node 0 crashed
      tick 101: node 0 came back, with its memory empty
      tick 125: node 0 restarted the original problem
      tick 129: node 2 stole /1:b from node 0
      tick 150: node 0 crashed
      tick 173: node 1 restarted the original problem
      tick 202: node 1 adopted /1:b (1 task)
      answer:   1 2
      ticks:    504
      steals:   2
      tasks:    3 needed, 3 computed
      salvaged: 1 task
      work:     501 needed, 697 spent, 200 salvaged
      messages: 1,386 sent, 0 lost, 0 repeated
      """,
  )
}

test "a task that's just below --min-steal isn't lent" {
  expect_file_report(
    east_and_west(100),
    "--nodes 2 --delay 1 --min-steal 101",
    """
      answer:   1 2
      ticks:    108
      steals:   0
      tasks:    3 needed, 3 computed
      salvaged: 0 tasks
      work:     106 needed, 106 spent, 0 salvaged
      messages: 162 sent, 0 lost, 0 repeated
      """,
  )
}

test "a task of exactly --min-steal is lent, counting each use of its parts" {
  job = "all = join solo pair\nsolo = 1 cost=6\npair = sum half half cost=2\nhalf = 3 cost=19\n"
  expect_file_report(
    job,
    "--nodes 2 --delay 1 --min-steal 40",
    """
      tick 3: node 1 stole /1:pair from node 0
      answer:   1 6
      ticks:    45
      steals:   1
      tasks:    5 needed, 5 computed
      salvaged: 0 tasks
      work:     47 needed, 47 spent, 0 salvaged
      messages: 68 sent, 0 lost, 0 repeated
      """,
  )
}

test "a small task doesn't stop its larger sibling from being lent" {
  job = "all = join first tiny big\nfirst = 1 cost=30\ntiny = 2 cost=9\nbig = 3 cost=40\n"
  expect_file_report(
    job,
    "--nodes 2 --delay 1 --min-steal 10",
    """
      tick 3: node 1 stole /2:big from node 0
      answer:   1 2 3
      ticks:    43
      steals:   1
      tasks:    4 needed, 4 computed
      salvaged: 0 tasks
      work:     80 needed, 80 spent, 0 salvaged
      messages: 48 sent, 0 lost, 0 repeated
      """,
  )
}

test "a deeper task isn't lent until a small one that's shallower is out of the way" {
  job = """
    all = sum big tiny
    big = sum left right
    left = 1 cost=100
    right = 2 cost=100
    tiny = 3
    """
  expect_file_report(
    job,
    "--nodes 2 --delay 1 --min-steal 10",
    """
      tick 5: node 1 stole /0/0:left from node 0
      answer:   6
      ticks:    106
      steals:   1
      tasks:    5 needed, 5 computed
      salvaged: 0 tasks
      work:     203 needed, 203 spent, 0 salvaged
      messages: 112 sent, 0 lost, 0 repeated
      """,
  )
}

test "a node clears the way of several small tasks, one of which has parts" {
  job = """
    all = join big tiny duo
    big = join left right
    left = 1 cost=40
    right = 2 cost=60
    tiny = 3 cost=5
    duo = sum bit bit
    bit = 4 cost=2
    """
  expect_file_report(
    job,
    "--nodes 2 --delay 1 --min-steal 10",
    """
      tick 11: node 1 stole /0/1:right from node 0
      answer:   1 2 3 8
      ticks:    72
      steals:   1
      tasks:    8 needed, 8 computed
      salvaged: 0 tasks
      work:     112 needed, 112 spent, 0 salvaged
      messages: 88 sent, 0 lost, 0 repeated
      """,
  )
}

test "the original problem is restarted whatever its size" {
  expect_file_report(
    east_and_west(100),
    "--nodes 2 --delay 1 --min-steal 10000000 --crash 0@10",
    """
      tick 10: node 0 crashed
      tick 33: node 1 restarted the original problem
      answer:   1 2
      ticks:    140
      steals:   0
      tasks:    3 needed, 4 computed
      salvaged: 0 tasks
      work:     106 needed, 113 spent, 0 salvaged
      messages: 86 sent, 0 lost, 0 repeated
      """,
  )
}

test "small results are advertised and adopted, and a thief lends no small part" {
  job = "all = join solo trio\nsolo = 1 cost=60\ntrio = sum part part part\npart = 5 cost=10\n"
  expect_file_report(
    job,
    "--nodes 2 --delay 1 --min-steal 31 --crash 0@28-29",
    """
      tick 3: node 1 stole /1:trio from node 0
      tick 28: node 0 crashed
      tick 29: node 0 came back, with its memory empty
      tick 30: node 1 advertised 2 results within /1:trio (2 tasks)
      tick 35: node 1 advertised 1 result within /1/2:part (1 task)
      tick 53: node 0 restarted the original problem
      tick 56: node 1 stole /1:trio from node 0
      tick 56: node 1 adopted /1/0:part, /1/1:part, /1/2:part (3 tasks)
      answer:   1 15
      ticks:    114
      steals:   2
      tasks:    6 needed, 6 computed
      salvaged: 3 tasks
      work:     92 needed, 118 spent, 30 salvaged
      messages: 173 sent, 0 lost, 0 repeated
      """,
  )
}

test "--min-steal 1 changes nothing, and the highest value stops all stealing" {
  job = "all = join pair pair\npair = sum one one one one\none = 1\n"
  options = each("--delay 1", "--nodes 3 --delay 1 --loss 20 --repeats 50 --crash 0@6-9")
  with_tool(() => {
    usual = run_file(job, options)
    expect usual.stdout.contains(":one from node")
    expect run_file(job, "{options} --min-steal 1") == usual
    expect run_command("--min-steal 10000000 file job.txt {options}").stdout.contains("steals:   0")
  })
}

test "--min-steal is refused if it's out of range" {
  value = each("0", "-1", "10000001")
  complaint = "salvage: --min-steal must be 1 to 10000000 (see --help)\n"
  with_tool(() => {
    expect run_file(east_and_west(100), "--min-steal {value}")
      == CommandResult { exit_code: 2, stderr: complaint }
  })
}

test "--min-steal is refused with a built-in calculation, at any value" {
  command = "{each("fibonacci 10", "queens 4", "primes 9")} --min-steal {each(1, 2, 10_000_000)}"
  complaint = "salvage: --min-steal is only for a file (see --help)\n"
  with_tool(() => {
    expect run_command(command) == CommandResult { exit_code: 2, stderr: complaint }
  })
}

test "--help describes --min-steal" {
  with_tool(() => {
    help = run_command(each("--help", "file --help")).stdout
    expect ["--min-steal N", "1 to 10000000", "1 by default.", "size is"].all(
      words => help.contains(words)
    )
  })
}

// Crashes a node at each of these ticks, for one tick.
fn brief_crashes(node: Int, ticks: [Int]) -> Text {
  ticks.map(tick => "--crash {node}@{tick}-{tick + 1}").join(" ")
}

test "a node that keeps crashing doesn't hold up the answer" {
  crashes = brief_crashes(0, List.filled_by(1000, index => 60 * (index + 1)))
  with_tool(() => {
    report = run_command("fibonacci 10 {crashes}").stdout
    ticks = report.lines().filter_map(line => line.strip_prefix("ticks:")?.trim().replace(",", ""))
    expect report.contains("answer:   55\n") and ticks[0].to_int() is some(taken) and taken < 400
  })
}

test "a node that has crashed twice leaves the restart to one that hasn't" {
  job = "both = join east west\neast = 1 cost=50\nwest = 2 cost=100\n"
  crashes = brief_crashes(0, List.filled_by(12, index => 20 * (index + 1)))
  expect_file_report(
    job,
    "--nodes 2 --delay 1 {crashes}",
    """
      tick 3: node 1 stole /1:west from node 0
      tick 20: node 0 crashed
      tick 21: node 0 came back, with its memory empty
      tick 40: node 0 crashed
      tick 41: node 0 came back, with its memory empty
      tick 43: node 1 restarted the original problem
      tick 45: node 0 stole /0:east from node 1
      tick 60: node 0 crashed
      tick 61: node 0 came back, with its memory empty
      tick 80: node 0 crashed
      tick 81: node 0 came back, with its memory empty
      tick 83: node 1 took back /0:east, with no word of it from node 0
      tick 85: node 0 stole /0:east from node 1
      tick 100: node 0 crashed
      tick 101: node 0 came back, with its memory empty
      tick 102: node 1 adopted /1:west (1 task)
      tick 120: node 0 crashed
      tick 121: node 0 came back, with its memory empty
      tick 123: node 1 took back /0:east, with no word of it from node 0
      tick 140: node 0 crashed
      tick 141: node 0 came back, with its memory empty
      tick 160: node 0 crashed
      tick 161: node 0 came back, with its memory empty
      answer:   1 2
      ticks:    174
      steals:   3
      tasks:    3 needed, 3 computed
      salvaged: 1 task
      work:     151 needed, 199 spent, 100 salvaged
      messages: 249 sent, 0 lost, 0 repeated
      """,
  )
}

test "the lower node restarts the original problem until it has crashed more often" {
  crashes = "{brief_crashes(1, [2, 5, 8])} {brief_crashes(0, [12, 50, 100, 140, 180, 220])}"
  expect_file_report(
    "solo = 7 cost=60\n",
    "--nodes 2 --delay 1 {crashes}",
    """
      tick 2: node 1 crashed
      tick 3: node 1 came back, with its memory empty
      tick 5: node 1 crashed
      tick 6: node 1 came back, with its memory empty
      tick 8: node 1 crashed
      tick 9: node 1 came back, with its memory empty
      tick 12: node 0 crashed
      tick 13: node 0 came back, with its memory empty
      tick 37: node 0 restarted the original problem
      tick 50: node 0 crashed
      tick 51: node 0 came back, with its memory empty
      tick 75: node 0 restarted the original problem
      tick 100: node 0 crashed
      tick 101: node 0 came back, with its memory empty
      tick 125: node 0 restarted the original problem
      tick 140: node 0 crashed
      tick 141: node 0 came back, with its memory empty
      tick 163: node 1 restarted the original problem
      tick 180: node 0 crashed
      tick 181: node 0 came back, with its memory empty
      tick 220: node 0 crashed
      tick 221: node 0 came back, with its memory empty
      answer:   7
      ticks:    222
      steals:   0
      tasks:    1 needed, 1 computed
      salvaged: 0 tasks
      work:     60 needed, 124 spent, 0 salvaged
      messages: 371 sent, 0 lost, 0 repeated
      """,
  )
}

test "one node computes each task once, and sends nothing" {
  expect_report(
    "queens 5 --nodes 1",
    """
      answer:   10
      ticks:    441
      steals:   0
      tasks:    221 needed, 221 computed
      salvaged: 0 tasks
      messages: 0 sent, 0 lost, 0 repeated
      """,
  )
}

test "an empty answer is printed as none" {
  expect_report(
    "primes 1",
    """
      answer:   none
      ticks:    1
      steals:   0
      tasks:    1 needed, 1 computed
      salvaged: 0 tasks
      messages: 3 sent, 0 lost, 0 repeated
      """,
  )
}

test "the answer arrives though every message is lost" {
  expect_file_report(
    east_and_west(100),
    "--nodes 2 --delay 1 --loss 100",
    """
      tick 25: node 1 restarted the original problem
      answer:   1 2
      ticks:    108
      steals:   0
      tasks:    3 needed, 4 computed
      salvaged: 0 tasks
      work:     106 needed, 188 spent, 0 salvaged
      messages: 116 sent, 116 lost, 0 repeated
      """,
  )
}

test "crashes may overlap, and one that's set for after the answer doesn't happen" {
  expect_file_report(
    east_and_west(100),
    "--nodes 2 --delay 1 --crash 0@10-14 --crash 0@12-18 --crash 1@500",
    """
      tick 3: node 1 stole /1:west from node 0
      tick 10: node 0 crashed
      tick 18: node 0 came back, with its memory empty
      tick 42: node 0 restarted the original problem
      tick 102: node 1 advertised 1 result within /1:west (1 task)
      tick 103: node 0 adopted /1:west (1 task)
      answer:   1 2
      ticks:    103
      steals:   1
      tasks:    3 needed, 4 computed
      salvaged: 1 task
      work:     106 needed, 165 spent, 100 salvaged
      messages: 117 sent, 0 lost, 0 repeated
      """,
  )
}

test "there's no answer if the node that restarted the original problem dies too" {
  events = """
    tick 3: node 1 stole /1:west from node 0
    tick 10: node 0 crashed
    tick 33: node 1 restarted the original problem
    tick 40: node 1 crashed
    """
  with_tool(() => {
    expect run_file(east_and_west(100), "--nodes 2 --delay 1 --crash 0@10 --crash 1@40")
      == CommandResult {
        exit_code: 1,
        stdout: events + "\n",
        stderr: "salvage: no answer, since every node is dead for good\n",
      }
  })
}

test "a node that restarted the original problem in vain leaves it to the one that has it" {
  expect_report(
    "primes 30 --nodes 3 --delay 1 --loss 70 --repeats 30 --seed 107",
    """
      tick 17: node 2 stole /1 from node 0
      tick 25: node 1 restarted the original problem
      tick 35: node 1 left the original problem to node 0
      tick 35: node 1 advertised 3 results within / (3 tasks)
      tick 37: node 1 stole /1/0/1/1/1 from node 2
      tick 40: node 0 took back /0/1, with no word of it from node 2
      tick 44: node 2 took back /1/1, with no word of it from node 1
      tick 46: node 1 stole /0/1/1 from node 0
      tick 57: node 2 advertised 6 results within /1 (14 tasks)
      tick 81: node 0 took back /1, with no word of it from node 2
      tick 82: node 0 adopted /1/0/0 (5 tasks)
      tick 83: node 0 adopted /1/0/1/0 (3 tasks)
      tick 84: node 0 adopted /1/0/1/1/1 (1 task)
      tick 108: node 0 took back /1/1, with no word of it from node 2
      tick 109: node 0 adopted /1/1/0/0 (3 tasks)
      tick 110: node 0 adopted /1/1/0/1/0, /1/1/0/1/1 (2 tasks)
      tick 146: node 0 took back /1/1/1/1/1, with no word of it from node 2
      answer:   2 3 5 7 11 13 17 19 23 29
      ticks:    152
      steals:   3
      tasks:    59 needed, 62 computed
      salvaged: 14 tasks
      messages: 680 sent, 468 lost, 60 repeated
      """,
  )
}

test "the README's pause: two nodes that have fallen into step find the answer in the end" {
  expect_report(
    "fibonacci 6 --nodes 2 --delay 1 --repeats 100 --crash 0@27-33",
    """
      tick 3: node 1 stole /1 from node 0
      tick 22: node 1 stole /0/0/1 from node 0
      tick 25: node 0 stole /0/0/1/1 from node 1
      tick 27: node 0 crashed
      tick 33: node 0 came back, with its memory empty
      tick 33: node 0 advertised 1 result within /0/0/1 (3 tasks)
      tick 34: node 1 advertised 1 result within /1 (9 tasks)
      tick 34: node 1 advertised 1 result within /0/0/1 (3 tasks)
      tick 57: node 0 restarted the original problem
      tick 57: node 0 adopted /1 (9 tasks)
      tick 59: node 1 stole /0/0 from node 0
      tick 59: node 1 adopted /0/0/1 (3 tasks)
      answer:   8
      ticks:    2,071
      steals:   4
      tasks:    25 needed, 35 computed
      salvaged: 12 tasks
      messages: 8,128 sent, 0 lost, 8,128 repeated
      """,
  )
}
