// Runs with --min-steal, and the values of it that are refused.
import server/scenarios { CommandResult, run_command }
import ../main { east_and_west, expect_file_report, run_file, with_tool }

with scenarios

test "a task that's just below --min-steal isn't lent" {
  expect_file_report(
    east_and_west(100),
    "--nodes 2 --delay 1 --min-steal 101",
    """
      answer:   1 2
      ticks:    108
      steals:   0
      tasks:    3 needed, 3 computed
      salvaged: 0 tasks
      work:     106 needed, 106 spent, 0 salvaged
      messages: 162 sent, 0 lost, 0 repeated
      """,
  )
}

test "a task of exactly --min-steal is lent, counting each use of its parts" {
  job = "all = join solo pair\nsolo = 1 cost=6\npair = sum half half cost=2\nhalf = 3 cost=19\n"
  expect_file_report(
    job,
    "--nodes 2 --delay 1 --min-steal 40",
    """
      tick 3: node 1 stole /1:pair from node 0
      answer:   1 6
      ticks:    45
      steals:   1
      tasks:    5 needed, 5 computed
      salvaged: 0 tasks
      work:     47 needed, 47 spent, 0 salvaged
      messages: 68 sent, 0 lost, 0 repeated
      """,
  )
}

test "a small task doesn't stop its larger sibling from being lent" {
  job = "all = join first tiny big\nfirst = 1 cost=30\ntiny = 2 cost=9\nbig = 3 cost=40\n"
  expect_file_report(
    job,
    "--nodes 2 --delay 1 --min-steal 10",
    """
      tick 3: node 1 stole /2:big from node 0
      answer:   1 2 3
      ticks:    43
      steals:   1
      tasks:    4 needed, 4 computed
      salvaged: 0 tasks
      work:     80 needed, 80 spent, 0 salvaged
      messages: 48 sent, 0 lost, 0 repeated
      """,
  )
}

test "a deeper task isn't lent until a small one that's shallower is out of the way" {
  job = """
    all = sum big tiny
    big = sum left right
    left = 1 cost=100
    right = 2 cost=100
    tiny = 3
    """
  expect_file_report(
    job,
    "--nodes 2 --delay 1 --min-steal 10",
    """
      tick 5: node 1 stole /0/0:left from node 0
      answer:   6
      ticks:    106
      steals:   1
      tasks:    5 needed, 5 computed
      salvaged: 0 tasks
      work:     203 needed, 203 spent, 0 salvaged
      messages: 112 sent, 0 lost, 0 repeated
      """,
  )
}

test "a node clears the way of several small tasks, one of which has parts" {
  job = """
    all = join big tiny duo
    big = join left right
    left = 1 cost=40
    right = 2 cost=60
    tiny = 3 cost=5
    duo = sum bit bit
    bit = 4 cost=2
    """
  expect_file_report(
    job,
    "--nodes 2 --delay 1 --min-steal 10",
    """
      tick 11: node 1 stole /0/1:right from node 0
      answer:   1 2 3 8
      ticks:    72
      steals:   1
      tasks:    8 needed, 8 computed
      salvaged: 0 tasks
      work:     112 needed, 112 spent, 0 salvaged
      messages: 88 sent, 0 lost, 0 repeated
      """,
  )
}

test "the original problem is restarted whatever its size" {
  expect_file_report(
    east_and_west(100),
    "--nodes 2 --delay 1 --min-steal 10000000 --crash 0@10",
    """
      tick 10: node 0 crashed
      tick 33: node 1 restarted the original problem
      answer:   1 2
      ticks:    140
      steals:   0
      tasks:    3 needed, 4 computed
      salvaged: 0 tasks
      work:     106 needed, 113 spent, 0 salvaged
      messages: 86 sent, 0 lost, 0 repeated
      """,
  )
}

test "small results are advertised and adopted, and a thief lends no small part" {
  job = "all = join solo trio\nsolo = 1 cost=60\ntrio = sum part part part\npart = 5 cost=10\n"
  expect_file_report(
    job,
    "--nodes 2 --delay 1 --min-steal 31 --crash 0@28-29",
    """
      tick 3: node 1 stole /1:trio from node 0
      tick 28: node 0 crashed
      tick 29: node 0 came back, with its memory empty
      tick 30: node 1 advertised 2 results within /1:trio (2 tasks)
      tick 35: node 1 advertised 1 result within /1/2:part (1 task)
      tick 53: node 0 restarted the original problem
      tick 56: node 1 stole /1:trio from node 0
      tick 56: node 1 adopted /1/0:part, /1/1:part, /1/2:part (3 tasks)
      answer:   1 15
      ticks:    114
      steals:   2
      tasks:    6 needed, 6 computed
      salvaged: 3 tasks
      work:     92 needed, 118 spent, 30 salvaged
      messages: 173 sent, 0 lost, 0 repeated
      """,
  )
}

test "--min-steal 1 changes nothing, and the highest value stops all stealing" {
  job = "all = join pair pair\npair = sum one one one one\none = 1\n"
  options = each("--delay 1", "--nodes 3 --delay 1 --loss 20 --repeats 50 --crash 0@6-9")
  with_tool(() => {
    usual = run_file(job, options)
    expect usual.stdout.contains(":one from node")
    expect run_file(job, "{options} --min-steal 1") == usual
    expect run_command("--min-steal 10000000 file job.txt {options}").stdout.contains("steals:   0")
  })
}

test "--min-steal is refused if it's out of range" {
  value = each("0", "-1", "10000001")
  complaint = "salvage: --min-steal must be 1 to 10000000 (see --help)\n"
  with_tool(() => {
    expect run_file(east_and_west(100), "--min-steal {value}")
      == CommandResult { exit_code: 2, stderr: complaint }
  })
}

test "--min-steal is refused with a built-in calculation, at any value" {
  command = "{each("fibonacci 10", "queens 4", "primes 9")} --min-steal {each(1, 2, 10_000_000)}"
  complaint = "salvage: --min-steal is only for a file (see --help)\n"
  with_tool(() => {
    expect run_command(command) == CommandResult { exit_code: 2, stderr: complaint }
  })
}

test "--help describes --min-steal" {
  with_tool(() => {
    help = run_command(each("--help", "file --help")).stdout
    expect ["--min-steal N", "1 to 10000000", "1 by default.", "size is"].all(
      words => help.contains(words)
    )
  })
}
