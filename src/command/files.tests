// Running a file, and refusing one.
import server/scenarios { CommandResult, run_command }
import ../main { east_and_west, expect_file_report, run_file, with_tool }

with scenarios

test "a file's answer is printed, and its paths have names" {
  with_tool(() => {
    job = concat(["both = join east west # caf", [0xe9], "\neast = 1\nwest = sum east east"])
    run = run_file(job, "--nodes 2 --delay 1")
    expect run.exit_code == 0
    expect run.stdout.lines().first_items(3) == [
      "tick 3: node 1 stole /1:west from node 0",
      "tick 5: node 0 stole /1/1:east from node 1",
      "answer:   1 2",
    ]
  })
}

test "a file with comments, tabs, CRLF and names that are used twice" {
  job = """
    # Nightly figures
    report = join low high sum days cost=4

    low = min days
    high\t=\tmax days\r
    sum = sum days tue_2  # Tuesday counts twice
    days = join mon tue_2 Mon cost=2
    mon = 30 cost=300
    tue_2 = -7
    Mon = 1000000000
    """
  expect_file_report(
    job,
    "--nodes 1",
    """
      answer:   -7 1000000000 1000000016 30 -7 1000000000
      ticks:    1,244
      steals:   0
      tasks:    21 needed, 21 computed
      salvaged: 0 tasks
      work:     1,224 needed, 1,224 spent, 0 salvaged
      messages: 0 sent, 0 lost, 0 repeated
      """,
  )
}

test "a long task is stolen, and no work is wasted" {
  expect_file_report(
    east_and_west(100),
    "--nodes 2 --delay 1",
    """
      tick 3: node 1 stole /1:west from node 0
      answer:   1 2
      ticks:    103
      steals:   1
      tasks:    3 needed, 3 computed
      salvaged: 0 tasks
      work:     106 needed, 106 spent, 0 salvaged
      messages: 155 sent, 0 lost, 0 repeated
      """,
  )
}

test "a file that can't be run is refused in one line that names it" {
  doubling = List.filled_by(70, n => "t{n} = sum t{n + 1} t{n + 1}\n").join("") + "t70 = 1\n"
  (text, complaint) = each(
    ("# Totals\nall = sum a b\na = 1\n\nb = join a b\n", "line 5: b is part of itself"),
    (doubling, "the total cost is above 10,000,000"),
    ("", "it has no definition"),
    ("all = sum a missing\na = 1\nspare = 2\na = 3\n", "line 4: a is already defined"),
  )

  with_tool(() => {
    expect run_file(text)
      == CommandResult { exit_code: 2, stderr: "salvage: job.txt: {complaint}\n" }
  })
}

test "a file that can't be read is refused" {
  with_tool(() => {
    expect run_command("file gone.txt")
      == CommandResult { exit_code: 2, stderr: "salvage: gone.txt: no such file or folder\n" }
  })
}

test "--help describes the file" {
  with_tool(() => {
    help = run_command("--help").stdout
    expect ["file PATH", "NAME = NUMBER", "join|sum|min|max", "cost=N"].all(
      words => help.contains(words)
    )
  })
}
