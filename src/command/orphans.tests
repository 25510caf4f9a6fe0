// Runs in which orphans are advertised and adopted.
import server/scenarios
import ../main { east_and_west, expect_file_report, expect_report }

with scenarios

test "the README's example: the first node dies, and its children's results are adopted" {
  expect_report(
    "primes 40 --nodes 3 --loss 10 --crash 0@40 --seed 2",
    """
      tick 4: node 1 stole /1 from node 0
      tick 4: node 2 stole /0/0 from node 0
      tick 40: node 0 crashed
      tick 65: node 2 stole /1/1/1/0 from node 1
      tick 86: node 2 advertised 1 result within /0/0 (19 tasks)
      tick 87: node 1 advertised 1 result within /1 (39 tasks)
      tick 111: node 1 restarted the original problem
      tick 111: node 1 adopted /1 (39 tasks)
      tick 111: node 1 adopted /0/0 (19 tasks)
      tick 115: node 2 stole /0/1/1 from node 1
      answer:   2 3 5 7 11 13 17 19 23 29 31 37
      ticks:    135
      steals:   4
      tasks:    79 needed, 98 computed
      salvaged: 58 tasks
      messages: 145 sent, 16 lost, 0 repeated
      """,
  )
}

test "an abandoned task is finished and advertised" {
  expect_file_report(
    east_and_west(28),
    "--nodes 2 --delay 1 --crash 0@10",
    """
      tick 3: node 1 stole /1:west from node 0
      tick 10: node 0 crashed
      tick 30: node 1 advertised 1 result within /1:west (1 task)
      tick 33: node 1 restarted the original problem
      tick 33: node 1 adopted /1:west (1 task)
      answer:   1 2
      ticks:    39
      steals:   1
      tasks:    3 needed, 4 computed
      salvaged: 1 task
      work:     34 needed, 39 spent, 28 salvaged
      messages: 27 sent, 0 lost, 0 repeated
      """,
  )
}

test "a node stops a task when its orphan arrives" {
  expect_file_report(
    east_and_west(100),
    "--nodes 2 --delay 1 --crash 0@10-11",
    """
      tick 3: node 1 stole /1:west from node 0
      tick 10: node 0 crashed
      tick 11: node 0 came back, with its memory empty
      tick 35: node 0 restarted the original problem
      tick 102: node 1 advertised 1 result within /1:west (1 task)
      tick 103: node 0 adopted /1:west (1 task)
      answer:   1 2
      ticks:    103
      steals:   1
      tasks:    3 needed, 4 computed
      salvaged: 1 task
      work:     106 needed, 172 spent, 100 salvaged
      messages: 120 sent, 0 lost, 0 repeated
      """,
  )
}

test "an abandoned task is adopted by the node that finishes it" {
  expect_file_report(
    east_and_west(100),
    "--nodes 2 --delay 1 --crash 0@10",
    """
      tick 3: node 1 stole /1:west from node 0
      tick 10: node 0 crashed
      tick 33: node 1 restarted the original problem
      tick 102: node 1 adopted /1:west (1 task)
      answer:   1 2
      ticks:    109
      steals:   1
      tasks:    3 needed, 4 computed
      salvaged: 1 task
      work:     106 needed, 111 spent, 100 salvaged
      messages: 62 sent, 0 lost, 0 repeated
      """,
  )
}

test "a node stops a task whose result the restarted parent has finished itself" {
  job = "all = join a b\na = 1 cost=300\nb = 2 cost=200\n"
  expect_file_report(
    job,
    "--nodes 3 --delay 1 --crash 0@100-101 --crash 0@150",
    """
      tick 3: node 1 stole /1:b from node 0
      tick 100: node 0 crashed
      tick 101: node 0 came back, with its memory empty
      tick 125: node 0 restarted the original problem
      tick 129: node 2 stole /1:b from node 0
      tick 150: node 0 crashed
      tick 173: node 1 restarted the original problem
      tick 202: node 1 adopted /1:b (1 task)
      answer:   1 2
      ticks:    504
      steals:   2
      tasks:    3 needed, 3 computed
      salvaged: 1 task
      work:     501 needed, 697 spent, 200 salvaged
      messages: 1,386 sent, 0 lost, 0 repeated
      """,
  )
}
