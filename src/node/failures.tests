// How long a loan lasts, and which node restarts the original problem and keeps it.
import ../helpers { tasks_on }

test "a loan lasts for as long as the thief says that it has the task" {
  var lender = new_node(0)
  lender.hear(1, :steal)
  lender.wait_hearing(200, 1, Heartbeat { borrowed: naming([0]) })
  expect lender.finished().all(path => path.starts_with([1]))

  // A claim to have lent the same task doesn't count.
  lender.wait_hearing(200, 1, Heartbeat { lent: naming([0]) })
  expect lender.output.events.has(:gave_up_on([0], 1)) and lender.board.results.is_settled([])
}

test "only a task's own thief can renew or end its loan" {
  var lender = new_node(0)
  (thief, other) = each((1, 2), (2, 1))
  lender.hear(thief, :steal)
  lender.hear(other, :release([0]))
  lender.wait_hearing(25, other, Heartbeat { borrowed: naming([0]) })
  expect lender.output.events.has(:gave_up_on([0], thief))
}

test "a thief waits 8 round trips for a silent lender, and a lender or a survivor waits 12" {
  var thief = new_node(1), lender = new_node(0)
  thief.hear(0, :grant([1], []))
  lender.hear(1, :steal)
  thief.wait(16)
  expect thief.board.has_task([1])
  thief.wait(1)
  expect tasks_on(thief.board).is_empty()

  thief.wait(7)
  lender.wait(24)
  expect not thief.board.has_task([]) and not lender.output.events.has(:gave_up_on([0], 1))
  thief.wait(1)
  lender.wait(1)
  expect thief.board.has_task([]) and lender.output.events.has(:gave_up_on([0], 1))
}

test "a thief whose lender falls silent stops, and releases its own thieves" {
  var thief = new_node(1)
  thief.hear(0, :grant([1], []))
  thief.hear(2, :steal)
  thief.wait_hearing(20, 2, Heartbeat { borrowed: naming([1, 0]) })
  expect thief.told(2).first_items(2) == [:grant([1, 0], []), :release([1, 0])]
  expect tasks_on(thief.board).is_empty()
}

test "of two survivors that have never crashed, only the lower restarts the original problem" {
  var first = new_node(1), second = new_node(2)
  first.wait_hearing(30, 2, Heartbeat {})
  second.wait_hearing(30, 1, Heartbeat {})
  expect first.board.has_task([]) and not second.board.has_task([])
}

// How often two nodes have crashed, and whether the lower-numbered one is then ahead.
table Crashes | of_lower: Int | of_higher: Int | is_lower_ahead: Bool {
  neither     | 0             | 0              | true
  lower_once  | 1             | 0              | true
  lower_twice | 2             | 0              | false
  lower_more  | 2             | 1              | false
  both_thrice | 3             | 3              | true
  higher_more | 2             | 3              | true
}

test "the node with the fewest crashes, after its first, restarts the original problem and keeps it" {
  crashes = each(Crashes.all)
  lives = [0, crashes.of_lower, crashes.of_higher]
  (id, other) = each((1, 2), (2, 1))
  is_ahead = crashes.is_lower_ahead == (id == 1)
  var node = new_node(id, life: lives[id])
  for _ in 0..30 {
    node.hear(other, :heartbeat(Heartbeat {}), lives[other])
    node.tick()
  }

  expect node.board.has_task([]) == is_ahead

  // Either restarts it once the other seems dead, but only one keeps it.
  node.wait(20)
  expect node.board.has_task([])
  node.hear(other, :heartbeat(Heartbeat { has_root: true }), lives[other])
  expect node.board.has_task([]) == is_ahead
}

test "of two nodes that have the original problem and have never crashed, the lower keeps it" {
  var node = new_node(1)
  node.wait(26)
  node.hear(2, :heartbeat(Heartbeat { has_root: true }))
  expect node.board.has_task([])
  node.hear(0, :heartbeat(Heartbeat { has_root: true }))
  expect tasks_on(node.board).is_empty()
}

test "a node that comes back leaves the original problem where it is" {
  var reborn = new_node(0, life: 1)
  reborn.wait_hearing(100, 2, Heartbeat { has_root: true })
  expect tasks_on(reborn.board).is_empty() and reborn.output.events.is_empty()
}
