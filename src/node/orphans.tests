// Abandoning a task, and advertising, passing on and adopting its results.
import ../helpers { outcome_of, tasks_on }

test "the finished parts of an abandoned task are advertised" {
  var thief = new_node(1)
  thief.hear(0, :grant([1, 1], []))
  thief.wait(8)
  thief.hear(0, :release([1, 1]), number: 1)
  thief.wait(1)
  expect thief.told(2) == [orphans_for([[1, 1, 0]])]
}

test "a thief that abandons a task gives back the parts of it that it stole back" {
  var thief = new_node(1)
  thief.hear(0, :grant([1, 1], []))
  for _ in 0..2 { thief.hear(0, :steal) }
  thief.hear(2, :grant([1, 1, 0, 1], []))
  thief.hear(0, :release([1, 1]), number: 1)
  expect thief.told(2) == [:release([1, 1, 0, 1])] and tasks_on(thief.board).is_empty()
}

test "a thief keeps a released task if it now has the parent too" {
  var thief = new_node(1)
  thief.hear(0, :grant([1, 1, 1], []))
  for _ in 0..2 { thief.hear(2, :steal) }
  thief.hear(2, :grant([1, 1], []))
  thief.hear(0, :release([1, 1, 1]), number: 1)
  thief.hear(2, results_for([[1, 1, 1, 0], [1, 1, 1, 1]]))
  thief.wait(10)
  expect thief.board.results.is_settled([1, 1])
}

test "a node that leaves the original problem advertises its results, and releases its thieves" {
  var node = new_node(1)
  node.wait(32)  // It restarts the problem at tick 25, and finishes /0/0/0 at tick 32.
  node.hear(2, :steal)
  node.hear(0, :heartbeat(Heartbeat { has_root: true }))
  node.wait(1)
  expect node.told(0) == [orphans_for([[0, 0, 0]])]
  expect node.told(2) == [:grant([1], []), :release([1]), orphans_for([[0, 0, 0]])]
}

test "a result is advertised when its parent's node dies, even after it was confirmed" {
  var thief = new_node(2)
  thief.hear(0, :grant([1, 1, 1], []))
  thief.wait(5)
  thief.hear(0, :confirm([[1, 1, 1]]))
  thief.wait_hearing(thief_patience * 2 + 1, 1, Heartbeat {})
  expect thief.told(1) == [orphans_for([[1, 1, 1]])]

  // That was lost, and so is the next, but the one after is confirmed.
  thief.wait_hearing(4, 1, Heartbeat {})
  expect thief.told(1) == List.filled(2, orphans_for([[1, 1, 1]]))
  thief.hear(1, :confirm([[1, 1, 1]]))
  thief.wait_hearing(10, 1, Heartbeat {})
  expect thief.told(1) == []
}

test "a crash too short to be missed still orphans the results" {
  var thief = new_node(1)
  thief.hear(0, :grant([1, 1, 1], []))
  thief.wait(5)
  thief.hear(0, :confirm([[1, 1, 1]]))
  thief.hear(0, :grant([0, 0], []), number: 1)
  thief.wait(6)
  thief.hear(0, :steal, life: 1)
  thief.wait(1)
  expect thief.told(2) == [orphans_for([[1, 1, 1], [0, 0, 0]])] and tasks_on(thief.board).is_empty()
}

test "a result that comes after its parent was abandoned is advertised" {
  var node = new_node(1)
  node.hear(2, results_for([[1, 0]]))
  node.wait(1)
  expect node.told(0) == [orphans_for([[1, 0]])]
}

test "a result whose parent is elsewhere is no orphan, until its sender dies or returns it here" {
  var node = new_node(1)
  node.hear(0, :grant([0], []))
  spare = outcome_of(primes, [1, 0])
  node.hear(2, if each(true, false) { results_of([spare], []) } else { :grant([1], [spare]) })
  node.wait(1)
  expect node.told(0) == []

  if each(true, false) {
    node.hear(2, :steal, life: 1)
  } else {
    node.hear(2, results_for([[1, 0]]))
  }

  node.wait(1)
  expect node.told(0) == [orphans_for([[1, 0]])]
}

test "a returned result whose parent is here too is no orphan, until that parent is abandoned" {
  var node = new_node(1)
  node.hear(2, :grant([1, 1], []))
  node.wait(8)
  node.hear(0, :grant([1, 1, 0], []))
  node.hear(0, :steal, life: 1)
  expect node.board.results.get([1, 1, 0])?.salvaged == 0

  node.hear(2, :release([1, 1]), number: 1)
  node.wait(1)
  expect node.told(2).has(orphans_for([[1, 1, 0]]))
}

test "a result that an orphan has replaced is still passed on when its parent's node dies" {
  var thief = new_node(1)
  thief.hear(0, :grant([1, 1, 1], []))
  thief.wait(5)

  // Node 0 advertises a result that includes this one, and dies before node 2 has heard it.
  thief.hear(0, orphans_for([[1, 1]]))
  thief.wait_hearing(thief_patience * 2 + 1, 2, Heartbeat { has_root: true })
  expect thief.told(2) == [orphans_for([[1, 1]])]
}

test "a node that comes back is sent the orphans, whatever it confirmed before" {
  var node = new_node(1)
  paths: List<TaskPath> = [[1], [0, 0, 0, 0]]
  node.hear(2, orphans_for(paths))
  node.hear(0, :steal, life: 1)
  node.hear(0, :confirm(paths), life: 0)
  node.wait(1)
  expect node.told(0) == [orphans_for(paths)]
}

test "a restarted parent adopts an orphan, whether it came before or after the restart" {
  var node = new_node(1)
  is_early = each(true, false)
  if is_early { node.hear(2, orphans_for([[1, 1, 0]])) }
  node.hear(0, :grant([1, 1], []))
  if not is_early { node.hear(2, orphans_for([[1, 1, 0]])) }
  node.wait(7)
  expect node.output.events.filter(event => event is :adopted(_, _)) == [:adopted([[1, 1, 0]], 3)]
  expect node.finished() == [[1, 1, 1, 0], [1, 1, 1, 1], [1, 1, 1], [1, 1]]
  expect node.board.results.within([]).map(known => (known.tasks, known.salvaged)) == [(7, 3)]
}

test "a grant carries the parts that are known, and the thief leaves them out" {
  var lender = new_node(0), thief = new_node(1)
  lender.hear(2, orphans_for([[0, 0], [1, 1]]))
  lender.hear(1, :steal)
  grant = lender.told(1)[0]
  expect grant == :grant([0], [outcome_of(primes, [0, 0]).orphaned()])
  thief.hear(0, grant)
  thief.wait(15)
  expect thief.board.results.is_settled([0])
    and thief.finished().all(path => not path.starts_with([0, 0]))
}

test "an orphan that comes after a grant is passed on to the thief" {
  var lender = new_node(0)
  lender.hear(1, :steal)
  path: TaskPath = if each(true, false) { [0] } else { [0, 1] }
  lender.hear(2, orphans_for([path]))
  lender.wait(1)
  expect lender.told(1) == [:grant([0], []), orphans_for([path])]
}

test "a thief that's told its task's result passes it to the lender, until that's confirmed" {
  var thief = new_node(1)
  thief.hear(0, :grant([1, 1], []))
  path: TaskPath = if each(true, false) { [1, 1] } else { [1] }
  thief.hear(2, orphans_for([path]))
  thief.wait(3)
  thief.hear(0, :confirm([path]))
  thief.wait(5)
  expect thief.told(0) == List.filled(2, orphans_for([path])) and thief.finished().is_empty()
}
