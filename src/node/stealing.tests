// Asking for a task, lending it, giving it back and returning its result.
import ../helpers { from_file, tasks_on }

test "only an idle node steals, and it waits for the reply" {
  var busy = new_node(0), idle = new_node(1)
  busy.wait(4)
  idle.wait(4)
  expect busy.output.packets.count(packet => packet.message is :steal) == 0
  expect idle.output.packets.count(packet => packet.message is :steal) == 2
}

test "an idle node asks only the peers that seem alive" {
  var node = new_node(2)
  node.wait_hearing(17, 1, Heartbeat { has_root: true })
  _ = node.take_output()
  node.wait_hearing(40, 1, Heartbeat { has_root: true })
  asked = node.output.packets.filter(packet => packet.message is :steal).map(packet => packet.to)
  expect asked == List.filled(20, 1)
}

test "a thief is granted the shallowest waiting task" {
  var lender = new_node(0)
  lender.wait(2)
  lender.hear(1, :steal)
  lender.hear(2, :steal)
  expect lender.told(1) == [:grant([1], [])] and lender.told(2) == [:grant([0, 1], [])]
}

test "a thief lends no small part of its task, and doesn't reply, in any life" {
  calculation = from_file("top = join pair\npair = sum tiny big\ntiny = 1 cost=9\nbig = 2 cost=10")
  var thief = new_node(1, calculation, life: each(0, 1), min_steal: 10)
  thief.hear(0, :grant([0], []))
  for _ in 0..2 { thief.hear(2, :steal) }
  expect thief.output.packets.map(packet => packet.message) == [:grant([0, 1], [])]
  thief.wait(10)
  expect thief.finished() == [[0, 0]]
}

test "a thief does a task once, and returns its result" {
  var thief = new_node(1)
  for number in [0, each(0, 1)] { thief.hear(0, :grant([1, 0, 1], []), number: number) }
  thief.wait(5)
  expect thief.finished() == [[1, 0, 1, 0], [1, 0, 1, 1], [1, 0, 1]]
  expect thief.told(0) == [results_for([[1, 0, 1]])]
}

test "a thief that already has the result returns it without working" {
  var thief = new_node(1)
  thief.hear(2, orphans_for([[1]]))
  thief.hear(0, :grant([1, 0], []))
  thief.wait(1)
  expect thief.told(0) == [orphans_for([[1]])] and tasks_on(thief.board).is_empty()
}

test "a thief that has found other work gives a task back, and it waits again" {
  var thief = new_node(1)
  thief.hear(2, :grant([1], []))
  thief.hear(0, :grant([0], []))
  expect thief.told(0) == [:release([0])]

  var lender = new_node(0)
  lender.hear(1, :steal)
  lender.hear(1, :release([0]))
  lender.hear(2, :steal)
  expect lender.told(2) == [:grant([0], [])]
}

test "an idle thief gives back a task that it has already, for another node" {
  var thief = new_node(1)
  thief.hear(0, :grant([1, 1, 1], []))
  for _ in 0..2 { thief.hear(0, :steal) }
  path: TaskPath = if each(true, false) { [1, 1, 1] } else { [1, 1, 1, 0] }
  thief.hear(2, :grant(path, []))
  expect thief.board.is_idle() and thief.told(2) == [:release(path)]
}

test "a repeat of a grant that was given back is ignored, but a new one isn't" {
  var thief = new_node(1)
  thief.hear(2, :grant([1, 1, 1, 1], []))
  thief.hear(0, :grant([0], []))
  thief.wait(1)
  thief.hear(0, :grant([0], []))
  expect thief.told(0) == [:release([0])] and tasks_on(thief.board).is_empty()

  // A node that has come back counts its packets from 0 again.
  (life, number) = each((0, 1), (1, 0))
  thief.hear(0, :grant([0], []), life, number)
  expect thief.board.has_task([0])
}

test "a repeat of a release doesn't end the task's next loan" {
  var lender = new_node(0)
  for _ in 0..2 {
    lender.hear(1, :steal)
    lender.hear(1, :release([0]))
  }

  lender.hear(2, :steal)
  expect lender.told(1) == List.filled(2, :grant([0], [])) and lender.told(2) == [:grant([1], [])]
}

test "a second grant of a task whose result was confirmed is ignored" {
  var thief = new_node(1)
  thief.hear(0, :grant([1, 1, 1, 1], []))
  thief.wait(1)
  thief.hear(0, :confirm([[1, 1, 1, 1]]))
  thief.hear(0, :grant([1, 1, 1, 1], []), number: 1)
  thief.wait(5)
  expect thief.told(0) == [results_for([[1, 1, 1, 1]])]
}

type Word = grant | release
type Words = List<Word> where 1 <= it.size <= 6

test "a thief follows its lender's last word on a task, however the words arrive" (
  words: Words,
  seed: Int,
) {
  var thief = new_node(1), rng = random.new(seed)
  var numbers =
    List.filled_by(words.size, number => List.filled(1 + rng.below(2), number)).flatten()
  rng.shuffle(edit numbers)
  for number in numbers {
    thief.hear(
      0,
      if words[number] is :grant { :grant([1], []) } else { :release([1]) },
      number: number,
    )
  }

  expect thief.board.has_task([1]) == (words.last() == :grant)
}

test "a result is sent again until it's confirmed" {
  var thief = new_node(1)
  thief.hear(0, :grant([1, 1, 1, 1], []))
  thief.wait(5)
  expect thief.told(0) == List.filled(3, results_for([[1, 1, 1, 1]]))
  thief.hear(0, :confirm([[1, 1, 1, 1]]))
  thief.wait(5)
  expect thief.told(0) == []
}

test "a new result doesn't hurry an earlier one, whose confirmation may be on its way" {
  var thief = new_node(1)
  thief.hear(0, :grant([1, 1, 1, 1], []))
  thief.wait(1)
  thief.hear(0, :grant([0, 0, 0, 0], []), number: 1)
  thief.wait(3)
  earlier = results_for([[1, 1, 1, 1]])
  later = results_for([[0, 0, 0, 0]])
  expect thief.told(0) == [earlier, later, earlier, later]
}

test "each copy of a result is confirmed, since the first confirmation may be lost" {
  var lender = new_node(0)
  for _ in 0..2 { lender.hear(1, results_for([[1]])) }
  expect lender.output.packets.count(packet => packet.message == :confirm([[1]])) == 2
}
