// Packets that arrive after their sender is known to have crashed and come back.
import ../helpers { outcome_of, tasks_on }

// What node 1 has to do with the task /1/1/0 when its result comes from node 2.
type Role = bystander | parent | lender_to_sender | lender_to_third | lender_of_parent

fn node_in(role: Role) -> Node {
  var node = new_node(1)
  if role is :bystander { return node }
  node.hear(0, :grant(if role is :lender_of_parent { [1] } else { [1, 1] }, []))
  match role {
    :lender_to_sender => node.hear(2, :steal)
    :lender_to_third => node.hear(0, :steal)
    :lender_of_parent => for _ in 0..2 { node.hear(0, :steal) }
    else => {}
  }

  node
}

// Each way in which a result can arrive.
fn messages_carrying(path: TaskPath) -> List<Message> {
  plain = outcome_of(primes, path)
  parent = copy path[..path.size - 1]
  [
    results_for([path]),
    orphans_for([path]),
    results_of([plain], []),
    :grant(parent, [plain]),
    :grant(parent, [plain.orphaned()]),
  ]
}

// What it has told its peers about results.
fn Node.news_sent(self) -> List<(NodeId, Message)> {
  @output.packets
    .filter(packet => packet.message is :results(_, _) | :confirm(_))
    .map(packet => (packet.to, packet.message))
}

test "a result is kept, confirmed and passed on alike, before or after its sender comes back" {
  role = each(Role.all)
  message = each(messages_carrying([1, 1, 0]))
  var early = node_in(role), late = node_in(role)
  early.hear(2, message)
  early.hear(2, :heartbeat(Heartbeat {}), life: 1)
  early.wait(1)
  late.hear(2, :heartbeat(Heartbeat {}), life: 1)
  late.hear(2, message)
  late.wait(1)
  expect late.board.results.is_settled([1, 1, 0])
    and late.board.results.within([]) == early.board.results.within([])
  expect early.news_sent().all(sent => late.news_sent().has(sent))
}

test "a late result with no parent here reaches a restarted parent on a third node" {
  var node = new_node(1), third = new_node(0)
  node.hear(2, :heartbeat(Heartbeat {}), life: 1)

  // An advertised orphan is the exception: the third node was sent its own copy.
  node.hear(2, each(messages_carrying([1]).filter(message => message != orphans_for([[1]]))))
  node.wait(1)
  for message in node.told(0) { third.hear(1, message) }
  third.wait(40)
  expect third.finished().size == 16 and third.board.results.get([])?.salvaged == 15
}

test "a late result that's returned to its living parent isn't salvage, and isn't sent back" {
  var lender = new_node(0)
  lender.hear(1, :steal)
  lender.hear(1, :heartbeat(Heartbeat {}), life: 1)
  for _ in 0..2 { lender.hear(1, results_for([[0]])) }
  lender.wait(40)
  expect lender.news_sent() == List.filled(2, (1, :confirm([[0]])))
  expect lender.finished().size == 16 and lender.board.results.get([])?.salvaged == 0
}

test "a late result for a borrowed task goes to the lender, and isn't salvage" {
  var thief = new_node(1)
  thief.hear(0, :grant([1, 1], []))
  thief.hear(2, :heartbeat(Heartbeat {}), life: 1)
  plain = outcome_of(primes, [1, 1])
  thief.hear(2, if each(true, false) { results_of([plain], []) } else { :grant([1], [plain]) })
  thief.wait(1)
  expect thief.told(0) == [results_for([[1, 1]])] and thief.told(2) == []
}

test "a node that has come back and stolen the same task is sent its own late result" {
  var lender = new_node(0)
  if each(true, false) {
    lender.hear(1, :steal, life: 1)
  } else {
    // It asked before its crash, and the grant reached it afterwards.
    lender.hear(1, :steal)
    lender.hear(1, :heartbeat(Heartbeat { borrowed: naming([0]) }), life: 1)
  }

  lender.hear(1, results_for([[0]]))
  lender.wait(1)
  expect lender.told(1) == [:grant([0], []), results_of([outcome_of(primes, [0])], [])]
}

test "a late result doesn't orphan what its sender has been entrusted with since" {
  var node = new_node(1)
  node.hear(2, :grant([0, 0, 0, 0], []), life: 1)
  node.hear(2, results_of([outcome_of(primes, [0, 1])], []), life: 1)
  node.wait(1)
  node.hear(2, each(messages_carrying([1, 1])))
  node.wait(1)
  expect node.board.results.within([]).map(known => (known.path, known.is_orphan()))
    == [([0, 1], false), ([0, 0, 0, 0], false), ([1, 1], true)]
}

test "a late message gets no grant, starts no task, touches no loan and is no sign of life" {
  var node = new_node(1)
  node.hear(0, :grant([0], []), life: 1)
  node.hear(0, :steal, life: 1)
  if each(true, false) { node.hear(2, :steal) }  // It's then idle, and could take a task.
  node.wait(1)
  others: List<Message> = [
    :steal,
    :grant([1], []),
    :release([0]),
    :release([0, 0]),
    :heartbeat(Heartbeat { lent: naming([0]), borrowed: naming([0, 0]), has_root: true }),
  ]

  before = copy node
  node.hear(0, each(others + messages_carrying([1, 1])), number: 9)
  expect tasks_on(node.board) == tasks_on(before.board) and node.told(0) == [:grant([0, 0], [])]
  expect node.lent.all == before.lent.all and node.borrowed.all == before.borrowed.all
  expect node.peers[0].heard_at == 0 and node.root_heard_at == 0
}
