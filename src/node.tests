// Each test plays a node's peers by hand.
import ./helpers { from_file, outcome_of, tasks_on }

// A node runs this unless a test gives it another calculation.
const primes = Calculation.primes(16)

// /1/0 takes long enough for any timeout, and so does /1 once its children are done.
fn slow_job() -> Calculation {
  from_file("""
    top = join quick pair quick cost=50
    pair = sum slow quick cost=50
    slow = 2 cost=50
    quick = 1
    """)
}

// One of three nodes, for which a round trip is two ticks.
fn new_node(
  id: NodeId,
  calculation: Calculation = primes,
  life: Int = 0,
  min_steal: TaskSize = 1,
) -> Node {
  Node(id, life, Charter { calculation, node_count: 3, round_trip: 2, min_steal }, random.new(1))
}

// A grant or a release counts as a repeat unless it has a number that its sender hasn't used.
fn Node.hear(edit self, from: NodeId, message: Message, life: Int = 0, number: Int = 0) {
  @receive(Packet { from, life, number, to: @id, message })
}

fn Node.wait(edit self, ticks: Int) {
  for _ in 0..ticks { @tick() }
}

// Lets time pass while a peer sends the same heartbeat.
fn Node.wait_hearing(edit self, ticks: Int, from: NodeId, heartbeat: Heartbeat) {
  for _ in 0..ticks {
    @hear(from, :heartbeat(heartbeat))
    @tick()
  }
}

// Returns what it has told one peer since the last call, apart from routine messages.
fn Node.told(edit self, peer: NodeId) -> List<Message> {
  messages = @output.packets.filter(packet => packet.to == peer).map(packet => packet.message)
  @output.packets.retain(packet => packet.to != peer)
  messages.filter(message => message is not :steal | :confirm(_) | :heartbeat(_))
}

fn Node.finished(self) -> List<TaskPath> {
  @output.events.filter_map(event => if event is :finished(path) { path } else { none })
}

fn Node.ticks_spent_on(self, path: TaskPath) -> Int {
  @output.events.count(event => event == :advanced(path) or event == :finished(path))
}

fn results_of(outcomes: List<Outcome>, returned: List<TaskPath>) -> Message {
  :results(Frozen.of(outcomes), returned)
}

fn results_for(paths: [TaskPath]) -> Message {
  results_of(paths.map(path => outcome_of(primes, path)), paths)
}

fn orphans_for(paths: [TaskPath], calculation: Calculation = primes) -> Message {
  results_of(paths.map(path => outcome_of(calculation, path).orphaned()), [])
}

fn naming(path: TaskPath) -> List<Frozen<TaskPath>> { [Frozen.of(path)] }

test "only an idle node steals, and it waits for the reply" {
  var busy = new_node(0), idle = new_node(1)
  busy.wait(4)
  idle.wait(4)
  expect busy.output.packets.count(packet => packet.message is :steal) == 0
  expect idle.output.packets.count(packet => packet.message is :steal) == 2
}

test "a thief is granted the shallowest waiting task" {
  var lender = new_node(0)
  lender.wait(2)
  lender.hear(1, :steal)
  lender.hear(2, :steal)
  expect lender.told(1) == [:grant([1], [])] and lender.told(2) == [:grant([0, 1], [])]
}

test "a thief does a task once, and returns its result" {
  var thief = new_node(1)
  for number in [0, each(0, 1)] { thief.hear(0, :grant([1, 0, 1], []), number: number) }
  thief.wait(5)
  expect thief.finished() == [[1, 0, 1, 0], [1, 0, 1, 1], [1, 0, 1]]
  expect thief.told(0) == [results_for([[1, 0, 1]])]
}

test "a thief that has found other work gives a task back, and it waits again" {
  var thief = new_node(1)
  thief.hear(2, :grant([1], []))
  thief.hear(0, :grant([0], []))
  expect thief.told(0) == [:release([0])]

  var lender = new_node(0)
  lender.hear(1, :steal)
  lender.hear(1, :release([0]))
  lender.hear(2, :steal)
  expect lender.told(2) == [:grant([0], [])]
}

test "a repeat of a grant that was given back is ignored, but a new one isn't" {
  var thief = new_node(1)
  thief.hear(2, :grant([1, 1, 1, 1], []))
  thief.hear(0, :grant([0], []))
  thief.wait(1)
  thief.hear(0, :grant([0], []))
  expect thief.told(0) == [:release([0])] and tasks_on(thief.board).is_empty()

  // A node that has come back counts its packets from 0 again.
  (life, number) = each((0, 1), (1, 0))
  thief.hear(0, :grant([0], []), life, number)
  expect thief.board.has_task([0])
}

test "a repeat of a release doesn't end the task's next loan" {
  var lender = new_node(0)
  for _ in 0..2 {
    lender.hear(1, :steal)
    lender.hear(1, :release([0]))
  }

  lender.hear(2, :steal)
  expect lender.told(1) == List.filled(2, :grant([0], [])) and lender.told(2) == [:grant([1], [])]
}

type Word = grant | release
type Words = List<Word> where 1 <= it.size <= 6

test "a thief follows its lender's last word on a task, however the words arrive" (
  words: Words,
  seed: Int,
) {
  var thief = new_node(1), rng = random.new(seed)
  var numbers =
    List.filled_by(words.size, number => List.filled(1 + rng.below(2), number)).flatten()
  rng.shuffle(edit numbers)
  for number in numbers {
    thief.hear(
      0,
      if words[number] is :grant { :grant([1], []) } else { :release([1]) },
      number: number,
    )
  }

  expect thief.board.has_task([1]) == (words.last() == :grant)
}

test "a result is sent again until it's confirmed" {
  var thief = new_node(1)
  thief.hear(0, :grant([1, 1, 1, 1], []))
  thief.wait(5)
  expect thief.told(0) == List.filled(3, results_for([[1, 1, 1, 1]]))
  thief.hear(0, :confirm([[1, 1, 1, 1]]))
  thief.wait(5)
  expect thief.told(0) == []
}

test "a new result doesn't hurry an earlier one, whose confirmation may be on its way" {
  var thief = new_node(1)
  thief.hear(0, :grant([1, 1, 1, 1], []))
  thief.wait(1)
  thief.hear(0, :grant([0, 0, 0, 0], []), number: 1)
  thief.wait(3)
  earlier = results_for([[1, 1, 1, 1]])
  later = results_for([[0, 0, 0, 0]])
  expect thief.told(0) == [earlier, later, earlier, later]
}

test "each copy of a result is confirmed, since the first confirmation may be lost" {
  var lender = new_node(0)
  for _ in 0..2 { lender.hear(1, results_for([[1]])) }
  expect lender.output.packets.count(packet => packet.message == :confirm([[1]])) == 2
}

test "a loan lasts for as long as the thief says that it has the task" {
  var lender = new_node(0)
  lender.hear(1, :steal)
  lender.wait_hearing(200, 1, Heartbeat { borrowed: naming([0]) })
  expect lender.finished().all(path => path.starts_with([1]))

  // A claim to have lent the same task doesn't count.
  lender.wait_hearing(200, 1, Heartbeat { lent: naming([0]) })
  expect lender.output.events.has(:gave_up_on([0], 1)) and lender.board.results.is_settled([])
}

test "a thief waits 8 round trips for a silent lender, and a lender or a survivor waits 12" {
  var thief = new_node(1), lender = new_node(0)
  thief.hear(0, :grant([1], []))
  lender.hear(1, :steal)
  thief.wait(16)
  expect thief.board.has_task([1])
  thief.wait(1)
  expect tasks_on(thief.board).is_empty()

  thief.wait(7)
  lender.wait(24)
  expect not thief.board.has_task([]) and not lender.output.events.has(:gave_up_on([0], 1))
  thief.wait(1)
  lender.wait(1)
  expect thief.board.has_task([]) and lender.output.events.has(:gave_up_on([0], 1))
}

test "only a task's own thief can renew or end its loan" {
  var lender = new_node(0)
  (thief, other) = each((1, 2), (2, 1))
  lender.hear(thief, :steal)
  lender.hear(other, :release([0]))
  lender.wait_hearing(25, other, Heartbeat { borrowed: naming([0]) })
  expect lender.output.events.has(:gave_up_on([0], thief))
}

test "an idle node asks only the peers that seem alive" {
  var node = new_node(2)
  node.wait_hearing(17, 1, Heartbeat { has_root: true })
  _ = node.take_output()
  node.wait_hearing(40, 1, Heartbeat { has_root: true })
  asked = node.output.packets.filter(packet => packet.message is :steal).map(packet => packet.to)
  expect asked == List.filled(20, 1)
}

test "an idle thief gives back a task that it has already, for another node" {
  var thief = new_node(1)
  thief.hear(0, :grant([1, 1, 1], []))
  for _ in 0..2 { thief.hear(0, :steal) }
  path: TaskPath = if each(true, false) { [1, 1, 1] } else { [1, 1, 1, 0] }
  thief.hear(2, :grant(path, []))
  expect thief.board.is_idle() and thief.told(2) == [:release(path)]
}

test "a late grant of a task whose result was confirmed is ignored" {
  var thief = new_node(1)
  thief.hear(0, :grant([1, 1, 1, 1], []))
  thief.wait(1)
  thief.hear(0, :confirm([[1, 1, 1, 1]]))
  thief.hear(0, :grant([1, 1, 1, 1], []), number: 1)
  thief.wait(5)
  expect thief.told(0) == [results_for([[1, 1, 1, 1]])]
}

test "a thief whose lender falls silent stops, and releases its own thieves" {
  var thief = new_node(1)
  thief.hear(0, :grant([1], []))
  thief.hear(2, :steal)
  thief.wait_hearing(20, 2, Heartbeat { borrowed: naming([1, 0]) })
  expect thief.told(2).first_items(2) == [:grant([1, 0], []), :release([1, 0])]
  expect tasks_on(thief.board).is_empty()
}

test "a thief keeps a released task if it now has the parent too" {
  var thief = new_node(1)
  thief.hear(0, :grant([1, 1, 1], []))
  for _ in 0..2 { thief.hear(2, :steal) }
  thief.hear(2, :grant([1, 1], []))
  thief.hear(0, :release([1, 1, 1]), number: 1)
  thief.hear(2, results_for([[1, 1, 1, 0], [1, 1, 1, 1]]))
  thief.wait(10)
  expect thief.board.results.is_settled([1, 1])
}

test "of two survivors that have never crashed, only the lower restarts the original problem" {
  var first = new_node(1), second = new_node(2)
  first.wait_hearing(30, 2, Heartbeat {})
  second.wait_hearing(30, 1, Heartbeat {})
  expect first.board.has_task([]) and not second.board.has_task([])
}

// How often two nodes have crashed, and whether the lower-numbered one is then ahead.
table Crashes | of_lower: Int | of_higher: Int | is_lower_ahead: Bool {
  neither     | 0             | 0              | true
  lower_once  | 1             | 0              | true
  lower_twice | 2             | 0              | false
  lower_more  | 2             | 1              | false
  both_thrice | 3             | 3              | true
  higher_more | 2             | 3              | true
}

test "the node with the fewest crashes, after its first, restarts the original problem and keeps it" {
  crashes = each(Crashes.all)
  lives = [0, crashes.of_lower, crashes.of_higher]
  (id, other) = each((1, 2), (2, 1))
  is_ahead = crashes.is_lower_ahead == (id == 1)
  var node = new_node(id, life: lives[id])
  for _ in 0..30 {
    node.hear(other, :heartbeat(Heartbeat {}), lives[other])
    node.tick()
  }

  expect node.board.has_task([]) == is_ahead

  // Either restarts it once the other seems dead, but only one keeps it.
  node.wait(20)
  expect node.board.has_task([])
  node.hear(other, :heartbeat(Heartbeat { has_root: true }), lives[other])
  expect node.board.has_task([]) == is_ahead
}

test "a node that comes back leaves the original problem where it is" {
  var reborn = new_node(0, life: 1)
  reborn.wait_hearing(100, 2, Heartbeat { has_root: true })
  expect tasks_on(reborn.board).is_empty() and reborn.output.events.is_empty()
}

test "of two nodes that have the original problem and have never crashed, the lower keeps it" {
  var node = new_node(1)
  node.wait(26)
  node.hear(2, :heartbeat(Heartbeat { has_root: true }))
  expect node.board.has_task([])
  node.hear(0, :heartbeat(Heartbeat { has_root: true }))
  expect tasks_on(node.board).is_empty()
}

test "a result is advertised when its parent's node dies, even after it was confirmed" {
  var thief = new_node(2)
  thief.hear(0, :grant([1, 1, 1], []))
  thief.wait(5)
  thief.hear(0, :confirm([[1, 1, 1]]))
  thief.wait_hearing(thief_patience * 2 + 1, 1, Heartbeat {})
  expect thief.told(1) == [orphans_for([[1, 1, 1]])]

  // That was lost, and so is the next, but the one after is confirmed.
  thief.wait_hearing(4, 1, Heartbeat {})
  expect thief.told(1) == List.filled(2, orphans_for([[1, 1, 1]]))
  thief.hear(1, :confirm([[1, 1, 1]]))
  thief.wait_hearing(10, 1, Heartbeat {})
  expect thief.told(1) == []
}

test "the finished parts of an abandoned task are advertised" {
  var thief = new_node(1)
  thief.hear(0, :grant([1, 1], []))
  thief.wait(8)
  thief.hear(0, :release([1, 1]), number: 1)
  thief.wait(1)
  expect thief.told(2) == [orphans_for([[1, 1, 0]])]
}

test "a result that comes after its parent was abandoned is advertised" {
  var node = new_node(1)
  node.hear(2, results_for([[1, 0]]))
  node.wait(1)
  expect node.told(0) == [orphans_for([[1, 0]])]
}

test "a result whose parent is elsewhere is no orphan, until its sender dies or returns it here" {
  var node = new_node(1)
  node.hear(0, :grant([0], []))
  spare = outcome_of(primes, [1, 0])
  node.hear(2, if each(true, false) { results_of([spare], []) } else { :grant([1], [spare]) })
  node.wait(1)
  expect node.told(0) == []

  if each(true, false) {
    node.hear(2, :steal, life: 1)
  } else {
    node.hear(2, results_for([[1, 0]]))
  }

  node.wait(1)
  expect node.told(0) == [orphans_for([[1, 0]])]
}

test "a restarted parent adopts an orphan, whether it came before or after the restart" {
  var node = new_node(1)
  is_early = each(true, false)
  if is_early { node.hear(2, orphans_for([[1, 1, 0]])) }
  node.hear(0, :grant([1, 1], []))
  if not is_early { node.hear(2, orphans_for([[1, 1, 0]])) }
  node.wait(7)
  expect node.output.events.filter(event => event is :adopted(_, _)) == [:adopted([[1, 1, 0]], 3)]
  expect node.finished() == [[1, 1, 1, 0], [1, 1, 1, 1], [1, 1, 1], [1, 1]]
  expect node.board.results.within([]).map(known => (known.tasks, known.salvaged)) == [(7, 3)]
}

test "a grant carries the parts that are known, and the thief leaves them out" {
  var lender = new_node(0), thief = new_node(1)
  lender.hear(2, orphans_for([[0, 0], [1, 1]]))
  lender.hear(1, :steal)
  grant = lender.told(1)[0]
  expect grant == :grant([0], [outcome_of(primes, [0, 0]).orphaned()])
  thief.hear(0, grant)
  thief.wait(15)
  expect thief.board.results.is_settled([0])
    and thief.finished().all(path => not path.starts_with([0, 0]))
}

test "an orphan that comes after a grant is passed on to the thief" {
  var lender = new_node(0)
  lender.hear(1, :steal)
  path: TaskPath = if each(true, false) { [0] } else { [0, 1] }
  lender.hear(2, orphans_for([path]))
  lender.wait(1)
  expect lender.told(1) == [:grant([0], []), orphans_for([path])]
}

test "a thief that already has the result returns it without working" {
  var thief = new_node(1)
  thief.hear(2, orphans_for([[1]]))
  thief.hear(0, :grant([1, 0], []))
  thief.wait(1)
  expect thief.told(0) == [orphans_for([[1]])] and tasks_on(thief.board).is_empty()
}

test "a crash too short to be missed still orphans the results" {
  var thief = new_node(1)
  thief.hear(0, :grant([1, 1, 1], []))
  thief.wait(5)
  thief.hear(0, :confirm([[1, 1, 1]]))
  thief.hear(0, :grant([0, 0], []), number: 1)
  thief.wait(6)
  thief.hear(0, :steal, life: 1)
  thief.wait(1)
  expect thief.told(2) == [orphans_for([[1, 1, 1], [0, 0, 0]])] and tasks_on(thief.board).is_empty()
}

test "a node that comes back is sent the orphans, whatever it confirmed before" {
  var node = new_node(1)
  paths: List<TaskPath> = [[1], [0, 0, 0, 0]]
  node.hear(2, orphans_for(paths))
  node.hear(0, :steal, life: 1)
  node.hear(0, :confirm(paths), life: 0)
  node.wait(1)
  expect node.told(0) == [orphans_for(paths)]
}

test "a result that an orphan has replaced is still passed on when its parent's node dies" {
  var thief = new_node(1)
  thief.hear(0, :grant([1, 1, 1], []))
  thief.wait(5)

  // Node 0 advertises a result that includes this one, and dies before node 2 has heard it.
  thief.hear(0, orphans_for([[1, 1]]))
  thief.wait_hearing(thief_patience * 2 + 1, 2, Heartbeat { has_root: true })
  expect thief.told(2) == [orphans_for([[1, 1]])]
}

test "a returned result whose parent is here too is no orphan, until that parent is abandoned" {
  var node = new_node(1)
  node.hear(2, :grant([1, 1], []))
  node.wait(8)
  node.hear(0, :grant([1, 1, 0], []))
  node.hear(0, :steal, life: 1)
  expect node.board.results.get([1, 1, 0])?.salvaged == 0

  node.hear(2, :release([1, 1]), number: 1)
  node.wait(1)
  expect node.told(2).has(orphans_for([[1, 1, 0]]))
}

test "a node that leaves the original problem advertises its results, and releases its thieves" {
  var node = new_node(1)
  node.wait(32)  // It restarts the problem at tick 25, and finishes /0/0/0 at tick 32.
  node.hear(2, :steal)
  node.hear(0, :heartbeat(Heartbeat { has_root: true }))
  node.wait(1)
  expect node.told(0) == [orphans_for([[0, 0, 0]])]
  expect node.told(2) == [:grant([1], []), :release([1]), orphans_for([[0, 0, 0]])]
}

test "a thief that abandons a task gives back the parts of it that it stole back" {
  var thief = new_node(1)
  thief.hear(0, :grant([1, 1], []))
  for _ in 0..2 { thief.hear(0, :steal) }
  thief.hear(2, :grant([1, 1, 0, 1], []))
  thief.hear(0, :release([1, 1]), number: 1)
  expect thief.told(2) == [:release([1, 1, 0, 1])] and tasks_on(thief.board).is_empty()
}

test "a thief that's told its task's result passes it to the lender, until that's confirmed" {
  var thief = new_node(1)
  thief.hear(0, :grant([1, 1], []))
  path: TaskPath = if each(true, false) { [1, 1] } else { [1] }
  thief.hear(2, orphans_for([path]))
  thief.wait(3)
  thief.hear(0, :confirm([path]))
  thief.wait(5)
  expect thief.told(0) == List.filled(2, orphans_for([path])) and thief.finished().is_empty()
}

// What node 1 has to do with the task /1/1/0 when its result comes from node 2.
type Role = bystander | parent | lender_to_sender | lender_to_third | lender_of_parent

fn node_in(role: Role) -> Node {
  var node = new_node(1)
  if role is :bystander { return node }
  node.hear(0, :grant(if role is :lender_of_parent { [1] } else { [1, 1] }, []))
  match role {
    :lender_to_sender => node.hear(2, :steal)
    :lender_to_third => node.hear(0, :steal)
    :lender_of_parent => for _ in 0..2 { node.hear(0, :steal) }
    else => {}
  }

  node
}

// Each way in which a result can arrive.
fn messages_carrying(path: TaskPath) -> List<Message> {
  plain = outcome_of(primes, path)
  parent = copy path[..path.size - 1]
  [
    results_for([path]),
    orphans_for([path]),
    results_of([plain], []),
    :grant(parent, [plain]),
    :grant(parent, [plain.orphaned()]),
  ]
}

// What it has told its peers about results.
fn Node.news_sent(self) -> List<(NodeId, Message)> {
  @output.packets
    .filter(packet => packet.message is :results(_, _) | :confirm(_))
    .map(packet => (packet.to, packet.message))
}

test "a result is kept, confirmed and passed on alike, before or after its sender comes back" {
  role = each(Role.all)
  message = each(messages_carrying([1, 1, 0]))
  var early = node_in(role), late = node_in(role)
  early.hear(2, message)
  early.hear(2, :heartbeat(Heartbeat {}), life: 1)
  early.wait(1)
  late.hear(2, :heartbeat(Heartbeat {}), life: 1)
  late.hear(2, message)
  late.wait(1)
  expect late.board.results.is_settled([1, 1, 0])
    and late.board.results.within([]) == early.board.results.within([])
  expect early.news_sent().all(sent => late.news_sent().has(sent))
}

test "a late result with no parent here reaches a restarted parent on a third node" {
  var node = new_node(1), third = new_node(0)
  node.hear(2, :heartbeat(Heartbeat {}), life: 1)

  // An advertised orphan is the exception: the third node was sent its own copy.
  node.hear(2, each(messages_carrying([1]).filter(message => message != orphans_for([[1]]))))
  node.wait(1)
  for message in node.told(0) { third.hear(1, message) }
  third.wait(40)
  expect third.finished().size == 16 and third.board.results.get([])?.salvaged == 15
}

test "a late result that's returned to its living parent isn't salvage, and isn't sent back" {
  var lender = new_node(0)
  lender.hear(1, :steal)
  lender.hear(1, :heartbeat(Heartbeat {}), life: 1)
  for _ in 0..2 { lender.hear(1, results_for([[0]])) }
  lender.wait(40)
  expect lender.news_sent() == List.filled(2, (1, :confirm([[0]])))
  expect lender.finished().size == 16 and lender.board.results.get([])?.salvaged == 0
}

test "a late result for a borrowed task goes to the lender, and isn't salvage" {
  var thief = new_node(1)
  thief.hear(0, :grant([1, 1], []))
  thief.hear(2, :heartbeat(Heartbeat {}), life: 1)
  plain = outcome_of(primes, [1, 1])
  thief.hear(2, if each(true, false) { results_of([plain], []) } else { :grant([1], [plain]) })
  thief.wait(1)
  expect thief.told(0) == [results_for([[1, 1]])] and thief.told(2) == []
}

test "a node that has come back and stolen the same task is sent its own late result" {
  var lender = new_node(0)
  if each(true, false) {
    lender.hear(1, :steal, life: 1)
  } else {
    // It asked before its crash, and the grant reached it afterwards.
    lender.hear(1, :steal)
    lender.hear(1, :heartbeat(Heartbeat { borrowed: naming([0]) }), life: 1)
  }

  lender.hear(1, results_for([[0]]))
  lender.wait(1)
  expect lender.told(1) == [:grant([0], []), results_of([outcome_of(primes, [0])], [])]
}

test "a late result doesn't orphan what its sender has been entrusted with since" {
  var node = new_node(1)
  node.hear(2, :grant([0, 0, 0, 0], []), life: 1)
  node.hear(2, results_of([outcome_of(primes, [0, 1])], []), life: 1)
  node.wait(1)
  node.hear(2, each(messages_carrying([1, 1])))
  node.wait(1)
  expect node.board.results.within([]).map(known => (known.path, known.is_orphan()))
    == [([0, 1], false), ([0, 0, 0, 0], false), ([1, 1], true)]
}

test "a late message gets no grant, starts no task, touches no loan and is no sign of life" {
  var node = new_node(1)
  node.hear(0, :grant([0], []), life: 1)
  node.hear(0, :steal, life: 1)
  if each(true, false) { node.hear(2, :steal) }  // It's then idle, and could take a task.
  node.wait(1)
  others: List<Message> = [
    :steal,
    :grant([1], []),
    :release([0]),
    :release([0, 0]),
    :heartbeat(Heartbeat { lent: naming([0]), borrowed: naming([0, 0]), has_root: true }),
  ]

  before = copy node
  node.hear(0, each(others + messages_carrying([1, 1])), number: 9)
  expect tasks_on(node.board) == tasks_on(before.board) and node.told(0) == [:grant([0, 0], [])]
  expect node.lent.all == before.lent.all and node.borrowed.all == before.borrowed.all
  expect node.peers[0].heard_at == 0 and node.root_heard_at == 0
}

test "a node that's finishing a task lends and sends heartbeats, but asks for no task and takes none" {
  var node = new_node(1, slow_job())
  node.hear(0, :grant([1], []))
  node.wait(2)
  node.hear(2, :steal)
  node.hear(2, :grant([0], []))
  node.wait_hearing(48, 0, Heartbeat { lent: naming([1]), has_root: true })
  expect node.told(2) == [:grant([1, 1], []), :release([0])]
  expect node.output.packets.count(packet => packet.message is :heartbeat(_)) == 25
  expect node.output.packets.all(packet => packet.message is not :steal)
  expect node.finished().is_empty() and node.ticks_spent_on([1, 0]) == 49
  node.wait(1)
  expect node.finished() == [[1, 0]]
}

test "a node stops finishing a task when a result covers it, and is free in that same tick" {
  var node = new_node(1, slow_job())
  node.hear(0, :grant([1, 0], []))
  node.wait(5)
  node.hear(2, :heartbeat(Heartbeat {}), life: each(0, 1))  // So the result may be late.
  node.hear(2, orphans_for([each<TaskPath>([1, 0], [1])], slow_job()))
  node.hear(0, :grant([2], []), number: 1)
  node.wait(1)
  expect node.ticks_spent_on([1, 0]) == 5 and node.finished() == [[2]]
}

test "a node that abandons its work does all that it would, but finishes the task that it's on" {
  var node = new_node(1, slow_job())
  node.hear(0, :grant([1], []))
  node.wait(2)
  node.hear(2, :steal)
  node.hear(0, :release([1]), number: 1)
  node.hear(0, :grant([1, 0], []), number: 2)
  node.wait_hearing(48, 0, Heartbeat { has_root: true })
  expect node.told(2) == [:grant([1, 1], []), :release([1, 1])] and tasks_on(node.board).is_empty()
  expect node.told(0) == [:release([1, 0])]
  node.wait(1)
  expect node.told(0) == [orphans_for([[1, 0]], slow_job())] and node.ticks_spent_on([1, 0]) == 50
}

test "an abandoned parent's children are advertised at once, and it follows when it's finished" {
  var node = new_node(1, slow_job())
  node.hear(0, :grant([1], []))
  node.wait_hearing(60, 0, Heartbeat { lent: naming([1]), has_root: true })
  _ = node.take_output()
  node.hear(0, :release([1]), number: 1)
  expect node.output.events == [:advertised([1], 2, 2)]
  node.wait_hearing(43, 0, Heartbeat { has_root: true })
  expect node.output.events.last_items(2) == [:finished([1]), :advertised([1], 1, 3)]
}

test "a parent that's restarted here doesn't lend the task that's being finished, and adopts it" {
  var node = new_node(1, slow_job())
  node.hear(0, :grant([1], [outcome_of(slow_job(), [1, 0])]))
  node.wait(30)
  for _ in 0..3 { node.hear(2, :steal) }
  expect node.told(2).filter(message => message is :grant(_, _))
    == [:grant([0], []), :grant([2], [])]
  node.wait(22)
  expect node.output.events.last_items(2) == [:finished([1]), :adopted([[1]], 3)]
  expect node.ticks_spent_on([1]) == 50 and node.board.results.get([1])?.salvaged == 3

  // The others are sent it too, until they confirm it.
  _ = node.take_output()
  node.wait_hearing(4, 2, Heartbeat {})
  node.hear(2, :confirm([[1]]))
  node.wait_hearing(4, 2, Heartbeat {})
  expect node.told(2) == List.filled(2, orphans_for([[1]], slow_job()))
}

test "an abandoned task is dropped too when its result arrives" {
  var node = new_node(1, slow_job())
  node.hear(0, :grant([1, 0], []))
  node.wait(20)
  node.hear(2, orphans_for([[1, 0]], slow_job()))
  node.wait(1)
  expect node.ticks_spent_on([1, 0]) == 20 and node.board.is_idle()
}

test "a node that leaves the original problem while finishing it says so once, and carries on" {
  var node = new_node(1, slow_job())
  for index in 0..3 { node.hear(2, orphans_for([[index]], slow_job())) }
  node.wait(30)  // It restarts the problem at tick 25.
  _ = node.take_output()
  node.wait_hearing(44, 0, Heartbeat { has_root: true })
  expect node.output.events.count(event => event is :yielded_root(_)) == 1
  expect node.output.packets.all(
    packet => packet.message is not :heartbeat(Heartbeat { has_root: true, .. })
  )
  expect node.board.results.get([]) is some(whole) and whole.is_orphan()
}

test "a thief lends no small part of its task, and doesn't reply, in any life" {
  calculation = from_file("top = join pair\npair = sum tiny big\ntiny = 1 cost=9\nbig = 2 cost=10")
  var thief = new_node(1, calculation, life: each(0, 1), min_steal: 10)
  thief.hear(0, :grant([0], []))
  for _ in 0..2 { thief.hear(2, :steal) }
  expect thief.output.packets.map(packet => packet.message) == [:grant([0, 1], [])]
  thief.wait(10)
  expect thief.finished() == [[0, 0]]
}
