// Each test plays a node's peers by hand. This file has the helpers, and then the tests of a node
// that's partway through finishing a task. Those of each other part are beside it, in src/node/.
import ./helpers { from_file, outcome_of, tasks_on }

// A node runs this unless a test gives it another calculation.
const primes = Calculation.primes(16)

// /1/0 takes long enough for any timeout, and so does /1 once its children are done.
fn slow_job() -> Calculation {
  from_file("""
    top = join quick pair quick cost=50
    pair = sum slow quick cost=50
    slow = 2 cost=50
    quick = 1
    """)
}

// One of three nodes, for which a round trip is two ticks.
fn new_node(
  id: NodeId,
  calculation: Calculation = primes,
  life: Int = 0,
  min_steal: TaskSize = 1,
) -> Node {
  Node(id, life, Charter { calculation, node_count: 3, round_trip: 2, min_steal }, random.new(1))
}

// A grant or a release counts as a repeat unless it has a number that its sender hasn't used.
fn Node.hear(edit self, from: NodeId, message: Message, life: Int = 0, number: Int = 0) {
  @receive(Packet { from, life, number, to: @id, message })
}

fn Node.wait(edit self, ticks: Int) {
  for _ in 0..ticks { @tick() }
}

// Lets time pass while a peer sends the same heartbeat.
fn Node.wait_hearing(edit self, ticks: Int, from: NodeId, heartbeat: Heartbeat) {
  for _ in 0..ticks {
    @hear(from, :heartbeat(heartbeat))
    @tick()
  }
}

// Returns what it has told one peer since the last call, apart from routine messages.
fn Node.told(edit self, peer: NodeId) -> List<Message> {
  messages = @output.packets.filter(packet => packet.to == peer).map(packet => packet.message)
  @output.packets.retain(packet => packet.to != peer)
  messages.filter(message => message is not :steal | :confirm(_) | :heartbeat(_))
}

fn Node.finished(self) -> List<TaskPath> {
  @output.events.filter_map(event => if event is :finished(path) { path } else { none })
}

fn Node.ticks_spent_on(self, path: TaskPath) -> Int {
  @output.events.count(event => event == :advanced(path) or event == :finished(path))
}

fn results_of(outcomes: List<Outcome>, returned: List<TaskPath>) -> Message {
  :results(Frozen.of(outcomes), returned)
}

fn results_for(paths: [TaskPath]) -> Message {
  results_of(paths.map(path => outcome_of(primes, path)), paths)
}

fn orphans_for(paths: [TaskPath], calculation: Calculation = primes) -> Message {
  results_of(paths.map(path => outcome_of(calculation, path).orphaned()), [])
}

fn naming(path: TaskPath) -> List<Frozen<TaskPath>> { [Frozen.of(path)] }

test "a node that's finishing a task lends and sends heartbeats, but asks for no task and takes none" {
  var node = new_node(1, slow_job())
  node.hear(0, :grant([1], []))
  node.wait(2)
  node.hear(2, :steal)
  node.hear(2, :grant([0], []))
  node.wait_hearing(48, 0, Heartbeat { lent: naming([1]), has_root: true })
  expect node.told(2) == [:grant([1, 1], []), :release([0])]
  expect node.output.packets.count(packet => packet.message is :heartbeat(_)) == 25
  expect node.output.packets.all(packet => packet.message is not :steal)
  expect node.finished().is_empty() and node.ticks_spent_on([1, 0]) == 49
  node.wait(1)
  expect node.finished() == [[1, 0]]
}

test "a node stops finishing a task when a result covers it, and is free in that same tick" {
  var node = new_node(1, slow_job())
  node.hear(0, :grant([1, 0], []))
  node.wait(5)
  node.hear(2, :heartbeat(Heartbeat {}), life: each(0, 1))  // So the result may be late.
  node.hear(2, orphans_for([each<TaskPath>([1, 0], [1])], slow_job()))
  node.hear(0, :grant([2], []), number: 1)
  node.wait(1)
  expect node.ticks_spent_on([1, 0]) == 5 and node.finished() == [[2]]
}

test "a node that abandons its work does all that it would, but finishes the task that it's on" {
  var node = new_node(1, slow_job())
  node.hear(0, :grant([1], []))
  node.wait(2)
  node.hear(2, :steal)
  node.hear(0, :release([1]), number: 1)
  node.hear(0, :grant([1, 0], []), number: 2)
  node.wait_hearing(48, 0, Heartbeat { has_root: true })
  expect node.told(2) == [:grant([1, 1], []), :release([1, 1])] and tasks_on(node.board).is_empty()
  expect node.told(0) == [:release([1, 0])]
  node.wait(1)
  expect node.told(0) == [orphans_for([[1, 0]], slow_job())] and node.ticks_spent_on([1, 0]) == 50
}

test "an abandoned parent's children are advertised at once, and it follows when it's finished" {
  var node = new_node(1, slow_job())
  node.hear(0, :grant([1], []))
  node.wait_hearing(60, 0, Heartbeat { lent: naming([1]), has_root: true })
  _ = node.take_output()
  node.hear(0, :release([1]), number: 1)
  expect node.output.events == [:advertised([1], 2, 2)]
  node.wait_hearing(43, 0, Heartbeat { has_root: true })
  expect node.output.events.last_items(2) == [:finished([1]), :advertised([1], 1, 3)]
}

test "a parent that's restarted here doesn't lend the task that's being finished, and adopts it" {
  var node = new_node(1, slow_job())
  node.hear(0, :grant([1], [outcome_of(slow_job(), [1, 0])]))
  node.wait(30)
  for _ in 0..3 { node.hear(2, :steal) }
  expect node.told(2).filter(message => message is :grant(_, _))
    == [:grant([0], []), :grant([2], [])]
  node.wait(22)
  expect node.output.events.last_items(2) == [:finished([1]), :adopted([[1]], 3)]
  expect node.ticks_spent_on([1]) == 50 and node.board.results.get([1])?.salvaged == 3

  // The others are sent it too, until they confirm it.
  _ = node.take_output()
  node.wait_hearing(4, 2, Heartbeat {})
  node.hear(2, :confirm([[1]]))
  node.wait_hearing(4, 2, Heartbeat {})
  expect node.told(2) == List.filled(2, orphans_for([[1]], slow_job()))
}

test "an abandoned task is dropped too when its result arrives" {
  var node = new_node(1, slow_job())
  node.hear(0, :grant([1, 0], []))
  node.wait(20)
  node.hear(2, orphans_for([[1, 0]], slow_job()))
  node.wait(1)
  expect node.ticks_spent_on([1, 0]) == 20 and node.board.is_idle()
}

test "a node that leaves the original problem while finishing it says so once, and carries on" {
  var node = new_node(1, slow_job())
  for index in 0..3 { node.hear(2, orphans_for([[index]], slow_job())) }
  node.wait(30)  // It restarts the problem at tick 25.
  _ = node.take_output()
  node.wait_hearing(44, 0, Heartbeat { has_root: true })
  expect node.output.events.count(event => event is :yielded_root(_)) == 1
  expect node.output.packets.all(
    packet => packet.message is not :heartbeat(Heartbeat { has_root: true, .. })
  )
  expect node.board.results.get([]) is some(whole) and whole.is_orphan()
}
