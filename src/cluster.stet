// Runs the nodes on the simulated network, a tick at a time.
import random
import ./calculation { Calculation, one_machine }
import ./event { Event }
import ./message { NodeId, Packet }
import ./network { Conditions, Network, Traffic }
import ./node { Charter, Node }
import ./outcome { Outcome }

pub type NodeCount = Int where it >= 1

pub data Setup {
  calculation: Calculation,
  node_count: NodeCount,
  conditions: Conditions = Conditions {},
  seed: Int = 1,
}

pub data Entry { tick: Int, node: NodeId, event: Event }

pub data Summary {
  outcome: Outcome,
  ticks: Int,
  steals: Int,
  computed: Int,  // how many times any node finished a task
  traffic: Traffic,
}

type Cluster {
  nodes: List<Node>,
  network: Network<Packet>,
  now: Int = 0,
  steals: Int = 0,
  computed: Int = 0,
}

// Runs until some node has the answer, and tells `watch` of each event on the way.
pub fn run(setup: Setup, watch: fn(Entry)) -> Summary {
  claim result.outcome.answer == one_machine(setup.calculation, [])

  var cluster = Cluster(setup)
  loop {
    cluster.tick(watch)
    if cluster.outcome(setup.calculation) is some(outcome) {
      Cluster { now, steals, computed, network, .. } = cluster
      return Summary { outcome, ticks: now, steals, computed, traffic: network.traffic }
    }
  }
}

fn Cluster.new(setup: Setup) -> Cluster {
  Cluster {
    nodes: List.filled_by(setup.node_count, id => boot(setup, id)),
    network: Network.new<Packet>(setup.conditions, random.new(setup.seed)),
  }
}

fn boot(setup: Setup, id: NodeId) -> Node {
  charter = Charter {
    calculation: setup.calculation,
    node_count: setup.node_count,
    round_trip: 2 * Int(setup.conditions.max_delay),
  }

  Node(id, charter, random.stream(setup.seed, 1 + id))
}

fn Cluster.tick(edit self, watch: fn(Entry)) {
  @now += 1
  while @network.receive(@now) is some(packet) { @nodes[packet.to].receive(packet) }
  for id, edit node in @nodes {
    node.tick()
    output = node.take_output()
    for packet in output.packets { @network.send(@now, packet) }
    for event in output.events {
      if event is :finished(_) { @computed += 1 }
      if event is :stole(_, _) { @steals += 1 }
      watch(Entry { tick: @now, node: id, event })
    }
  }
}

// Returns the result of the original problem, if any node has it.
fn Cluster.outcome(self, calculation: Calculation) -> Outcome? {
  claim if result is some(whole) { whole.answer == one_machine(calculation, []) }

  for node in @nodes {
    if node.board.result_of([]) is some(whole) and whole.calculation == calculation { return whole }
  }

  none
}
