// Runs the nodes on the simulated network, a tick at a time.
import random
import ./calculation { Calculation, one_machine, right_answer, task_count, total_cost }
import ./event { Event }
import ./job { TaskSize }
import ./message { NodeId, Packet }
import ./network { Conditions, Network, Traffic }
import ./node { Charter, Node, Output }
import ./outage { Outage }
import ./outcome { Outcome }

pub type NodeCount = Int where 1 <= it <= 256

pub data Setup {
  calculation: Calculation,
  node_count: NodeCount,
  conditions: Conditions = Conditions {},
  outages: List<Outage> = [],
  seed: Int = 1,
  min_steal: TaskSize = 1,  // the size of the smallest of a file's tasks that may be lent
}

pub data Entry { tick: Int, node: NodeId, event: Event }

pub data Summary {
  outcome: Outcome,
  ticks: Int,
  steals: Int,
  computed: Int,  // how many times any node finished a task
  spent: Int,     // the ticks that any node put into finishing a task, even in vain
  traffic: Traffic,
}

// Every node is dead, and none will come back.
pub data NoSurvivors {}

// A crash loses everything but the count of earlier lives.
type Machine { node: Node?, life: Int = 0 }

type Cluster {
  setup: Setup,
  machines: List<Machine>,
  network: Network<Packet>,
  now: Int = 0,
  steals: Int = 0,
  computed: Int = 0,
  spent: Int = 0,
}

// Runs until some node has the answer, and tells `watch` of each event on the way.
pub fn run(setup: Setup, watch: fn(Entry)) -> Summary {
  claim if succeeds {
    result.outcome.answer.value == one_machine(setup.calculation, [])
  }

  claim if succeeds {
    result.outcome.answer.value == right_answer(setup.calculation)
  } by {
    calculation.one_machine_is_right(setup.calculation)
  }

  claim if succeeds { result.outcome.tasks == task_count(setup.calculation, []) }
  claim if succeeds { result.outcome.cost == total_cost(setup.calculation, []) }

  var cluster = Cluster(setup)
  loop {
    cluster.skip_blackout()
    cluster.tick(watch)
    if cluster.outcome() is some(outcome) {
      Cluster { now, steals, computed, spent, network, .. } = cluster
      return Summary { outcome, ticks: now, steals, computed, spent, traffic: network.traffic }
    }
  }
}

fn Cluster.new(setup: Setup) -> Cluster {
  Cluster {
    setup,
    machines: List.filled_by(setup.node_count, id => Machine { node: boot(setup, id, 0) }),
    network: Network.new<Packet>(setup.conditions, random.new(setup.seed)),
  }
}

fn boot(setup: Setup, id: NodeId, life: Int) -> Node {
  claim result.board.calculation == setup.calculation and result.board.min_steal == setup.min_steal

  charter = Charter {
    calculation: setup.calculation,
    node_count: setup.node_count,
    round_trip: 2 * setup.conditions.max_delay,
    min_steal: setup.min_steal,
  }

  Node(id, life, charter, random.stream(setup.seed, 1 + id + life * setup.node_count))
}

fn Cluster.tick(edit self, watch: fn(Entry)) {
  @now += 1
  @apply_outages(watch)
  while @network.receive(@now) is some(packet) {
    if edit @machines[packet.to].node is some(node) { node.receive(packet) }
  }

  for id, edit machine in @machines {
    edit node = machine.node else continue
    node.tick()
    Output { packets, events } = node.take_output()
    for packet in take packets { @network.send(@now, packet) }
    for event in take events {
      if event is :finished(_) { @computed += 1 }
      if event is :advanced(_) | :finished(_) { @spent += 1 }
      if event is :stole(_, _) { @steals += 1 }
      watch(Entry { tick: @now, node: id, event })
    }
  }
}

fn Cluster.apply_outages(edit self, watch: fn(Entry)) {
  for id, edit machine in @machines {
    is_down = @setup.outages.any(outage => outage.covers(id, @now))
    if is_down and machine.node is not none {
      machine.node = none
      machine.life += 1
      watch(Entry { tick: @now, node: id, event: :crashed })
    } else if not is_down and machine.node is none {
      machine.node = boot(@setup, id, machine.life)
      watch(Entry { tick: @now, node: id, event: :came_back })
    }
  }
}

// While every node is dead nothing happens, except that messages arrive and are lost.
fn Cluster.skip_blackout(edit self) {
  if @machines.any(machine => machine.node is not none) { return }
  returns = @setup.outages.filter_map(outage => outage.until).filter(until => until > @now)
  @now = Int(returns.min() else fail NoSurvivors {}) - 1
  while @network.receive(@now) is not none {}
}

// Returns the result of the original problem, if any node has it.
fn Cluster.outcome(self) -> Outcome? {
  claim if result is some(whole) { whole.calculation == @setup.calculation and whole.path == [] }

  for machine in @machines {
    node = machine.node else continue
    whole = node.board.results.whole() else continue
    if whole.calculation != @setup.calculation { panic("every node has the same calculation") }
    return whole
  }

  none
}
