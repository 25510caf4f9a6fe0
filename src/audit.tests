// An auditor runs the same nodes as the cluster does, in the plainest way, and skips no tick. It
// counts what it sees happen to their boards, and not what they report, and traces each result from
// node to node to see which parts of the answer were adopted. The cluster has to agree with it.
import random
import ./calculation { Calculation }
import ./cluster { Entry, NoSurvivors, Setup }
import ./event { Event }
import ./helpers { add_up_costs, count_tasks }
import ./message { Packet }
import ./network { Conditions, Network }
import ./node { Charter, Node }
import ./outage { Outage }
import ./task_path { TaskPath }
import ./trials { Trial }

data Salvage { tasks: Int, cost: Int }

fn all_of(calculation: Calculation, path: TaskPath) -> Salvage {
  Salvage { tasks: count_tasks(calculation, path), cost: add_up_costs(calculation, path) }
}

// For each result, the part of it that came inside adopted results.
type Ledger = Map<TaskPath, Salvage>

// A packet, and its sender's ledger at the time.
data Letter { packet: Packet, ledger: Ledger }

// A live node, and what it has sent and done in this tick.
type Desk {
  node: Node,
  ledger: Ledger = Map(),
  letters: List<Letter> = [],
  events: List<Event> = [],
  has_left_root: Bool = false,  // whether it left the original problem while finishing it
}

fn Desk.new(setup: Setup, id: Int, life: Int) -> Desk {
  Setup { calculation, node_count, conditions, seed, min_steal, .. } = setup
  charter = Charter { calculation, node_count, round_trip: 2 * conditions.max_delay, min_steal }
  Desk { node: Node(id, life, charter, random.stream(seed, 1 + id + life * node_count)) }
}

// Returns whether the node took up a task.
fn Desk.receive(edit self, letter: Letter) -> Bool {
  split_before = @split_tasks()
  @node.receive(letter.packet)
  for path in @node.board.results.paths_within([]) {
    if not @ledger.has(path) { @ledger[path] = letter.ledger[path] }
  }

  @collect()
  @split_tasks().any(path => not split_before.has(path))
}

fn Desk.split_tasks(self) -> List<TaskPath> {
  tasks = @node.board.tasks
  tasks.paths_within([]).filter(path => tasks.get(path)?.stage == :split)
}

// Returns whether the node finished a task.
fn Desk.tick(edit self) -> Bool {
  @node.tick()
  finished = @node.board.results.paths_within([]).first_where(path => not @ledger.has(path))
  @collect(finished)
  finished is not none
}

fn Desk.collect(edit self, finished: TaskPath? = none) {
  calculation = @node.board.calculation
  output = @node.take_output()
  for event in output.events {
    if event is :yielded_root(_) and @node.board.finishing?.path == TaskPath() {
      @has_left_root = true
    }

    :adopted(paths, tasks) = event else continue
    for path in paths { @ledger[path] = all_of(calculation, path) }
    expect tasks == paths.sum(path => count_tasks(calculation, path))
  }

  // An orphan that's finished here may have been adopted at once.
  if finished is some(parent) and not @ledger.has(parent) {
    children = List.filled_by(calculation.width(parent), index => copy parent + [index])
    @ledger[parent] = if parent.is_empty() and @has_left_root {
      all_of(calculation, parent)
    } else {
      Salvage {
        tasks: children.sum(child => @ledger[child].tasks),
        cost: children.sum(child => @ledger[child].cost),
      }
    }
  }

  @ledger.retain((path, _) => @node.board.results.get(path) is not none)
  for packet in output.packets { @letters.push(Letter { packet, ledger: @ledger }) }
  @events += output.events
}

type Auditor {
  setup: Setup,
  desks: List<Desk?>,
  network: Network<Letter>,
  now: Int = 0,
  entries: List<Entry> = [],
  steals: Int = 0,
  computed: Int = 0,
  spent: Int = 0,
}

fn Auditor.tick(edit self) {
  @now += 1
  for id in 0..@desks.size { @switch(id) }
  while @network.receive(@now) is some(letter) {
    if edit @desks[letter.packet.to] is some(desk) and desk.receive(letter) { @steals += 1 }
  }

  for id in 0..@desks.size {
    edit desk = @desks[id] else continue
    has_finished = desk.tick()
    if has_finished { @computed += 1 }
    if has_finished or desk.node.board.finishing is not none { @spent += 1 }
    for letter in replace(edit desk.letters, []) { @network.send(@now, letter) }
    for event in replace(edit desk.events, []) {
      @entries.push(Entry { tick: @now, node: id, event })
    }
  }
}

fn Auditor.switch(edit self, id: Size) {
  is_down = is_dead(@setup.outages, id, @now)
  if is_down == is_dead(@setup.outages, id, @now - 1) { return }
  life = @entries.count(entry => entry.node == id and entry.event is :crashed)
  @desks[id] = if is_down { none } else { Desk(@setup, id, life) }
  @entries.push(Entry { tick: @now, node: id, event: if is_down { :crashed } else { :came_back } })
}

fn is_dead(outages: [Outage], id: Int, tick: Int) -> Bool {
  started = outages.count(outage => outage.node == id and outage.from <= tick)
  ended = outages.count(outage => outage.node == id and outage.until is some(end) and end <= tick)
  started > ended
}

// Returns how much of the answer was salvaged, once any node has it.
fn Auditor.salvaged(self) -> Salvage? {
  for slot in @desks {
    if slot is some(desk) and desk.ledger.get([]) is some(salvage) { return salvage }
  }

  none
}

// Expects the cluster to give the events and the counts that the auditor finds.
fn audit(setup: Setup) {
  var auditor = Auditor {
    setup,
    desks: List.filled_by(setup.node_count, id => some(Desk(setup, id, 0))),
    network: Network.new<Letter>(setup.conditions, random.new(setup.seed)),
  }

  last_change = setup.outages.map(outage => Int(outage.until else outage.from)).max() else 0
  while auditor.salvaged() is none {
    if auditor.now > last_change and auditor.desks.all(desk => desk is none) { break }
    auditor.tick()
  }

  var entries = List<Entry>()
  summary = cluster.run(setup, entry => entries.push(entry)) catch NoSurvivors(_) {
    expect auditor.salvaged() is none and entries == auditor.entries
    return
  }

  expect entries == auditor.entries
  expect summary.ticks == auditor.now and summary.traffic == auditor.network.traffic
  expect summary.steals == auditor.steals and summary.computed == auditor.computed
  expect summary.spent == auditor.spent
  expect Salvage { tasks: summary.outcome.salvaged, cost: summary.outcome.salvaged_cost }
    == auditor.salvaged()
}

test "the auditor agrees for a built-in calculation" (trial: Trial) {
  set_time_limit(120s)
  audit(trial.setup(trial.work(:built_in)))
}

test "the auditor agrees for a file" (trial: Trial) {
  set_time_limit(120s)
  audit(trial.setup(trial.work(:file)))
}

test "the auditor agrees for a file with a cutoff" (trial: Trial) {
  set_time_limit(120s)
  audit(trial.setup(trial.work(:file_with_cutoff)))
}

test "what arrives in a blackout is lost, and what arrives after it isn't" {
  set_time_limit(120s)
  for from in 1..40 by 3 {
    for length in [1, 2, 3, 4, 20] {
      outages =
        List.filled_by(3, node => { Outage { node, from: u32(from), until: u32(from + length) } })

      audit(Setup { calculation: :primes(20), node_count: 3, outages, seed: from })
    }
  }
}

// In this run, node 0 once counted its own child's result as salvage, because it had also sent that
// to a rival parent which then died.
test "a result isn't salvaged unless it's adopted" {
  audit(Setup {
    calculation: :queens(4),
    node_count: 5,
    conditions: Conditions { max_delay: 1, loss: 78, repeats: 98 },
    outages: [Outage { node: 2, from: 19, until: 35 }, Outage { node: 1, from: 130, until: 165 }],
    seed: 12884901929,
  })
}
