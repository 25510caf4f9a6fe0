// An adversary picks which node runs, which message arrives, repeats or is lost, and who crashes.
// Unlike the simulated network, it can hold a message for any time, and starve a node of ticks. A
// referee keeps its own record of what each node has been told, and checks each thing that it does.
import random
import ./event { Event }
import ./helpers { Sample, add_up_costs, count_tasks, run_alone, tasks_on }
import ./message { Packet }
import ./network { Percent }
import ./node { Charter, Node }
import ./task_path { TaskPath }
import ./trials { Kind, Work, draw_work }

const node_count = 3

// A task, and how many ticks in a row a node has spent on it.
data Streak { path: TaskPath, ticks: Int }

type Game {
  charter: Charter,
  nodes: List<Node> = [],
  lives: List<Int> = List.filled(node_count, 0),
  in_flight: List<Packet> = [],
  computed: Int = 0,
  // For each node: the results that it has met in this life, and each peer's latest life.
  known: List<List<TaskPath>> = List.filled(node_count, []),
  heard: List<List<Int>> = List.filled(node_count, List.filled(node_count, 0)),
  streaks: List<Streak?> = List.filled(node_count, none),
  spent: Int = 0,
}

fn Game.new(work: Work) -> Game {
  Work { calculation, min_steal, .. } = work
  charter = Charter { calculation, node_count, round_trip: 2, min_steal }
  Game { charter, nodes: List.filled_by(node_count, id => Node(id, 0, charter, random.new(id))) }
}

fn Game.knows(self, id: Int, path: TaskPath) -> Bool {
  @known[id].any(top => path.starts_with(top))
}

fn Game.is_worth_lending(self, path: TaskPath) -> Bool {
  add_up_costs(@charter.calculation, path) >= @charter.min_steal
}

// These are in the order that they were created.
fn Game.waiting_at(self, id: Int) -> List<TaskPath> {
  tasks_on(@nodes[id].board).filter(task => task.1 is :waiting).map(task => copy task.0)
}

fn Game.lendable(self, waiting: [TaskPath]) -> List<TaskPath> {
  waiting.filter(path => @is_worth_lending(path) and waiting.all(other => other.size >= path.size))
}

fn Game.crash(edit self, id: Int) {
  @lives[id] += 1
  @nodes[id] = Node(id, @lives[id], @charter, random.stream(id, @lives[id]))
  @known[id] = []
  @streaks[id] = none
  @heard[id] = List.filled(node_count, 0)
}

fn Game.tick(edit self, id: Int) {
  @nodes[id].tick()
  busy_with = @streaks[id]?.path
  worked_on = @collect(id).filter_map(event => {
    if event is :advanced(path) | :finished(path) { path } else { none }
  })

  // Whatever else happens, only a crash or a result stops a task that's been begun.
  expect worked_on.size <= 1 and (busy_with is none or worked_on.first() == busy_with)
}

// A task is finished on the tick that uses up its cost, and on no other.
fn Game.spend(edit self, id: Int, path: TaskPath, is_finished: Bool) {
  ticks = 1 + (@streaks[id]?.ticks else 0)
  expect is_finished == (ticks == @charter.calculation.cost(path))
  @streaks[id] = if is_finished { none } else { Streak { path, ticks } }
  @spent += 1
}

fn Game.deliver(edit self, packet: Packet) {
  id = packet.to
  is_routine = packet.life == @heard[id][packet.from]
  @heard[id][packet.from] = max(@heard[id][packet.from], packet.life)
  match packet.message {
    :results(outcomes, _) => @known[id] += outcomes.value.map(news => copy news.path)
    :grant(_, outcomes) => @known[id] += outcomes.map(news => copy news.path)
    else => {}
  }

  if @streaks[id] is some(streak) and @knows(id, streak.path) { @streaks[id] = none }

  waiting = if packet.message is :steal { @waiting_at(id) } else { [] }
  sent_before = @in_flight.size
  @nodes[id].receive(packet)
  expect @collect(id).all(event => event is not :advanced(_) | :finished(_))
  if packet.message is :steal and is_routine {
    granted = @in_flight[sent_before..].filter_map(reply => {
      if reply.message is :grant(path, _) { copy path } else { none }
    })

    expect granted == @lendable(waiting).first_items(1)
  }
}

fn Game.collect(edit self, id: Int) -> List<Event> {
  output = @nodes[id].take_output()
  for event in output.events {
    if event is :advanced(path) | :finished(path) | :stole(path, _) { expect not @knows(id, path) }
    if event is :advanced(path) | :finished(path) { @spend(id, path, event is :finished(_)) }
    if event is :stole(_, _) { expect @streaks[id] is none }
    if event is :finished(path) {
      @known[id].push(path)
      @computed += 1
    }
  }

  for packet in output.packets {
    if packet.message is :grant(path, carried) {
      expect not @knows(id, path) and @is_worth_lending(path)
      expect @known[id].all(part => {
        not part.starts_with(path) or carried.any(outcome => part.starts_with(outcome.path))
      })
    }

    if packet.message is :steal { expect @streaks[id] is none }
    @in_flight.push(packet)
  }

  output.events
}

fn Game.make_trouble(edit self, edit rng: random.Rng) {
  id = rng.below(node_count)
  roll = rng.below(200)
  if roll == 0 { return @crash(id) }
  if roll == 1 { return for_a_while(() => @tick(id)) }
  if roll < 50 or @in_flight.is_empty() { return @tick(id) }

  index = rng.below(@in_flight.size)
  packet = if roll < 65 { @in_flight[index] } else { @in_flight.swap_remove(index) }
  if roll < 170 { @deliver(packet) }
}

// This is long enough for a node to give up on all of its peers.
fn for_a_while(act: fn()) {
  for _ in 0..30 { act() }
}

// Delivers every message, and then gives each node a tick.
fn Game.play_fair(edit self) {
  for packet in replace(edit @in_flight, []) { @deliver(packet) }
  for id in 0..node_count { @tick(id) }
}

type Moves = Int where 0 <= it <= 1500

// All that's drawn for a game in which the adversary makes trouble.
data Bout { sample: Sample, moves: Moves, seed: Int }

// The rules hold while the adversary makes its moves, and the answer comes once it stops.
fn play_against_adversary(bout: Bout, kind: Kind) {
  work = draw_work(kind, bout.sample, bout.seed)
  var game = Game(work), rng = random.new(bout.seed)
  for _ in 0..bout.moves { game.make_trouble(edit rng) }

  // One machine needs a tick to split each task, and its cost. The rest allows for timeouts.
  for _ in 0..count_tasks(work.calculation) + work.cost + 100 {
    if game.nodes.any(node => node.board.results.is_settled([])) { break }
    game.play_fair()
  }

  game.expect_answer()
}

fn Game.expect_answer(self) {
  answers = @nodes.filter_map(node => node.board.results.get([])?.answer.value)
  expect not answers.is_empty() and answers.all(answer => answer == run_alone(@charter.calculation))
}

test "the rules hold against an adversary, for a built-in calculation" (bout: Bout) {
  set_time_limit(120s)
  play_against_adversary(bout, :built_in)
}

test "the rules hold against an adversary, for a file" (bout: Bout) {
  set_time_limit(120s)
  play_against_adversary(bout, :file)
}

test "the rules hold against an adversary, for a file with a cutoff" (bout: Bout) {
  set_time_limit(120s)
  play_against_adversary(bout, :file_with_cutoff)
}

// How many ticks a node lasts between its crashes. The longest outlasts every timeout.
type Lifespan = Int where 1 <= it <= 60

test "the answer comes while one node stays up, though the others never stop crashing" (
  bout: Bout,
  lifespans: [Lifespan; node_count],
) {
  set_time_limit(120s)
  work = draw_work(each(Kind.file, :file_with_cutoff), bout.sample, bout.seed)
  var game = Game(work), rng = random.new(bout.seed)
  for _ in 0..bout.moves { game.make_trouble(edit rng) }

  // The others soon have more crashes than the survivor. After that, each task can be lent to one
  // of them and be taken back, before the survivor splits it.
  survivor = rng.below(node_count)
  setbacks = game.lives[survivor] + 3 + count_tasks(work.calculation)
  for tick in 1..=setbacks * 100 + work.cost {
    if game.nodes.any(node => node.board.results.is_settled([])) { break }
    for id in 0..node_count {
      if id != survivor and tick % lifespans[id] == 0 { game.crash(id) }
    }

    game.play_fair()
  }

  game.expect_answer()
}

// Heartbeats get through, and so do the results that a lender is waiting for, so no parent is ever
// taken for dead. Any other message may be lost, however often it's sent.
fn Game.is_vital(self, packet: Packet) -> Bool {
  match packet.message {
    :heartbeat(_) => true
    :results(outcomes, _) => outcomes.any(news => @nodes[packet.to].board.has_task(news.path))
    else => false
  }
}

test "while every parent is alive and heard from, nothing is orphaned and no work is wasted" (
  sample: Sample,
  loss: Percent,
  seed: Int,
) {
  set_time_limit(120s)
  work = draw_work(each(Kind.built_in, :file), sample, seed)
  var game = Game(work), rng = random.new(seed)
  while not game.nodes[0].board.results.is_settled([]) {
    game.in_flight =
      game.in_flight.filter(packet => game.is_vital(packet) or rng.below(100) >= loss)
    game.play_fair()
    expect game.nodes.all(node => node.board.results.within([]).all(known => known.salvaged == 0))
  }

  expect game.computed == count_tasks(work.calculation) and game.spent == work.cost
}
