// The rules that every node follows. A node sees only its own clock and the packets that reach it.
part node/stealing, node/failures, node/orphans, node/late

import random
import ./agenda { adds_no_task, has_lendable, is_lendable, is_shallowest_lendable, none_shallower }
import ./board { Board, adds_no_result, keeps_progress }
import ./calculation { Calculation, is_below }
import ./event { Event }
import ./job { TaskSize }
import ./known_results { Results, settles }
import ./loans { Loan, Loans }
import ./message { Heartbeat, Message, NodeId, Packet }
import ./outcome { Outcome }
import ./peer { Peer }
import ./task_path { TaskPath, is_child, is_within }

// What every node is told when it starts.
pub data Charter {
  calculation: Calculation,
  node_count: Int,
  round_trip: Int,          // the most ticks that a message and its reply should take
  min_steal: TaskSize = 1,  // the size of the smallest task that may be lent
}

pub data Output { packets: List<Packet> = [], events: List<Event> = [] }

pub type Node {
  id: NodeId,
  life: Int,
  charter: Charter,
  rng: random.Rng,
  pub readonly board: Board,
  peers: List<Peer>,  // by id, with an unused one for this node
  now: Int = 0,
  packets_sent: Int = 0,
  // The number of the latest grant or release, by its sender, that sender's life, and its task.
  last_words: Map<(NodeId, Int, TaskPath), Int> = Map(),
  lent: Loans = Loans(),
  borrowed: Loans = Loans(),
  next_steal: Int = 0,
  turned_down: Int = 0,    // the grants that it was too busy for, since it last did any work
  root_heard_at: Int = 0,  // when a peer last said that it had the original problem
  output: Output = Output {},
}
  // Until it crashes, a node forgets no result, whatever it's told.
  claim every method {
    @board.calculation == old @board.calculation and every path: TaskPath {
      if (old @board.results).settles(path) { @board.results.settles(path) }
    }
  }
  // It keeps the cutoff that it started with, which `send` holds every grant to.
  claim every method { @board.min_steal == old @board.min_steal }
  // Only a tick moves a task toward its finish, and only a result or a crash stops it.
  claim every method except [tick, work] { keeps_progress(old @board, @board) }
  // And a result comes only from a tick or a message.
  claim every method except [
    tick,
    work,
    receive,
    receive_late,
    receive_late_result,
    receive_result,
  ] { adds_no_result(old @board.results, @board.results) }
  // A result that's owed to a peer stays owed, until `receive` hears that it has arrived.
  claim every method except [receive] { still_owes(old @peers, @peers) }
  // Only `receive` sends a grant, and its claims say when.
  claim every method except [receive, lend, send, take_output] {
    grants_in(@output) == grants_in(old @output)
  }

spec fn grants_in(output: Output) -> [Packet] {
  output.packets.filter(packet => packet.message is :grant(_, _))
}

// The grant that a thief was sent, if that's the only one that a node has added to its output.
spec fn new_grant(before: Output, after: Output, thief: NodeId) -> Message? {
  packet = try after.packets.last()
  is_new = packet.message is :grant(_, _) and grants_in(after) == grants_in(before) + [packet]
  if is_new and packet.to == thief { packet.message } else { none }
}

// Whether the latest packet is a grant of an unfinished task, with all its parts that are known.
spec fn spares_thief(output: Output, results: Results) -> Bool {
  packet = output.packets.last() else return false
  :grant(granted, known) = packet.message else return false
  not results.settles(granted) and every part: TaskPath {
    if granted.is_prefix_of(part) and results.settles(part) { settles(known, part) }
  }
}

spec fn settles_all(results: Results, outcomes: [Outcome]) -> Bool {
  every news in outcomes { results.settles(news.path) }
}

// No task or loan is new or changed, and the only ones that are gone are those with a known result.
spec fn only_settled_work_ends(before: Node, after: Node) -> Bool {
  adds_no_task(before.board.tasks, after.board.tasks)
    and only_settled_loans_end(before.lent.all, after.lent.all, after.board.results)
    and only_settled_loans_end(before.borrowed.all, after.borrowed.all, after.board.results)
    and every path: TaskPath {
      if before.board.tasks.task_at(path) is not none {
        after.board.tasks.task_at(path) is not none or after.board.results.settles(path)
      }
    }
}

spec fn only_settled_loans_end(before: [Loan], after: [Loan], results: Results) -> Bool {
  (every loan in after { before.has(loan) })
    and every loan in before { after.has(loan) or results.settles(loan.path.value) }
}

// A task that's been begun gets this tick, and no other task does. A result is new only if this
// tick uses up its task's cost.
spec fn spends_one_tick(before: Board, after: Board) -> Bool {
  (before.finishing is not some(begun)
      or after.spent_on(begun.path) == begun.spent + 1
      or after.results.settles(begun.path))
    and (after.finishing is not some(going) or going.spent == before.spent_on(going.path) + 1)
    and every path: TaskPath {
      if after.results.has(path) {
        before.results.settles(path) or before.spent_on(path) + 1 == before.calculation.cost(path)
      }
    }
}

spec fn heard_from_nobody(before: Node, after: Node) -> Bool {
  after.root_heard_at == before.root_heard_at
    and after.peers.size == before.peers.size
    and every id, peer in before.peers {
      after.peers[id].heard_at == peer.heard_at and after.peers[id].life == peer.life
    }
}

// `life` counts the node's earlier starts. Node 0 begins its first life with the original problem.
pub fn Node.new(id: NodeId, life: Int, charter: Charter, rng: random.Rng) -> Node {
  claim result.output.packets.is_empty()
  claim result.board.calculation == charter.calculation
  claim result.board.min_steal == charter.min_steal

  var board = Board(charter.calculation, charter.min_steal)
  if id == 0 and life == 0 { board.start([]) }
  Node { id, life, charter, rng, board, peers: List.filled(charter.node_count, Peer()) }
}

// Returns what the node has sent and done since the last call.
pub fn Node.take_output(edit self) -> Output {
  claim result == old @output and @output == Output {}

  replace(edit @output, Output {})
}

pub fn Node.tick(edit self) {
  claim spends_one_tick(old @board, @board)

  @now += 1
  @expire_loans()
  if @should_take_over() { @take_over() }

  // Working right after loans expire means that a node makes progress even if every grant is lost.
  @work()
  for id in 0..@peers.size {
    if id == @id { continue }
    if @seems_alive(id) { @send_results(id) } else { @advertise_entrusted(id) }
    if @now % @charter.round_trip == 0 { @send_heartbeat(id) }
  }
}

// Does one step of work, or else looks for some.
fn Node.work(edit self) {
  claim spends_one_tick(old @board, @board)
  claim if old @board.finishing is not none { @output.packets == old @output.packets }

  // Any other node may be repeating a task that was abandoned, so they're all told its result.
  claim if old @board.finishing is some(begun) and begun.is_abandoned and @board.finishing is none {
    @owes_everyone(begun.path)
  }

  step = @board.work() else return @try_to_steal()
  @turned_down = 0
  match take step {
    :started(path) => @adopt_children(path)
    :advanced(path) => @note(:advanced(path))
    :finished(done) => {
      @note(:finished(done.path))
      @tell_lenders(done)
      if done.is_orphan() { @broadcast_finished_orphan(done) }
    }
  }
}

pub fn Node.receive(edit self, packet: Packet) {
  spec known_life = (old @peers)[packet.from].life

  // Every result that arrives is known from then on, whatever has happened to its sender.
  claim match packet.message {
    :results(outcomes, _) => settles_all(@board.results, outcomes.value)
    :grant(_, known) => settles_all(@board.results, known)
    else => true
  }

  // The next three claims say who gets a grant, and each packet falls under just one of them.
  // Anything but a request to steal gets none, and nor does a late request.
  claim if packet.message is not :steal or packet.life < known_life {
    grants_in(@output) == grants_in(old @output)
  }

  // An ordinary request gets one grant, of a shallowest waiting task, unless those are all small.
  claim if packet.message is :steal and packet.life == known_life {
    match new_grant(old @output, @output, packet.from) {
      some(:grant(granted, _)) =>
        is_shallowest_lendable(old @board.tasks, granted) and none_shallower(@board.tasks, granted)
      else => not has_lendable(old @board.tasks)
        and not has_lendable(@board.tasks)
        and grants_in(@output) == grants_in(old @output)
    }
  }

  // If the request shows that the thief has crashed, what was borrowed from it is dropped first.
  // The grant is then the shallowest of the rest.
  claim if packet.message is :steal and packet.life > known_life {
    match new_grant(old @output, @output, packet.from) {
      some(:grant(granted, _)) =>
        is_lendable(old @board.tasks, granted) and none_shallower(@board.tasks, granted)
      else => not has_lendable(@board.tasks) and grants_in(@output) == grants_in(old @output)
    }
  }

  // The thief is sent every part of its task that's known here. By the first claim, it then knows
  // them too.
  claim if grants_in(@output) != grants_in(old @output) { spares_thief(@output, @board.results) }

  // Only a peer's own confirmation, in its latest life, ends the sending of a result to it.
  claim every id, peer in old @peers {
    every path: TaskPath {
      if peer.is_owed(path) and not @peers[id].is_owed(path) {
        id == packet.from
          and packet.life >= known_life
          and packet.message is :confirm(paths)
          and any top in paths { top.is_prefix_of(path) }
      }
    }
  }

  // What a peer sent before a crash that's known here counts only for the results in it. By the
  // claims above, it gets no grant and confirms nothing.
  claim if packet.life < known_life {
    only_settled_work_ends(old self, self) and heard_from_nobody(old self, self)
  }

  claim if packet.life < known_life and packet.message is not :results(_, _) | :grant(_, [_, ..]) {
    identical(self, old self)
  }

  if packet.life < @peers[packet.from].life { return @receive_late(packet) }
  if packet.life > @peers[packet.from].life { @welcome_back(packet.from, packet.life) }
  @peers[packet.from].heard_at = @now

  match packet.message {
    :steal => @lend(packet.from)
    :grant(path, known) => {
      for news in known { @receive_result(packet.from, packet.life, news) }
      if @record_if_latest(packet, path) { @borrow(packet.from, path) }
    }
    :release(path) => if @record_if_latest(packet, path) { @end_loan(packet.from, path) }
    :results(outcomes, returned) => {
      for news in outcomes.value { @receive_result(packet.from, packet.life, news) }
      @acknowledge(packet.from, outcomes.value, returned)
    }
    :confirm(paths) => for path in paths { @peers[packet.from].confirm(path) }
    :heartbeat(heartbeat) => @hear_heartbeat(packet.from, heartbeat)
  }
}

// Answers a message of results, once they've been recorded.
fn Node.acknowledge(edit self, sender: NodeId, outcomes: [Outcome], returned: [TaskPath]) {
  proved require settles_all(@board.results, outcomes)
  claim only_settled_work_ends(old self, self) and heard_from_nobody(old self, self)

  // A thief may not know yet that this node has abandoned the task.
  for path in returned { @advertise_if_parentless(path) }
  @send(sender, :confirm(outcomes.map(news => news.path)))
}

// A grant that's repeated or overtaken would start a loan that's over, and such a release would end
// the task's next loan. So only news counts: what was sent after the last word on that task.
fn Node.record_if_latest(edit self, packet: Packet, path: TaskPath) -> Bool {
  key = (packet.from, packet.life, path)
  if @last_words.get(key) is some(latest) and packet.number <= latest { return false }
  @last_words[key] = packet.number
  true
}

fn Node.send(edit self, to: NodeId, take message: Message) {
  // A confirmation ends the sending of a result, so it has to be true.
  proved require if message is :confirm(paths) {
    every path in paths { @board.results.settles(path) }
  }

  // No task whose size is below the cutoff is ever lent.
  proved require if message is :grant(path, _) {
    not is_below(@board.calculation, path, @board.min_steal)
  }

  @output.packets.push(Packet { from: @id, life: @life, number: @packets_sent, to, message })
  @packets_sent += 1
}

fn Node.note(edit self, take event: Event) { @output.events.push(event) }
