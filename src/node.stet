// The rules that every node follows. A node sees only its own clock and the packets that reach it.
import random
import ./board { Board, is_shallowest_waiting, settles }
import ./calculation { Calculation }
import ./event { Event }
import ./loans { Loans }
import ./message { Heartbeat, Message, NodeId, Packet }
import ./outcome { Outcome }
import ./peer { Peer }
import ./task_path { TaskPath, is_child, is_within }

// What every node is told when it starts.
pub data Charter {
  calculation: Calculation,
  node_count: Int,
  round_trip: Int,  // the most ticks that a message and its reply should take
}

// A heartbeat goes out once in each round trip. A thief gives up on its victim after this many.
const thief_patience = 8

// A victim waits longer, so that what a dead thief left behind has been dealt with first.
const victim_patience = 12

pub data Output { packets: List<Packet> = [], events: List<Event> = [] }

pub type Node {
  id: NodeId,
  life: Int,
  charter: Charter,
  rng: random.Rng,
  pub readonly board: Board,
  peers: List<Peer>,  // by id, with an unused one for this node
  now: Int = 0,
  lent: Loans = Loans(),
  borrowed: Loans = Loans(),
  next_steal: Int = 0,
  root_heard_at: Int = 0,  // when a peer last said that it had the original problem
  output: Output = Output {},
}
  // Until it crashes, a node forgets no result, whatever it's told.
  claim every method {
    @board.calculation == old @board.calculation and every path: TaskPath {
      if settles(old @board.results, path) { settles(@board.results, path) }
    }
  }

// `life` counts the node's earlier starts. Node 0 begins its first life with the original problem.
pub fn Node.new(id: NodeId, life: Int, charter: Charter, rng: random.Rng) -> Node {
  var board = Board(charter.calculation)
  if id == 0 and life == 0 { board.start([]) }
  Node { id, life, charter, rng, board, peers: List.filled(charter.node_count, Peer()) }
}

// Returns what the node has sent and done since the last call.
pub fn Node.take_output(edit self) -> Output { replace(edit @output, Output {}) }

pub fn Node.tick(edit self) {
  @now += 1
  @expire_loans()
  if @should_take_over() { @take_over() }

  // Working right after loans expire means that a node makes progress even if every grant is lost.
  @work()
  for id in 0..@peers.size {
    if id == @id { continue }
    if @seems_alive(id) { @send_results(id) } else { @advertise_returned(id) }
    if @now % @charter.round_trip == 0 { @send_heartbeat(id) }
  }
}

// Does one step of work, or else looks for some.
fn Node.work(edit self) {
  match @board.work() {
    some(:started(path)) => @adopt_children(path)
    some(:finished(done)) => {
      @note(:finished(done.path))
      @tell_victims(done)
    }
    none => @try_to_steal()
  }
}

pub fn Node.receive(edit self, packet: Packet) {
  // What a peer said before it crashed may no longer be true, as when it confirmed a result.
  if packet.life < @peers[packet.from].life { return }
  if packet.life > @peers[packet.from].life { @welcome_back(packet.from, packet.life) }
  @peers[packet.from].heard_at = @now

  match packet.message {
    :steal => @lend(packet.from)
    :grant(path, known) => {
      for news in known { @learn(packet.from, news) }
      @borrow(packet.from, path)
    }
    :release(path) => @end_loan(packet.from, path)
    :results(outcomes) => {
      for news in outcomes { @hear_result(packet.from, news) }
      @send(packet.from, :confirm(outcomes.map(news => news.path)))
    }
    :confirm(paths) => for path in paths { @peers[packet.from].confirm(path) }
    :heartbeat(heartbeat) => @hear_heartbeat(packet.from, heartbeat)
  }
}

fn Node.try_to_steal(edit self) {
  if @now < @next_steal { return }
  others =
    List.filled_by(@charter.node_count, id => id).filter(id => id != @id and @seems_alive(id))
  victim = @rng.choice(others) else return
  @send(victim, :steal)
  @next_steal = @now + @charter.round_trip
}

fn Node.lend(edit self, thief: NodeId) {
  // If any task is waiting, the thief is sent the shallowest.
  claim if any task in old @board.tasks { task.stage == :waiting } {
    @output.packets.last() is some(packet)
      and packet.to == thief
      and packet.message is :grant(granted, _)
      and is_shallowest_waiting(old @board.tasks, granted)
  }

  path = @board.lend() else return
  @lent.open(path, thief, @now)
  @send(thief, :grant(path, @board.results_within(path)))
}

// A stolen task is started at once, so it can't be stolen again and go around in a circle.
fn Node.borrow(edit self, victim: NodeId, path: TaskPath) {
  if @borrowed.has(path, victim) or @peers[victim].was_returned(path) { return }  // a repeat
  if @board.is_settled(path) { return @peers[victim].return_result(path) }
  if @board.has_task(path) or not @board.is_idle() { return @send(victim, :release(path)) }

  @borrowed.open(path, victim, @now)
  @note(:stole(path, victim))
  @board.start(path)
  @adopt_children(path)
  @next_steal = @now
}

fn Node.send_heartbeat(edit self, to: NodeId) {
  heartbeat = Heartbeat {
    lent: @lent.paths_with(to),
    borrowed: @borrowed.paths_with(to),
    has_root: @board.has_task([]),
  }

  @send(to, :heartbeat(heartbeat))
}

// Only the other end of a loan renews it. Otherwise two nodes that had each lent the same task to
// the other, in grants that were lost, would wait for each other forever.
fn Node.hear_heartbeat(edit self, from: NodeId, heartbeat: Heartbeat) {
  @lent.renew(heartbeat.borrowed, from, @now)
  @borrowed.renew(heartbeat.lent, from, @now)
  if not heartbeat.has_root { return }
  @root_heard_at = @now
  if from < @id and @board.has_task([]) {
    @note(:yielded_root(from))
    @abandon([])
  }
}

// Nobody lent the original problem, so the lowest-numbered survivor stands in for its victim.
fn Node.should_take_over(self) -> Bool {
  if @root_heard_at >= @ago(victim_patience) or @board.has_task([]) { return false }
  for id in 0..@id {
    if @seems_alive(id) { return false }
  }

  true
}

fn Node.take_over(edit self) {
  if @board.is_settled([]) { return }
  @note(:took_over_root)
  @board.start([])
  @adopt_children([])
}

// Silence can't tell a crash from lost messages, so everything that follows is safe for both.
fn Node.expire_loans(edit self) {
  for loan in @borrowed.end_older_than(@ago(thief_patience)) { @abandon(loan.path) }

  for loan in @lent.end_older_than(@ago(victim_patience)) {
    @board.take_back(loan.path)
    @note(:gave_up_on(loan.path, loan.peer))
  }
}

fn Node.end_loan(edit self, peer: NodeId, path: TaskPath) {
  if @lent.end(path, peer) { @board.take_back(path) }
  if @borrowed.end(path, peer) { @abandon(path) }
}

// Stops work on a task that nobody is waiting for, and advertises the parts that are finished. The
// nodes that have other parts are released, and do the same.
fn Node.abandon(edit self, path: TaskPath) {
  if @board.has_parent_of(path) { return }  // Its parent has been restarted here.
  @board.abandon(path)
  ended = @lent.end_within(path) + @borrowed.end_within(path)
  for loan in ended { @send(loan.peer, :release(loan.path)) }
  @advertise(path)
}

// A peer has crashed and come back, perhaps too quickly to be missed. It has forgotten the tasks
// that it lent, and every advertisement that it confirmed.
fn Node.welcome_back(edit self, id: NodeId, life: Int) {
  @peers[id].life = life
  for loan in @borrowed.end_with(id) { @abandon(loan.path) }
  @advertise_returned(id)
  for known in @board.results {
    if known.is_orphan() { @peers[id].owe(known.path) }
  }
}

fn Node.advertise_returned(edit self, dead: NodeId) {
  for path in @peers[dead].take_returned() {
    // If it's part of an orphan already, the node that advertised that may have died too soon.
    is_in_orphan = @board.results.any(known => known.is_orphan() and is_within(path, known.path))
    if is_in_orphan { @owe_everyone(path) } else { @advertise(path) }
  }
}

// Any node may be the one to restart the parent, so they all get the results.
fn Node.advertise(edit self, top: TaskPath) {
  orphans = @board.mark_orphans(path => is_within(path, top))
  if orphans.is_empty() { return }
  @note(:advertised(top, orphans.size, orphans.sum(orphan => orphan.tasks)))
  for orphan in orphans { @owe_everyone(orphan.path) }
}

fn Node.owe_everyone(edit self, path: TaskPath) {
  for id, edit peer in @peers {
    if id != @id { peer.owe(path) }
  }
}

// A result that's older than its parent can only have come from an earlier run of that parent.
fn Node.adopt_children(edit self, parent: TaskPath) {
  for orphan in @board.mark_orphans(path => is_child(path, parent)) {
    @note(:adopted(orphan.path, orphan.tasks))
  }
}

fn Node.hear_result(edit self, from: NodeId, news: Outcome) {
  if @board.is_settled(news.path) { return }
  is_expected = @board.has_task(news.path)
  @learn(from, news)

  // The sender doesn't know yet that this node has abandoned the task.
  if not is_expected and not news.is_orphan() { @advertise(news.path) }
}

fn Node.learn(edit self, from: NodeId, news: Outcome) {
  if @board.is_settled(news.path) { return }
  if news.is_orphan() and @board.has_parent_of(news.path) { @note(:adopted(news.path, news.tasks)) }
  @board.learn(news)
  @tell_thieves(from, news)
  @tell_victims(news)
}

// Spares this node's thieves the work that a new result covers. A result that isn't an orphan, and
// is for just a part of a lent task, is already on its way up to that task's thief.
fn Node.tell_thieves(edit self, from: NodeId, news: Outcome) {
  var thieves = @lent.end_within(news.path).map(loan => loan.peer)
  if news.is_orphan() { thieves += @lent.peers_over(news.path) }
  for thief in thieves {
    if thief != from { @peers[thief].owe(news.path) }
  }
}

// Sends a new result to the nodes that are waiting for it.
fn Node.tell_victims(edit self, news: Outcome) {
  for loan in @borrowed.end_within(news.path) { @peers[loan.peer].return_result(loan.path) }
}

// If a result has since become part of a larger one, the larger one goes in its place.
fn Node.send_results(edit self, to: NodeId) {
  due = @peers[to].take_due(@now, @charter.round_trip)
  if due.is_empty() { return }
  @send(to, :results(@board.results.filter(known => due.any(path => is_within(path, known.path)))))
}

fn Node.seems_alive(self, id: NodeId) -> Bool { @peers[id].heard_at >= @ago(thief_patience) }

fn Node.ago(self, round_trips: Int) -> Int { @now - round_trips * @charter.round_trip }

fn Node.send(edit self, to: NodeId, take message: Message) {
  @output.packets.push(Packet { from: @id, life: @life, to, message })
}

fn Node.note(edit self, take event: Event) { @output.events.push(event) }
