// The rules that every node follows. A node sees only its own clock and the packets that reach it.
import random
import ./board { Board }
import ./calculation { Calculation }
import ./event { Event }
import ./message { Message, NodeId, Packet }
import ./outcome { Outcome }
import ./peer { Peer }
import ./task_path { TaskPath, is_within }

// What every node is told when it starts.
pub data Charter {
  calculation: Calculation,
  node_count: Int,
  round_trip: Int,  // the most ticks that a message and its reply should take
}

pub data Output { packets: List<Packet> = [], events: List<Event> = [] }

// A task that one node does for another. Each of the two keeps its own record.
data Loan { path: TaskPath, peer: NodeId }

pub type Node {
  id: NodeId,
  charter: Charter,
  rng: random.Rng,
  pub readonly board: Board,
  peers: List<Peer>,  // by id, with an unused one for this node
  now: Int = 0,
  lent: List<Loan> = [],
  borrowed: List<Loan> = [],
  next_steal: Int = 0,
  output: Output = Output {},
}

// Node 0 begins with the original problem.
pub fn Node.new(id: NodeId, charter: Charter, rng: random.Rng) -> Node {
  var board = Board(charter.calculation)
  if id == 0 { board.start([]) }
  Node { id, charter, rng, board, peers: List.filled(charter.node_count, Peer()) }
}

// Returns what the node has sent and done since the last call.
pub fn Node.take_output(edit self) -> Output { replace(edit @output, Output {}) }

pub fn Node.tick(edit self) {
  @now += 1
  @work()
  for id in 0..@peers.size { @send_results(id) }
}

// Does one step of work, or else looks for some.
fn Node.work(edit self) {
  match @board.work() {
    some(:started(_)) => {}
    some(:finished(done)) => {
      @note(:finished(done.path))
      @close_loans(done)
    }
    none => @try_to_steal()
  }
}

pub fn Node.receive(edit self, packet: Packet) {
  match packet.message {
    :steal => @lend(packet.from)
    :grant(path) => @borrow(packet.from, path)
    :release(path) => @take_back(loan => loan.peer == packet.from and loan.path == path)
    :results(outcomes) => {
      for news in outcomes { @learn(news) }
      @send(packet.from, :confirm(outcomes.map(news => news.path)))
    }
    :confirm(paths) => for path in paths { @peers[packet.from].confirm(path) }
  }
}

fn Node.try_to_steal(edit self) {
  if @now < @next_steal { return }
  others = List.filled_by(@charter.node_count, id => id).filter(id => id != @id)
  victim = @rng.choice(others) else return
  @send(victim, :steal)
  @next_steal = @now + @charter.round_trip
}

fn Node.lend(edit self, thief: NodeId) {
  path = @board.lend() else return
  @lent.push(Loan { path, peer: thief })
  @send(thief, :grant(path))
}

// A stolen task is started at once, so it can't be stolen again and go around in a circle.
fn Node.borrow(edit self, victim: NodeId, path: TaskPath) {
  if @borrowed.any(loan => loan.peer == victim and loan.path == path) { return }  // a repeat
  if @board.is_settled(path) { return @peers[victim].owe(path) }
  if @board.has_task(path) or not @board.is_idle() { return @send(victim, :release(path)) }

  @borrowed.push(Loan { path, peer: victim })
  @note(:stole(path, victim))
  @board.start(path)
  @next_steal = @now
}

fn Node.take_back(edit self, is_over: fn(Loan) -> Bool) {
  for loan in remove_loans(edit @lent, is_over) { @board.take_back(loan.path) }
}

fn Node.learn(edit self, news: Outcome) {
  if @board.is_settled(news.path) { return }
  @board.learn(news)
  @close_loans(news)
}

// Ends the loans that a new result settles, and sends it to the nodes that are waiting for it.
fn Node.close_loans(edit self, news: Outcome) {
  @lent.retain(loan => not is_within(loan.path, news.path))
  for loan in remove_loans(edit @borrowed, loan => is_within(loan.path, news.path)) {
    @peers[loan.peer].owe(loan.path)
  }
}

fn remove_loans(edit loans: List<Loan>, is_over: fn(Loan) -> Bool) -> List<Loan> {
  removed = loans.filter(is_over)
  loans.retain(loan => not is_over(loan))
  removed
}

// If a result has since become part of a larger one, the larger one goes in its place.
fn Node.send_results(edit self, to: NodeId) {
  due = @peers[to].take_due(@now, @charter.round_trip)
  if due.is_empty() { return }
  @send(to, :results(@board.results.filter(known => due.any(path => is_within(path, known.path)))))
}

fn Node.send(edit self, to: NodeId, take message: Message) {
  @output.packets.push(Packet { from: @id, to, message })
}

fn Node.note(edit self, take event: Event) { @output.events.push(event) }
