// How a node notices that a peer has died or a message was lost, and restarts the work.
part of node

// A heartbeat goes out once in each round trip. A thief gives up on its lender after this many.
const thief_patience = 8

// A lender waits longer, so that what a dead thief left behind has been dealt with first.
const lender_patience = 12

fn Node.send_heartbeat(edit self, to: NodeId) {
  heartbeat = Heartbeat {
    lent: @lent.paths_with(to),
    borrowed: @borrowed.paths_with(to),
    has_root: @board.has_task([]),
  }

  @send(to, :heartbeat(heartbeat))
}

// Only the other end of a loan renews it. Otherwise two nodes that had each lent the same task to
// the other, in grants that were lost, would wait for each other forever.
fn Node.hear_heartbeat(edit self, from: NodeId, heartbeat: Heartbeat) {
  @lent.renew(heartbeat.borrowed, from, @peers[from].life, @now)
  @borrowed.renew(heartbeat.lent, from, @peers[from].life, @now)
  if not heartbeat.has_root { return }
  @root_heard_at = @now
  if @defers_to(from) and @board.has_task([]) {
    @note(:yielded_root(from))
    @abandon([])
  }
}

// Silence can't tell a crash from lost messages, so everything that follows is safe for both.
fn Node.expire_loans(edit self) {
  for loan in @borrowed.end_older_than(@ago(thief_patience)) { @abandon(loan.path.value) }

  for loan in @lent.end_older_than(@ago(lender_patience)) {
    @board.take_back(loan.path.value)
    @note(:gave_up_on(loan.path.value, loan.peer))
  }
}

// A peer has crashed and come back, perhaps too quickly to be missed. It has forgotten the tasks
// that it lent, and every advertisement that it confirmed.
fn Node.welcome_back(edit self, id: NodeId, life: Int) {
  claim adds_no_task(old @board.tasks, @board.tasks)

  @peers[id].life = life
  for loan in @borrowed.end_with(id) { @abandon(loan.path.value) }

  @advertise_entrusted(id)
  for path in @board.results.orphan_paths() { @peers[id].owe(path) }
}

// Nobody lent the original problem, so the steadiest survivor stands in for its lender.
fn Node.should_take_over(self) -> Bool {
  if @root_heard_at >= @ago(lender_patience) or @board.has_task([]) { return false }
  for id in 0..@peers.size {
    if id != @id and @seems_alive(id) and @defers_to(id) { return false }
  }

  true
}

// Whether a peer has the better right to the original problem.
fn Node.defers_to(self, id: NodeId) -> Bool { rank(id, @peers[id].life) < rank(@id, @life) }

// The fewest crashes come first, and then the lowest number. A node's first crash doesn't count.
fn rank(id: NodeId, crashes: Int) -> (Int, NodeId) { (max(crashes - 1, 0), id) }

fn Node.take_over(edit self) {
  if @board.results.is_settled([]) { return }
  @note(:took_over_root)
  @board.start([])
  @adopt_children([])
}

fn Node.seems_alive(self, id: NodeId) -> Bool { @peers[id].heard_at >= @ago(thief_patience) }

fn Node.ago(self, round_trips: Int) -> Int { @now - round_trips * @charter.round_trip }
