// How tasks go from busy nodes to idle ones, and their results come back.
part of node

// Two nodes can fall into step forever: each gets its own task back, turns down the other's, and
// lends its own again, all in one tick. Missing one request lets the other keep its task and start
// it. This is so high that any chance in the network will have broken the cycle first.
const max_turned_down = 1000

fn Node.try_to_steal(edit self) {
  if @now < @next_steal { return }
  if @turned_down >= max_turned_down {
    @turned_down = 0
    @next_steal = @now + @charter.round_trip
    return
  }

  others =
    List.filled_by(@charter.node_count, id => id).filter(id => id != @id and @seems_alive(id))
  peer = @rng.choice(others) else return
  @send(peer, :steal)
  @next_steal = @now + @charter.round_trip
}

fn Node.lend(edit self, thief: NodeId) {
  // The thief is sent a shallowest waiting task, with its known parts, unless those are all small.
  claim if has_lendable(old @board.tasks) {
    new_grant(old @output, @output, thief) is some(:grant(granted, _))
      and is_shallowest_lendable(old @board.tasks, granted)
      and none_shallower(@board.tasks, granted)
      and spares_thief(@output, @board.results)
  } else {
    identical(self, old self)
  }

  path = @board.lend() else return
  @lent.open(path, thief, @peers[thief].life, @now)
  @send(thief, :grant(path, @board.results.within(path)))
}

// A stolen task is started at once, so it can't be stolen again and go around in a circle.
fn Node.borrow(edit self, lender: NodeId, path: TaskPath) {
  // A node that's partway through finishing a task accepts no other.
  claim if old @board.finishing is not none {
    identical(@board, old @board) and @borrowed.all == old @borrowed.all
  }

  // The lender took the task back for want of news, and has lent it here again.
  if @borrowed.has(path, lender) or @peers[lender].was_returned(path) { return }
  if @board.results.is_settled(path) { return @peers[lender].return_result(path) }
  is_busy = not @board.is_idle()
  if is_busy { @turned_down += 1 }
  if is_busy or @board.has_task(path) { return @send(lender, :release(path)) }

  @borrowed.open(path, lender, @peers[lender].life, @now)
  @note(:stole(path, lender))
  @board.start(path)
  @adopt_children(path)
  @next_steal = @now
}

fn Node.end_loan(edit self, peer: NodeId, path: TaskPath) {
  if @lent.end(path, peer) { @board.take_back(path) }
  if @borrowed.end(path, peer) { @abandon(path) }
}

// Records a result that a peer sent in the given life, and tells the nodes that need it.
fn Node.receive_result(edit self, from: NodeId, life: Int, news: Outcome) {
  claim @board.results.settles(news.path)
  claim only_settled_work_ends(old self, self) and heard_from_nobody(old self, self)

  if @board.results.is_settled(news.path) { return }
  has_parent = @board.has_parent_of(news.path)
  if news.is_orphan() and has_parent { @note(:adopted([news.path], news.tasks)) }
  is_spare = not news.is_orphan() and not has_parent and life == @peers[from].life
  if is_spare { @peers[from].keep_spare(news.path) }

  @board.record_if_new(news)
  @tell_thieves(from, life, news)
  @tell_lenders(news)
}

// Spares this node's thieves the work that a new result covers. A result that isn't an orphan, and
// is for just a part of a lent task, is already on its way up to that task's thief.
fn Node.tell_thieves(edit self, from: NodeId, life: Int, news: Outcome) {
  proved require @board.results.settles(news.path)
  claim only_settled_loans_end(old @lent.all, @lent.all, @board.results)

  // A thief hears of an orphan that overlaps its task, though that came after the grant.
  claim every loan in old @lent.all {
    overlaps = loan.path.value.is_prefix_of(news.path) or news.path.is_prefix_of(loan.path.value)
    if news.is_orphan() and overlaps and (loan.peer != from or loan.life > life) {
      loan.peer < @peers.size and @peers[loan.peer].is_owed(news.path)
    }
  }

  var loans = @lent.end_within(news.path)
  if news.is_orphan() { loans += @lent.over(news.path) }
  for index, loan in loans {
    invariant every told in loans[..index] {
      if told.peer != from or told.life > life {
        told.peer < @peers.size and @peers[told.peer].is_owed(news.path)
      }
    }

    // The sender knows the result, unless it has crashed since and stolen the task afresh.
    if loan.peer != from or loan.life > life { @peers[loan.peer].owe(news.path) }
  }
}

// Sends a new result to the nodes that are waiting for it.
fn Node.tell_lenders(edit self, news: Outcome) {
  proved require @board.results.settles(news.path)
  claim only_settled_loans_end(old @borrowed.all, @borrowed.all, @board.results)

  for loan in @borrowed.end_within(news.path) { @peers[loan.peer].return_result(loan.path.value) }
}

fn Node.send_results(edit self, to: NodeId) {
  claim every path: TaskPath {
    if (old @peers)[to].is_due(path, @now) {
      @output.packets.last() is some(packet)
        and packet.to == to
        and packet.message is :results(sent, _)
        and settles(sent.value, path)
    }
  }

  outcomes = @peers[to].take_due(@board.results, @now, @charter.round_trip) else return
  returned = outcomes.value.filter_map(known => {
    is_returned = not known.is_orphan() and @peers[to].was_returned(known.path)
    if is_returned { copy known.path } else { none }
  })

  @send(to, :results(outcomes, returned))
}
