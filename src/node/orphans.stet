// How finished results outlive the parent that was waiting for them.
part of node

spec fn still_owes(before: [Peer], after: [Peer]) -> Bool {
  after.size == before.size and every id in 0..before.size {
    every path: TaskPath {
      if before[id].is_owed(path) { after[id].is_owed(path) }
    }
  }
}

spec fn Node.owes_everyone(self, path: TaskPath) -> Bool {
  every id, peer in @peers { id == @id or peer.is_owed(path) }
}

// Whether every result that's known within a task is on its way to every other node.
spec fn Node.has_advertised(self, top: TaskPath) -> Bool {
  every path: TaskPath {
    if @board.results.has(path) and top.is_prefix_of(path) { @owes_everyone(path) }
  }
}

// Stops work on a task that nobody is waiting for, and advertises the parts that are finished. The
// nodes that have other parts are released, and do the same.
fn Node.abandon(edit self, path: TaskPath) {
  claim adds_no_task(old @board.tasks, @board.tasks)
  claim (old @board).has_parent_of(path) or @has_advertised(path)

  if @board.has_parent_of(path) { return }  // Its parent has been restarted here.
  @board.abandon(path)
  ended = @lent.end_within(path) + @borrowed.end_within(path)
  for loan in ended { @send(loan.peer, :release(loan.path.value)) }
  @advertise(path)
}

// Advertises the results that a dead peer was to pass up to their parents.
fn Node.advertise_entrusted(edit self, dead: NodeId) {
  for path in @peers[dead].take_entrusted() {
    // If it's part of an orphan already, the node that advertised that may have died too soon.
    is_in_orphan = @board.results.covering(path) is some(known) and known.is_orphan()
    if is_in_orphan { @owe_everyone(path) } else { @advertise_if_parentless(path) }
  }
}

// Sends every other node the result of a task that this one carried on with after abandoning it.
// If the parent has been restarted here it adopts the result, but others may be working on it too.
fn Node.broadcast_finished_orphan(edit self, orphan: Outcome) {
  proved require @board.results.has(orphan.path)
  claim @owes_everyone(orphan.path)

  if @board.has_parent_of(orphan.path) {
    @note(:adopted([orphan.path], orphan.tasks))
    @owe_everyone(orphan.path)
  } else {
    @advertise(orphan.path)
  }
}

fn Node.advertise_if_parentless(edit self, path: TaskPath) {
  known = @board.results.get(path) else return  // It has become part of a larger result.
  if not known.is_orphan() and not @board.has_parent_of(path) { @advertise(path) }
}

// Any node may be the one to restart the parent, so they all get the results.
fn Node.advertise(edit self, top: TaskPath) {
  claim @has_advertised(top)

  orphans = @board.results.paths_within(top)
  if orphans.is_empty() { return }
  tasks = @board.mark_orphans(orphans)
  @note(:advertised(top, orphans.size, tasks))
  for path in orphans { @owe_everyone(path) }
}

fn Node.owe_everyone(edit self, path: TaskPath) {
  claim @owes_everyone(path)

  for id, edit peer in @peers {
    if id != @id { peer.owe(path) }
  }
}

// A result that's older than its parent can only have come from an earlier run of that parent.
fn Node.adopt_children(edit self, parent: TaskPath) {
  orphans = @board.results.paths_within(parent).filter(path => is_child(path, parent))
  if orphans.is_empty() { return }
  tasks = @board.mark_orphans(orphans)
  @note(:adopted(orphans, tasks))
}
