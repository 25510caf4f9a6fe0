// What a node remembers about one other node.
import ./task_path { TaskPath, is_within }

// A result that the peer hasn't confirmed, and when to send it next.
data Owed { path: TaskPath, due_at: Int = 0 }

pub type Peer {
  pub life: Int = 0,  // the latest of its lives that this node has heard from
  pub heard_at: Int = 0,
  owed: List<Owed> = [],
  returned: List<TaskPath> = [],  // the tasks that this node has finished for it
  spares: List<TaskPath> = [],    // the results that it has sent here, whose parents are elsewhere
}

pub spec fn Peer.is_owed(self, path: TaskPath) -> Bool {
  any owed in @owed { owed.path == path }
}

pub spec fn Peer.is_due(self, path: TaskPath, now: Int) -> Bool {
  any owed in @owed { owed.path == path and owed.due_at <= now }
}

pub fn Peer.new() -> Peer { Peer {} }

// Queues a task's result, to be sent until the peer confirms it.
pub fn Peer.owe(edit self, path: TaskPath) {
  claim @is_owed(path)

  if @owed.all(owed => owed.path != path) { @owed.push(Owed { path }) }
}

// A confirmed result is still lost if the peer dies, so the task is remembered.
pub fn Peer.return_result(edit self, path: TaskPath) {
  @owe(path)
  @returned.push(path)
}

pub fn Peer.was_returned(self, path: TaskPath) -> Bool { @returned.has(path) }

// A result that the peer is taking to a parent elsewhere is no orphan while the peer lives.
pub fn Peer.keep_spare(edit self, path: TaskPath) { @spares.push(path) }

// Returns the results that may never reach their parents if the peer dies.
pub fn Peer.take_entrusted(edit self) -> List<TaskPath> {
  replace(edit @returned, []) + replace(edit @spares, [])
}

pub fn Peer.confirm(edit self, path: [Int]) { @owed.retain(owed => not is_within(owed.path, path)) }

// Returns the tasks whose results should be sent now. Each is due again after a round trip, and
// no sooner. An early copy could go inside a larger result, which the peer would take for an
// orphan.
pub fn Peer.take_due(edit self, now: Int, round_trip: Int) -> List<TaskPath> {
  claim every path: TaskPath { result.has(path) == (old self).is_due(path, now) }

  var due = List<TaskPath>()
  for edit owed in @owed {
    if now < owed.due_at { continue }
    owed.due_at = now + round_trip
    due.push(owed.path)
  }

  due
}
