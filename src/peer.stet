// What a node remembers about one other node.
import sorted { SortedMap }
import ./task_path { TaskPath, paths_within }

pub type Peer {
  pub life: Int = 0,  // the latest of its lives that this node has heard from
  pub heard_at: Int = 0,
  // The results that it hasn't confirmed, and when to send each next.
  owed: SortedMap<TaskPath, Int> = SortedMap.new(),
  next_due: Int = Int.max_value(),  // None of those is due before this.
  returned: Set<TaskPath> = Set(),  // the tasks that this node has finished for it
  spares: List<TaskPath> = [],  // the results that it has sent here, whose parents are elsewhere
}
  claim @owed.is_valid()
  claim every path: TaskPath {
    if @owed.get(path) is some(due_at) { @next_due <= due_at }
  }

pub spec fn Peer.is_owed(self, path: TaskPath) -> Bool { @owed.has(path) }

pub spec fn Peer.is_due(self, path: TaskPath, now: Int) -> Bool {
  @owed.get(path) is some(due_at) and due_at <= now
}

pub fn Peer.new() -> Peer { Peer {} }

// Queues a task's result, to be sent until the peer confirms it.
pub fn Peer.owe(edit self, path: TaskPath) {
  claim @is_owed(path)

  if @owed.has(path) { return }
  _ = @owed.put(path, 0)
  @next_due = min(@next_due, 0)
}

// A confirmed result is still lost if the peer dies, so the task is remembered.
pub fn Peer.return_result(edit self, path: TaskPath) {
  @owe(path)
  @returned.add(path)
}

pub fn Peer.was_returned(self, path: TaskPath) -> Bool { @returned.has(path) }

// A result that the peer is taking to a parent elsewhere is no orphan while the peer lives.
pub fn Peer.keep_spare(edit self, path: TaskPath) { @spares.push(path) }

// Returns the results that may never reach their parents if the peer dies.
pub fn Peer.take_entrusted(edit self) -> List<TaskPath> {
  replace(edit @returned, Set()).into_list() + replace(edit @spares, [])
}

pub fn Peer.confirm(edit self, top: TaskPath) {
  for path in paths_within(@owed, top) { _ = @owed.remove(path) }
}

// Returns the tasks whose results should be sent now. Each is due again after a round trip, and
// no sooner. An early copy could go inside a larger result, which the peer would take for an
// orphan.
pub fn Peer.take_due(edit self, now: Int, round_trip: Int) -> List<TaskPath> {
  claim every path: TaskPath { result.has(path) == (old self).is_due(path, now) }

  if now < @next_due { return [] }
  due = @owed.iter().filter_map((path, due_at) => if due_at <= now { copy path } else { none })
  for path in due { _ = @owed.put(path, now + round_trip) }
  @next_due = @owed.values().min() else Int.max_value()
  due
}
