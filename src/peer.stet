// What a node remembers about one other node.
import ./task_path { TaskPath, is_within }

pub type Peer {
  pub life: Int = 0,  // the latest of its lives that this node has heard from
  pub heard_at: Int = 0,
  owed: List<TaskPath> = [],      // the tasks whose results it hasn't confirmed
  returned: List<TaskPath> = [],  // the tasks that this node has finished for it
  next_send: Int = 0,
}

pub fn Peer.new() -> Peer { Peer {} }

// Queues a task's result, to be sent until the peer confirms it.
pub fn Peer.owe(edit self, path: TaskPath) {
  if @owed.has(path) { return }
  @owed.push(path)
  @next_send = 0
}

// A confirmed result is still lost if the peer dies, so the task is remembered.
pub fn Peer.return_result(edit self, path: TaskPath) {
  @owe(path)
  @returned.push(path)
}

pub fn Peer.was_returned(self, path: TaskPath) -> Bool { @returned.has(path) }

pub fn Peer.take_returned(edit self) -> List<TaskPath> { replace(edit @returned, []) }

pub fn Peer.confirm(edit self, path: [Int]) { @owed.retain(owed => not is_within(owed, path)) }

// Returns the tasks whose results should be sent now. They're due again after a round trip.
pub fn Peer.take_due(edit self, now: Int, round_trip: Int) -> List<TaskPath> {
  if @owed.is_empty() or now < @next_send { return [] }
  @next_send = now + round_trip
  @owed
}
