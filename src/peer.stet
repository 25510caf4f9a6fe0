// What a node remembers about one other node.
import ./outbox { Outbox }
import ./task_path { TaskPath }

pub type Peer {
  pub life: Int = 0,  // the latest of its lives that this node has heard from
  pub heard_at: Int = 0,
  pub outbox: Outbox = Outbox(),
  returned: Set<TaskPath> = Set(),  // the tasks that this node has finished for it
  spares: List<TaskPath> = [],  // the results that it has sent here, whose parents are elsewhere
}

pub fn Peer.new() -> Peer { Peer {} }

// A confirmed result is still lost if the peer dies, so the task is remembered.
pub fn Peer.return_result(edit self, path: TaskPath) {
  @outbox.owe(path)
  @returned.add(path)
}

pub fn Peer.was_returned(self, path: TaskPath) -> Bool { @returned.has(path) }

// A result that the peer is taking to a parent elsewhere is no orphan while the peer lives.
pub fn Peer.keep_spare(edit self, path: TaskPath) { @spares.push(path) }

// Returns the results that may never reach their parents if the peer dies.
pub fn Peer.take_entrusted(edit self) -> List<TaskPath> {
  replace(edit @returned, Set()).into_list() + replace(edit @spares, [])
}
