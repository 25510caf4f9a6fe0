// What a node remembers about one other node.
import ./known_results { Results }
import ./outbox { Outbox }
import ./outcome { Outcome }
import ./task_path { TaskPath }

data Entrusted {
  returned: Set<TaskPath> = Set(),  // the tasks that this node has finished for the peer
  spares: List<TaskPath> = [],  // the results that it has sent here, whose parents are elsewhere
}

// Every tick looks at every peer, so the parts that are usually empty are kept out of the way.
pub type Peer {
  pub life: Int = 0,  // the latest of its lives that this node has heard from
  pub heard_at: Int = 0,
  outbox: Box<Outbox>? = none,
  entrusted: Box<Entrusted>? = none,
}

pub spec fn Peer.is_owed(self, path: TaskPath) -> Bool {
  @outbox is some(outbox) and outbox.value.is_owed(path)
}

pub spec fn Peer.is_due(self, path: TaskPath, now: Int) -> Bool {
  @outbox is some(outbox) and outbox.value.is_due(path, now)
}

pub fn Peer.new() -> Peer { Peer {} }

// Queues a task's result, to be sent until the peer confirms it.
pub fn Peer.owe(edit self, path: TaskPath) {
  claim @is_owed(path)

  @ensure_outbox().owe(path)
}

pub fn Peer.confirm(edit self, top: TaskPath) {
  edit outbox = @outbox else return
  outbox.value.confirm(top)
  if outbox.value.is_empty() { @outbox = none }
}

// Returns the results that should be sent now. It's inline, as each tick calls it for each peer.
pub inline fn Peer.take_due(
  edit self,
  results: Results,
  now: Int,
  round_trip: Int,
) -> Frozen<List<Outcome>>? {
  edit outbox = @outbox else return none
  outbox.value.take_due(results, now, round_trip)
}

// A confirmed result is still lost if the peer dies, so the task is remembered.
pub fn Peer.return_result(edit self, path: TaskPath) {
  @owe(path)
  @ensure_entrusted().returned.add(path)
}

pub fn Peer.was_returned(self, path: TaskPath) -> Bool {
  @entrusted is some(entrusted) and entrusted.returned.has(path)
}

// A result that the peer is taking to a parent elsewhere is no orphan while the peer lives.
pub fn Peer.keep_spare(edit self, path: TaskPath) { @ensure_entrusted().spares.push(path) }

// Returns the results that may never reach their parents if the peer dies.
pub fn Peer.take_entrusted(edit self) -> List<TaskPath> {
  entrusted = @entrusted.take() else return []
  entrusted.returned.keys() + entrusted.spares
}

fn Peer.ensure_outbox(edit self) -> edit Outbox {
  if @outbox is none { @outbox = Box.of(Outbox()) }
  edit outbox = @outbox else panic("it was just made")
  outbox.value
}

fn Peer.ensure_entrusted(edit self) -> edit Entrusted {
  if @entrusted is none { @entrusted = Box.of(Entrusted {}) }
  edit entrusted = @entrusted else panic("it was just made")
  entrusted.value
}
