// The results that a peer is owed, which are sent again and again until it confirms them.
import sorted { SortedMap }
import ./known_results { Parcel, Results, settles }
import ./outcome { Outcome }
import ./task_path { TaskPath, paths_within }

// Results that are due at the same time. On a bad network most messages are sent many times, so the
// last one is kept for as long as it's right.
data Batch { due_at: Int, sent: Parcel? = none }

pub type Outbox {
  owed: SortedMap<TaskPath, Int> = SortedMap.new(),  // the number of each one's batch
  batches: Map<Int, Batch> = Map(),
  open: Int = 0,  // the number of the batch that new results join, which hasn't been sent
}
  claim @owed.is_valid()
  claim every path: TaskPath {
    if @owed.get(path) is some(number) {
      @batches.get(number) is some(batch)
        and (batch.sent is not some(parcel) or settles(parcel.outcomes.value, path))
    }
  }
  // A message that's kept has nothing else in it.
  claim every number: Int {
    if @batches.get(number) is some(batch) and batch.sent is some(parcel) {
      every known in parcel.outcomes.value {
        any path: TaskPath { @owed.get(path) == number and known.path.is_prefix_of(path) }
      }
    }
  }

pub spec fn Outbox.is_owed(self, path: TaskPath) -> Bool { @owed.has(path) }

pub spec fn Outbox.is_due(self, path: TaskPath, now: Int) -> Bool {
  @owed.get(path) is some(number) and @batches.get(number) is some(batch) and batch.due_at <= now
}

pub fn Outbox.new() -> Outbox { Outbox {} }

pub fn Outbox.is_empty(self) -> Bool { @owed.is_empty() }

pub fn Outbox.owe(edit self, path: TaskPath) {
  claim every other: TaskPath {
    @is_owed(other) == (other == path or (old self).is_owed(other))
  }

  if @owed.has(path) { return }
  _ = @owed.put(path, @open)
  @batches[@open] = Batch { due_at: 0 }
}

pub fn Outbox.confirm(edit self, top: TaskPath) {
  claim every path: TaskPath {
    if (old self).is_owed(path) { @is_owed(path) or top.is_prefix_of(path) }
  }

  for path in paths_within(@owed, top) {
    if @owed.remove(path) is some(number) { @batches[number].sent = none }
  }
}

// Returns the results that should be sent now. If one has since become part of a larger result, the
// larger one goes in its place. Each is due again after a round trip, and no sooner. An early copy
// could go inside a larger result, which the peer would take for an orphan.
pub fn Outbox.take_due(
  edit self,
  results: Results,
  now: Int,
  round_trip: Int,
) -> Frozen<List<Outcome>>? {
  claim every path: TaskPath { @is_owed(path) == (old self).is_owed(path) }
  claim every path: TaskPath {
    if (old self).is_due(path, now) { result is some(outcomes) and settles(outcomes.value, path) }
  }

  claim if result is some(outcomes) {
    every known in outcomes.value {
      any path: TaskPath {
        (old self).is_due(path, now) and known.path.is_prefix_of(path)
      }
    }
  }

  due = @batches.filter_map((number, batch) => if batch.due_at <= now { number } else { none })
  oldest = try due.min()
  edit batch = @batches[oldest]
  if due.size == 1 and batch.sent is some(parcel) and results.is_current(parcel) {
    batch.due_at = now + round_trip
    return parcel.outcomes
  }

  paths = @merge(now, oldest)
  if paths.is_empty() {
    @batches.swap_remove(oldest)
    return none
  }

  parcel = results.pack(paths)
  @batches[oldest] = Batch { due_at: now + round_trip, sent: parcel }
  parcel.outcomes
}

// Makes one batch of those that are due, and returns its tasks in order.
fn Outbox.merge(edit self, now: Int, into: Int) -> List<TaskPath> {
  proved require @batches.get(into) is some(batch) and batch.due_at <= now
  claim every path: TaskPath { @is_owed(path) == (old self).is_owed(path) }
  claim every path: TaskPath {
    if (old self).is_due(path, now) or @owed.get(path) == into { result.has(path) }
  }

  claim every path in result { (old self).is_due(path, now) and @owed.get(path) == into }

  var paths = List<TaskPath>(), moving = List<TaskPath>()
  for entry in @owed.iter() {
    invariant _rest.is_valid() and not _rest.is_reversed()
    invariant every later in _rest.entries() { @owed.get(later.key) == later.value }
    invariant every path in moving { paths.has(path) }
    invariant every path in paths {
      @is_due(path, now) and (moving.has(path) or @owed.get(path) == into)
    }

    invariant every path: TaskPath {
      if @is_due(path, now) and every later in _rest.entries() { later.key != path } {
        paths.has(path) and (moving.has(path) or @owed.get(path) == into)
      }
    }

    if @batches[entry.value].due_at > now { continue }
    paths.push(entry.key)
    if entry.value != into { moving.push(entry.key) }
  }

  for at, path in moving {
    invariant @owed.is_valid()
    invariant every other: TaskPath {
      @owed.get(other) == if moving[..at].has(other) { some(into) } else { (old @owed).get(other) }
    }

    _ = @owed.put(path, into)
  }

  @batches.retain((_, batch) => batch.due_at > now)
  @batches[into] = Batch { due_at: now }
  @open += 1
  paths
}
