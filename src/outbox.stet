// The results that a peer is owed, which are sent again and again until it confirms them.
import sorted { SortedMap }
import ./known_results { Parcel, Results, settles }
import ./outcome { Outcome }
import ./task_path { TaskPath, paths_within }

// Results that are due at the same time. On a bad network most messages are sent many times, so the
// last one is kept for as long as it's right.
data Batch { due_at: Int, sent: Parcel? = none }

pub type Outbox {
  owed: SortedMap<TaskPath, Int> = SortedMap.new(),  // the number of each one's batch
  batches: Map<Int, Batch> = Map(),
  open: Int = 0,  // the number of the batch that new results join, which hasn't been sent
}
  claim @owed.is_valid()
  claim every path: TaskPath {
    if @owed.get(path) is some(number) {
      @batches.get(number) is some(batch)
        and (batch.sent is not some(parcel) or settles(parcel.outcomes.value, path))
    }
  }

pub spec fn Outbox.is_owed(self, path: TaskPath) -> Bool { @owed.has(path) }

pub spec fn Outbox.is_due(self, path: TaskPath, now: Int) -> Bool {
  @owed.get(path) is some(number) and @batches.get(number) is some(batch) and batch.due_at <= now
}

pub fn Outbox.new() -> Outbox { Outbox {} }

pub fn Outbox.is_empty(self) -> Bool { @owed.is_empty() }

pub fn Outbox.owe(edit self, path: TaskPath) {
  if @owed.has(path) { return }
  _ = @owed.put(path, @open)
  @batches[@open] = Batch { due_at: 0 }
}

pub fn Outbox.confirm(edit self, top: TaskPath) {
  for path in paths_within(@owed, top) {
    if @owed.remove(path) is some(number) { @batches[number].sent = none }
  }
}

// Returns the results that should be sent now. If one has since become part of a larger result, the
// larger one goes in its place. Each is due again after a round trip, and no sooner. An early copy
// could go inside a larger result, which the peer would take for an orphan.
pub fn Outbox.take_due(
  edit self,
  results: Results,
  now: Int,
  round_trip: Int,
) -> Frozen<List<Outcome>>? {
  claim every path: TaskPath {
    if (old self).is_due(path, now) { result is some(outcomes) and settles(outcomes.value, path) }
  }

  due = @batches.filter_map((number, batch) => if batch.due_at <= now { number } else { none })
  oldest = try due.min()
  edit batch = @batches[oldest]
  if due.size == 1 and batch.sent is some(parcel) and results.is_current(parcel) {
    batch.due_at = now + round_trip
    return parcel.outcomes
  }

  // The batches that are due become one, which is packed afresh.
  entries = @owed.iter().filter_map((path, number) => {
    if @batches[number].due_at <= now { (copy path, number) } else { none }
  })

  @open += 1
  for number in due { @batches.swap_remove(number) }
  if entries.is_empty() { return none }
  for (path, number) in entries {
    if number != oldest { _ = @owed.put(path, oldest) }
  }

  parcel = results.pack(entries.map(((path, _)) => copy path))
  @batches[oldest] = Batch { due_at: now + round_trip, sent: parcel }
  parcel.outcomes
}
