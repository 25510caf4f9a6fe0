// The results that a peer is owed, which are sent again and again until it confirms them.
//
// The outbox holds just their tasks' paths, in batches that each fall due together. On a bad
// network most batches are sent many times, and packing is slow, so a batch keeps the Parcel that
// it last sent. That parcel is sent again only while packing afresh would give the same one, which
// takes two things:
// - The batch has the same tasks. `owe` and `confirm` throw away the parcel of a batch that they
//   change, and batches that fall due together are merged and packed afresh.
// - No result in it has become an orphan, or been replaced by a larger one. A parcel has a Stamp
//   for each of its results, and Results withdraws a stamp when either of those happens. So
//   `Results.is_current` can tell without looking up any path.
import sorted { SortedMap }
import ./known_results { Parcel, Results, settles }
import ./outcome { Outcome }
import ./task_path { TaskPath, paths_within }

data Batch { due_at: Int, kept: Parcel? = none }

const at_once = 0  // Ticks start at 1, so a batch with this time is always due.

pub type Outbox {
  owed: SortedMap<TaskPath, Int> = SortedMap.new(),  // the number of each one's batch
  batches: Map<Int, Batch> = Map(),
  open: Int = 0,  // the number of the batch that new results join, which hasn't been sent
}
  claim @owed.is_valid()
  claim every path: TaskPath {
    if @owed.get(path) is some(number) {
      @batches.get(number) is some(batch)
        and (batch.kept is not some(parcel) or settles(parcel.outcomes.value, path))
    }
  }
  // A parcel that's kept has nothing else in it.
  claim every number: Int {
    if @batches.get(number) is some(batch) and batch.kept is some(parcel) {
      every known in parcel.outcomes.value {
        any path: TaskPath { @owed.get(path) == number and known.path.is_prefix_of(path) }
      }
    }
  }

pub spec fn Outbox.is_owed(self, path: TaskPath) -> Bool { @owed.has(path) }

pub spec fn Outbox.is_due(self, path: TaskPath, now: Int) -> Bool {
  @owed.get(path) is some(number) and @batches.get(number) is some(batch) and batch.due_at <= now
}

pub fn Outbox.new() -> Outbox { Outbox {} }

pub fn Outbox.is_empty(self) -> Bool { @owed.is_empty() }

pub fn Outbox.owe(edit self, path: TaskPath) {
  claim every other: TaskPath {
    @is_owed(other) == (other == path or (old self).is_owed(other))
  }

  if @owed.has(path) { return }
  _ = @owed.put(path, @open)
  @batches[@open] = Batch { due_at: at_once }
}

pub fn Outbox.confirm(edit self, top: TaskPath) {
  claim every path: TaskPath {
    if (old self).is_owed(path) { @is_owed(path) or top.is_prefix_of(path) }
  }

  for path in paths_within(@owed, top) {
    if @owed.remove(path) is some(number) { @batches[number].kept = none }
  }
}

// Returns the results that should be sent now. If one has since become part of a larger result, the
// larger one goes in its place. Each is due again after a round trip, and no sooner. An early copy
// could go inside a larger result, which the peer would take for an orphan.
pub fn Outbox.take_due(
  edit self,
  results: Results,
  now: Int,
  round_trip: Int,
) -> Frozen<List<Outcome>>? {
  claim every path: TaskPath { @is_owed(path) == (old self).is_owed(path) }
  claim every path: TaskPath {
    if (old self).is_due(path, now) { result is some(outcomes) and settles(outcomes.value, path) }
  }

  claim if result is some(outcomes) {
    every known in outcomes.value {
      any path: TaskPath {
        (old self).is_due(path, now) and known.path.is_prefix_of(path)
      }
    }
  }

  due = @batches.filter_map((number, batch) => if batch.due_at <= now { number } else { none })
  oldest = try due.min()
  due_again = now + round_trip
  if due.size == 1 and @reuse(oldest, results, due_again) is some(outcomes) { return outcomes }
  @repack(oldest, results, now, due_again)
}

// Returns the results in a batch's kept parcel, if that's still right.
fn Outbox.reuse(
  edit self,
  number: Int,
  results: Results,
  due_again: Int,
) -> Frozen<List<Outcome>>? {
  edit batch = @batches[number]
  parcel = try batch.kept
  if not results.is_current(parcel) { return none }
  batch.due_at = due_again
  parcel.outcomes
}

// Packs all that's due into a new parcel, which the batch `into` keeps, and returns its results.
fn Outbox.repack(
  edit self,
  into: Int,
  results: Results,
  now: Int,
  due_again: Int,
) -> Frozen<List<Outcome>>? {
  proved require @batches.get(into) is some(batch) and batch.due_at <= now

  paths = @merge(now, into)
  if paths.is_empty() { return none }
  parcel = results.pack(paths)
  @batches[into] = Batch { due_at: due_again, kept: parcel }
  parcel.outcomes
}

// Makes one batch of those that are due, and returns its tasks in order. If those have all been
// confirmed, it leaves no batch.
fn Outbox.merge(edit self, now: Int, into: Int) -> List<TaskPath> {
  proved require @batches.get(into) is some(batch) and batch.due_at <= now
  claim every path: TaskPath { @is_owed(path) == (old self).is_owed(path) }
  claim every path: TaskPath {
    if (old self).is_due(path, now) or @owed.get(path) == into { result.has(path) }
  }

  claim every path in result { (old self).is_due(path, now) and @owed.get(path) == into }

  var paths = List<TaskPath>(), moving = List<TaskPath>()
  for entry in @owed.iter() {
    invariant _rest.is_valid() and not _rest.is_reversed()
    invariant every later in _rest.entries() { @owed.get(later.key) == later.value }
    invariant every path in moving { paths.has(path) }
    invariant every path in paths {
      @is_due(path, now) and (moving.has(path) or @owed.get(path) == into)
    }

    invariant every path: TaskPath {
      if @is_due(path, now) and every later in _rest.entries() { later.key != path } {
        paths.has(path) and (moving.has(path) or @owed.get(path) == into)
      }
    }

    if @batches[entry.value].due_at > now { continue }
    paths.push(entry.key)
    if entry.value != into { moving.push(entry.key) }
  }

  for at, path in moving {
    invariant @owed.is_valid()
    invariant every other: TaskPath {
      @owed.get(other) == if moving[..at].has(other) { some(into) } else { (old @owed).get(other) }
    }

    _ = @owed.put(path, into)
  }

  @batches.retain((_, batch) => batch.due_at > now)
  if not paths.is_empty() { @batches[into] = Batch { due_at: now } }
  @open += 1
  paths
}
