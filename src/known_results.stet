// The results that a node knows. There may be very many, so they're found by path. Only
// `orphan_paths` searches them all.
import ./calculation { Calculation }
import ./outcome { Outcome }
import ./path_map { PathMap }
import ./task_path { TaskPath, is_within }

// Results are sent in the order that they were learned.
data Known { outcome: Outcome, order: Int }

// This tells a result from every other, and from itself once it's an orphan.
data Stamp { order: Int, is_orphan: Bool }

fn Known.stamp(self) -> Stamp { Stamp { order: @order, is_orphan: @outcome.is_orphan() } }

// Some results as they were when they were packed. src/outbox.stet says how parcels are reused.
pub type Parcel { pub readonly outcomes: Frozen<List<Outcome>>, stamps: List<Stamp> }

pub type Results {
  by_path: PathMap<Known> = PathMap(),
  current: Set<Stamp> = Set(),  // the stamp of each result in by_path, and no other
  learned: Int = 0,
}
  claim every path: TaskPath {
    if @by_path.value_of(path) is some(known) { known.outcome.path == path }
  }
  // A result replaces those of its task's parts.
  claim @by_path.has_no_part_of_another()

pub spec fn Results.has(self, path: TaskPath) -> Bool { @by_path.value_of(path) is not none }

pub spec fn Results.are_all_for(self, calculation: Calculation) -> Bool {
  every path: TaskPath {
    if @by_path.value_of(path) is some(known) { known.outcome.calculation == calculation }
  }
}

// Whether one of the results is for this task, or for a task that it's part of.
pub spec fn Results.settles(self, path: TaskPath) -> Bool {
  any top: TaskPath { @has(top) and top.is_prefix_of(path) }
}

// The same, for the results in a message.
pub spec fn settles(outcomes: [Outcome], path: TaskPath) -> Bool {
  any known in outcomes { known.path.is_prefix_of(path) }
}

pub fn Results.new() -> Results { Results {} }

pub fn Results.get(self, path: TaskPath) -> read Outcome? { @by_path.get(path)?.outcome }

// Returns the original problem's result. That replaces all others, so there's seldom a search.
pub fn Results.whole(self) -> read Outcome? {
  if @by_path.size() == 1 { @get([]) } else { none }
}

// Returns the result of a task, or of one that it's part of.
pub fn Results.covering(self, path: TaskPath) -> read Outcome? { @by_path.covering(path)?.outcome }

pub fn Results.is_settled(self, path: TaskPath) -> Bool {
  claim result == @settles(path)

  @covering(path) is not none
}

pub fn Results.paths_within(self, top: TaskPath) -> List<TaskPath> { @by_path.paths_within(top) }

// This looks at every result, but it's needed only when a peer comes back.
pub fn Results.orphan_paths(self) -> List<TaskPath> {
  @by_path.paths_where(known => known.outcome.is_orphan())
}

pub fn Results.within(self, top: TaskPath) -> List<Outcome> {
  claim every path: TaskPath {
    if @has(path) and top.is_prefix_of(path) { settles(result, path) }
  }

  @find_covering(@paths_within(top)).map(known => known.outcome)
}

// Packs the results that cover these tasks, which are given in order of path.
pub fn Results.pack(self, paths: [TaskPath]) -> Parcel {
  claim every path in paths { settles(result.outcomes.value, path) }
  claim every known in result.outcomes.value {
    any path in paths { known.path.is_prefix_of(path) }
  }

  found = @find_covering(paths)
  outcomes = found.map(known => known.outcome)
  Parcel { outcomes: Frozen.of(outcomes), stamps: found.map(known => known.stamp()) }
}

// Whether packing the same tasks again would give the same parcel.
pub fn Results.is_current(self, parcel: Parcel) -> Bool {
  parcel.stamps.all(stamp => @current.has(stamp))
}

// The tasks are given in order of path. Their results come once each, in the order of learning.
fn Results.find_covering(self, paths: [TaskPath]) -> List<read Known> {
  var found = List<read Known>()
  for at, path in paths {
    invariant every done in paths[..at] {
      any known in found { known.outcome.path.is_prefix_of(done) }
    }

    invariant every known in found {
      any done in paths { known.outcome.path.is_prefix_of(done) }
    }

    if found.last() is some(last) and is_within(path, last.outcome.path) { continue }
    found.push(@by_path.covering(path) else panic("that task's result is known"))
  }

  found.sort_by(known => known.order)
  found
}

pub fn Results.add(edit self, take news: Outcome) {
  proved require not @settles(news.path)

  for part in @by_path.take_within(news.path) { @current.swap_remove(part.value.stamp()) }
  path = copy news.path
  known = Known { outcome: news, order: @learned }
  @current.add(known.stamp())
  _ = @by_path.put(path, known)
  @learned += 1
}

// Returns how many tasks the result holds.
pub fn Results.mark_orphan(edit self, path: TaskPath) -> Int {
  known = @by_path.get(path) else panic("that result is known")
  tasks = known.outcome.tasks
  if known.outcome.is_orphan() { return tasks }
  orphan = Known { outcome: known.outcome.orphaned(), order: known.order }
  @current.swap_remove(known.stamp())
  @current.add(orphan.stamp())
  _ = @by_path.put(path, orphan)
  tasks
}
