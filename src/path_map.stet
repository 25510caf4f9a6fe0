// A value for each of some tasks, found by its path in a time that hardly depends on how many there
// are.
import sorted { SortedMap }
import ./task_path { TaskPath, is_within, paths_within }

// A node usually holds a few dozen tasks or results, and works on the newest. Searching a list of
// those takes a third of the time that an index does.
const most_listed = 64
const fewest_indexed = 32

pub data Entry<V> { path: TaskPath, value: V }

// The entries are either all listed, or all indexed.
pub type PathMap<V> {
  listed: List<Entry<V>> = [],
  indexed: Map<TaskPath, V> = Map(),
  sorted: SortedMap<TaskPath, ()> = SortedMap.new(),  // the paths of those that are indexed
}

pub fn PathMap.new<V>() -> PathMap<V> { PathMap {} }

pub fn PathMap.size(self) -> Int { @listed.size + @indexed.size }

pub fn PathMap.get(self, path: [Int]) -> edit V? {
  if not @indexed.is_empty() { return @indexed.get(path) }
  at = try @listed.find_last_where(
    entry => entry.path.size == path.size and is_within(entry.path, path)
  )
  @listed[at].value
}

pub fn PathMap.has(self, path: [Int]) -> Bool { @get(path) is not none }

// Returns the value for a task or for one that it's part of, in a map that has no part of another.
pub fn PathMap.covering(self, path: TaskPath) -> read V? {
  if @indexed.is_empty() {
    return @listed.first_where(entry => is_within(path, entry.path))?.value
  }

  if @indexed.get(path) is some(value) { return value }

  // Nothing else can sort between a task and the one that covers it.
  var earlier = @sorted.iter().at_most(path).descending()
  nearest = try earlier.next()
  if is_within(path, nearest.key) { @indexed.get(nearest.key) } else { none }
}

// Returns those of a task and its parts that are here, in order.
pub fn PathMap.paths_within(self, top: TaskPath) -> List<TaskPath> {
  if not @indexed.is_empty() { return paths_within(@sorted, top) }
  var paths =
    @listed.filter_map(entry => if is_within(entry.path, top) { copy entry.path } else { none })
  paths.sort()
  paths
}

pub fn PathMap.add(edit self, take path: TaskPath, take value: V) {
  proved require not @has(path)

  @listed.push(Entry { path, value })
  if @indexed.is_empty() and @listed.size <= most_listed { return }
  while @listed.pop() is some(entry) {
    _ = @sorted.put(entry.path, ())
    _ = @indexed.put(take entry.path, take entry.value)
  }
}

// Removes a task and its parts.
pub fn PathMap.take_within(edit self, top: TaskPath) -> List<Entry<V>> {
  var taken = List<Entry<V>>()
  if @indexed.is_empty() {
    for at in reverse 0..@listed.size {
      if is_within(@listed[at].path, top) { taken.push(@listed.remove(at)) }
    }

    return taken
  }

  for path in paths_within(@sorted, top) {
    _ = @sorted.remove(path)
    if @indexed.swap_remove(path) is some(value) { taken.push(Entry { path, value }) }
  }

  if @indexed.size < fewest_indexed {
    @sorted.clear()
    entries = replace(edit @indexed, Map()).into_list()
    for (path, value) in take entries { @listed.push(Entry { path, value }) }
  }

  taken
}
