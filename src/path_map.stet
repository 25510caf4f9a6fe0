// A value for each of some tasks, found by its path in a time that hardly depends on how many there
// are.
import sorted { SortedMap }
import ./task_path { TaskPath, is_within, paths_within }

// A node usually holds a few dozen tasks or results, and works on the newest. Searching a list of
// those is several times as fast as using an index.
const most_listed = 128
const fewest_indexed = 64

pub data Entry<V> { path: TaskPath, value: V }

pub type PathMap<V: Copy> {
  listed: List<Entry<V>> = [],
  indexed: Map<TaskPath, V> = Map(),
  sorted: SortedMap<TaskPath, ()> = SortedMap.new(),  // the paths of those that are indexed
}
  claim @listed.is_empty() or @indexed.is_empty()
  claim are_distinct(@listed)
  claim @sorted.is_valid()
  claim every path: TaskPath { @sorted.has(path) == @indexed.has(path) }

spec fn are_distinct<V: Copy>(entries: [Entry<V>]) -> Bool {
  every at, entry in entries {
    every other in 0..at { entries[other].path != entry.path }
  }
}

spec fn is_listed<V: Copy>(entries: [Entry<V>], wanted: Entry<V>) -> Bool {
  any entry in entries { identical(entry, wanted) }
}

// Whether these are all of the map's entries for a task and its parts.
pub spec fn PathMap.has_within(self, top: TaskPath, entries: [Entry<V>]) -> Bool {
  (every entry in entries {
    top.is_prefix_of(entry.path) and identical(@value_of(entry.path), some(entry.value))
  })
    and every path: TaskPath {
      if @value_of(path) is not none and top.is_prefix_of(path) {
        any entry in entries { entry.path == path }
      }
    }
}

pub spec fn has_lost<V: Copy>(before: PathMap<V>, after: PathMap<V>, top: TaskPath) -> Bool {
  every path: TaskPath {
    identical(
      after.value_of(path),
      if top.is_prefix_of(path) { none } else { before.value_of(path) },
    )
  }
}

pub spec fn PathMap.value_of(self, path: TaskPath) -> V? {
  opaque

  at = @listed.find_where(entry => entry.path == path) else return @indexed.get(path)
  @listed[at].value
}

pub spec fn PathMap.has_no_part_of_another(self) -> Bool {
  every top: TaskPath {
    every path: TaskPath {
      if @value_of(top) is not none and @value_of(path) is not none and top.is_prefix_of(path) {
        top == path
      }
    }
  }
}

pub fn PathMap.new<V: Copy>() -> PathMap<V> {
  claim every path: TaskPath { result.value_of(path) is none }

  PathMap {}
}

pub fn PathMap.size(self) -> Int { @listed.size + @indexed.size }

pub fn PathMap.get(self, path: [Int]) -> read V? {
  claim identical(result, @value_of(path))

  if not @indexed.is_empty() { return @indexed.get(path) }
  @listed[try @find_listed(path)].value
}

fn PathMap.find_listed(self, path: [Int]) -> Int? {
  @listed.find_last_where(entry => entry.path.size == path.size and is_within(entry.path, path))
}

// Returns the value for a task, or for one that it's part of.
pub fn PathMap.covering(self, path: TaskPath) -> read V? {
  proved require @has_no_part_of_another()
  claim every top: TaskPath {
    if @value_of(top) is not none and top.is_prefix_of(path) { identical(result, @value_of(top)) }
  }

  claim if result is not none {
    any top: TaskPath { @value_of(top) is not none and top.is_prefix_of(path) }
  }

  if @indexed.is_empty() {
    return @listed.first_where(entry => is_within(path, entry.path))?.value
  }

  if @indexed.get(path) is some(value) { return value }

  // Nothing else can sort between a task and the one that covers it.
  var earlier = @sorted.iter().at_most(path).descending()
  nearest = try earlier.next()
  prove @sorted.has(nearest.key) and nearest.key <= path
  prove every top: TaskPath {
    if @sorted.has(top) and top <= path { top <= nearest.key }
  }

  if is_within(path, nearest.key) { @indexed.get(nearest.key) } else { none }
}

// Returns those of a task and its parts that are here, in order.
pub fn PathMap.paths_within(self, top: TaskPath) -> List<TaskPath> {
  claim every path: TaskPath {
    result.has(path) == (@value_of(path) is not none and top.is_prefix_of(path))
  }

  if not @indexed.is_empty() { return paths_within(@sorted, top) }
  var paths = List<TaskPath>()
  for entry in @listed {
    if is_within(entry.path, top) { paths.push(entry.path) }
  }

  paths.sort()
  paths
}

// This looks at every value, but copies only the chosen paths.
pub fn PathMap.paths_where(self, is_chosen: fn(V) -> Bool) -> List<TaskPath> {
  @listed.filter_map(entry => if is_chosen(entry.value) { copy entry.path } else { none })
    + @indexed.filter_map((path, value) => if is_chosen(value) { copy path } else { none })
}

// Returns the value that the task had.
pub fn PathMap.put(edit self, path: [Int], take value: V) -> V? {
  claim identical(result, (old self).value_of(path))
  claim every other: TaskPath {
    identical(
      @value_of(other),
      if other == path { some(old value) } else { (old self).value_of(other) },
    )
  }

  if @listed.size >= most_listed { @move_to_index() }
  if not @indexed.is_empty() {
    if edit @indexed.get(path) is some(held) { return replace(edit held, value) }
    _ = @sorted.put(path, ())
    return @indexed.put(path, value)
  }

  if @find_listed(path) is some(at) { return replace(edit @listed[at].value, value) }
  @listed.push(Entry { path, value })
  none
}

// Removes a task and its parts.
pub fn PathMap.take_within(edit self, top: TaskPath) -> List<Entry<V>> {
  claim (old self).has_within(top, result)
  claim has_lost(old self, self, top)

  if @indexed.size < fewest_indexed and not @indexed.is_empty() { @move_to_list() }
  if @indexed.is_empty() { @take_listed(top) } else { @take_indexed(top) }
}

fn PathMap.take_listed(edit self, top: TaskPath) -> List<Entry<V>> {
  proved require @indexed.is_empty()
  claim (old self).has_within(top, result)
  claim has_lost(old self, self, top)

  var taken = List<Entry<V>>()
  for at in reverse 0..@listed.size {
    invariant at <= @listed.size
      and identical(@listed[..at], (old @listed)[..at])
      and are_distinct(@listed)
    invariant every entry in @listed[at..] {
      not top.is_prefix_of(entry.path) and is_listed(old @listed, entry)
    }

    invariant every entry in taken {
      top.is_prefix_of(entry.path) and is_listed(old @listed, entry)
    }

    invariant every entry in (old @listed)[at..] {
      is_listed(taken, entry) or is_listed(@listed, entry)
    }

    if is_within(@listed[at].path, top) { taken.push(@listed.remove(at)) }
  }

  taken
}

fn PathMap.take_indexed(edit self, top: TaskPath) -> List<Entry<V>> {
  proved require @listed.is_empty()
  claim (old self).has_within(top, result)
  claim has_lost(old self, self, top)

  var taken = List<Entry<V>>()
  paths = paths_within(@sorted, top)
  for at, path in paths {
    invariant @sorted.is_valid()
    invariant every other: TaskPath { @sorted.has(other) == @indexed.has(other) }
    invariant every other: TaskPath {
      identical(
        @indexed.get(other),
        if paths[..at].has(other) { none } else { (old @indexed).get(other) },
      )
    }

    invariant every entry in taken {
      paths.has(entry.path) and identical((old @indexed).get(entry.path), some(entry.value))
    }

    invariant every gone in paths[..at] {
      any entry in taken { entry.path == gone }
    }

    _ = @sorted.remove(path)
    if @indexed.swap_remove(path) is some(value) { taken.push(Entry { path, value }) }
  }

  taken
}

fn PathMap.move_to_index(edit self) {
  claim @listed.is_empty()
  claim every path: TaskPath { identical(@value_of(path), (old self).value_of(path)) }

  for entry in @listed {
    _ = @sorted.put(entry.path, ())
    @indexed[entry.path] = entry.value
  }

  @listed.clear()
}

fn PathMap.move_to_list(edit self) {
  proved require @listed.is_empty()
  claim @indexed.is_empty()
  claim every path: TaskPath { identical(@value_of(path), (old self).value_of(path)) }

  self = PathMap { listed: @indexed.map((path, value) => Entry { path, value }) }
}
