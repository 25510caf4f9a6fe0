// A task is named by its path from the original problem: which child to take at each split.
// Every node knows the original problem, so a path is all that it needs to do the task.
import sorted { SortedMap }

pub type TaskPath = List<Int>

// The original problem is "/", its first child is "/0", and that one's third child is "/0/2".
pub fn show(path: [Int]) -> Text { "/" + path.map(index => "{index}").join("/") }

expect show([]) == "/"
expect show([0, 12]) == "/0/12"

pub fn child(parent: [Int], index: Int) -> TaskPath {
  var path = TaskPath()
  path.reserve(parent.size + 1)
  path.extend(parent)
  path.push(index)
  path
}

// Whether a task is `top` itself, or any part of it.
pub fn is_within(path: [Int], top: [Int]) -> Bool {
  claim result == top.is_prefix_of(path)

  // The paths at one node tend to differ only at the end.
  if top.last() is some(last) and path.get(top.size - 1) != last { return false }
  path.starts_with(top)
}

expect is_within([1, 2], [1]) and is_within([1], [1]) and is_within([1], [])
expect not is_within([1], [1, 2]) and not is_within([2, 1], [1])

pub fn is_child(path: [Int], parent: [Int]) -> Bool {
  path.size == parent.size + 1 and is_within(path, parent)
}

// Returns those of a task and its parts that are in a map. A task's parts sort right after it, so
// this doesn't look at the rest.
pub fn paths_within<V>(map: SortedMap<TaskPath, V>, top: TaskPath) -> List<TaskPath> {
  proved require map.is_valid()
  claim every path: TaskPath {
    result.has(path) == (map.has(path) and top.is_prefix_of(path))
  }

  var paths = List<TaskPath>()
  for entry in map.iter().at_least(top) {
    invariant _rest.is_valid() and not _rest.is_reversed()
    invariant every later in _rest.entries() { top <= later.key and map.has(later.key) }
    invariant every path in paths { map.has(path) and top.is_prefix_of(path) }
    invariant every path: TaskPath {
      if map.has(path) and top.is_prefix_of(path) {
        paths.has(path) or any later in _rest.entries() { later.key == path }
      }
    }

    if not is_within(entry.key, top) { break }
    paths.push(entry.key)
  }

  paths
}
