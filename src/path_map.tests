import random

fn draw_path(edit rng: random.Rng, fewest_steps: Int) -> TaskPath {
  List.filled_by(fewest_steps + rng.below(5 - fewest_steps), _ => rng.below(6))
}

test "a map agrees with a plain list, as it grows large and shrinks again" (seed: Int) {
  set_time_limit(120s)
  var map = PathMap.new<Int>(), model = List<Entry<Int>>(), rng = random.new(seed)
  var was_indexed = false
  for step in 0..400 {
    path = draw_path(edit rng, if step < 200 { 3 } else { 0 })
    within = model.filter(entry => entry.path.starts_with(path)).sorted_by(entry => entry.path)
    expect map.paths_within(path) == within.map(entry => copy entry.path)
    expect map.get(path) == model.first_where(entry => entry.path == path)?.value
    even = model.filter(entry => entry.value % 2 == 0).map(entry => copy entry.path)
    expect map.paths_where(value => value % 2 == 0).sorted() == even.sorted()
    if step >= 200 and rng.below(3) == 0 {
      expect map.take_within(path).sorted_by(entry => entry.path) == within
      model.retain(entry => not entry.path.starts_with(path))
    } else if map.put(path, step) is none {
      model.push(Entry { path, value: step })
    } else {
      model.retain(entry => entry.path != path)
      model.push(Entry { path, value: step })
    }

    was_indexed = was_indexed or not map.indexed.is_empty()
  }

  expect was_indexed
}

test "the task that covers a path is found among few or many" {
  count = each(3, 200)
  var map = PathMap.new<Int>()
  for index in 0..count { _ = map.put([1, 2 * index], index) }
  for index in 0..count {
    expect map.covering([1, 2 * index]) == index and map.covering([1, 2 * index, 5, 0]) == index
    expect map.covering([1, 2 * index + 1]) is none and map.covering([1, 2 * index + 1, 0]) is none
  }

  expect [TaskPath(), [0], [1], [2, 0]].all(path => map.covering(path) is none)
}
