// The tasks that a node hasn't finished. There may be very many, so they're found by path or from a
// queue, and never by a search of them all.
import sorted { Entry, SortedMap }
import ./path_map { PathMap }
import ./task_path { TaskPath }

pub type Stage =
  | waiting  // Nobody has started it.
  | lent     // Another node is working on it.
  | split    // It was started here, and can finish once each of its children has a result.

pub data Task {
  stage: Stage,
  is_small: Bool,    // It isn't worth lending.
  created: Int,      // how many tasks came before it. One that's split counts as new.
  missing: Int = 0,  // once it's split, how many of its children have no result
}

// A task is in at most one queue: those that can finish now, or the waiting ones of either size.
type Line = ready | large | small

// A waiting task's depth, and then when it was created. Ready tasks go by the second alone.
type Place = (Int, Int)

type Queues {
  ready: Queue = SortedMap.new(),
  large: Queue = SortedMap.new(),
  small: Queue = SortedMap.new(),
}

type Queue = SortedMap<Place, TaskPath>

fn Queues.of(self, line: Line) -> edit Queue {
  match line {
    :ready => @ready
    :large => @large
    :small => @small
  }
}

fn Task.line(self) -> Line? {
  match @stage {
    :waiting => if @is_small { :small } else { :large }
    :split => if @missing == 0 { :ready } else { none }
    :lent => none
  }
}

fn Task.place(self, path: [Int]) -> Place {
  (if @stage == :waiting { path.size } else { 0 }, @created)
}

fn Queues.add(edit self, path: [Int], task: Task) {
  if task.line() is some(line) { _ = @of(line).put(task.place(path), path) }
}

fn Queues.remove(edit self, path: TaskPath, task: Task) {
  if task.line() is some(line) { _ = @of(line).remove(task.place(path)) }
}

pub type Agenda { by_path: PathMap<Task> = PathMap(), queues: Queues = Queues {}, created: Int = 0 }

// Whether one of the shallowest waiting tasks is large enough to lend.
pub spec fn has_lendable(tasks: Agenda) -> Bool {
  any path: TaskPath { is_shallowest_lendable(tasks, path) }
}

pub spec fn is_lendable(tasks: Agenda, path: TaskPath) -> Bool {
  tasks.get(path) is some(task) and task.stage == :waiting and not task.is_small
}

// This covers every waiting task, small or not.
pub spec fn none_shallower(tasks: Agenda, path: TaskPath) -> Bool {
  every other: TaskPath {
    if tasks.stage_of(other) == :waiting { path.size <= other.size }
  }
}

pub spec fn is_shallowest_lendable(tasks: Agenda, path: TaskPath) -> Bool {
  is_lendable(tasks, path) and none_shallower(tasks, path)
}

pub fn Agenda.new() -> Agenda { Agenda {} }

pub fn Agenda.get(self, path: [Int]) -> Task? { @by_path.get(path) }

pub fn Agenda.has(self, path: [Int]) -> Bool { @by_path.has(path) }

pub fn Agenda.stage_of(self, path: [Int]) -> Stage? { @get(path)?.stage }

pub fn Agenda.paths_within(self, top: TaskPath) -> List<TaskPath> { @by_path.paths_within(top) }

// Adds a task, in place of any that has its path.
pub fn Agenda.create(edit self, path: TaskPath, stage: Stage, is_small: Bool, missing: Int = 0) {
  task = Task { stage, is_small, created: @created, missing }
  @created += 1
  if edit @by_path.get(path) is some(earlier) {
    @queues.remove(path, earlier)
    earlier = task
  } else {
    @by_path.add(path, task)
  }

  @queues.add(path, task)
}

pub fn Agenda.set_stage(edit self, path: TaskPath, stage: Stage) {
  edit task = @by_path.get(path) else return
  @queues.remove(path, task)
  task.stage = stage
  @queues.add(path, task)
}

// Notes that one more of a task's children has a result.
pub fn Agenda.count_result(edit self, parent: [Int]) {
  edit task = @by_path.get(parent) else return
  if task.stage != :split { return }
  task.missing -= 1
  @queues.add(parent, task)
}

pub fn Agenda.remove_within(edit self, top: TaskPath) {
  for entry in @by_path.take_within(top) { @queues.remove(entry.path, entry.value) }
}

// Of the tasks that can finish now, returns the one that was split first.
pub fn Agenda.first_ready(self) -> [Int]? { @queues.ready.first()?.value }

// Returns the first created of the shallowest waiting tasks that aren't small, if none is
// shallower.
pub fn Agenda.next_to_lend(self) -> [Int]? {
  if @first_in_the_way() is none { @queues.large.first()?.value } else { none }
}

// The deepest waiting task is started next, which leaves the large ones for thieves. But if small
// ones are keeping thieves from a deeper one, the way is cleared first.
pub fn Agenda.next_to_start(self) -> [Int]? {
  if @first_in_the_way() is some(path) { path } else { @deepest() }
}

// Returns the first of the shallowest waiting tasks, if those are all small and a deeper one isn't.
fn Agenda.first_in_the_way(self) -> [Int]? {
  small = try @queues.small.first()
  large = try @queues.large.first()
  if small.key.0 < large.key.0 { small.value } else { none }
}

// Returns the first created of the deepest waiting tasks.
fn Agenda.deepest(self) -> [Int]? {
  large = first_deepest(@queues.large) else return first_deepest(@queues.small)?.value
  small = first_deepest(@queues.small) else return large.value
  if (-small.key.0, small.key.1) < (-large.key.0, large.key.1) { small.value } else { large.value }
}

fn first_deepest(queue: Queue) -> read Entry<Place, TaskPath>? {
  depth = (try queue.last()).key.0
  var deepest = queue.iter().at_least((depth, Int.min_value()))
  deepest.next()
}
