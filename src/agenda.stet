// The tasks that a node hasn't finished. There may be very many, so they're found by path or from a
// queue, and never by a search of them all.
import ./path_map { PathMap }
import ./queues { Queues, Slot }
import ./task_path { TaskPath }

pub type Stage =
  | waiting  // Nobody has started it.
  | lent     // Another node is working on it.
  | split    // It was started here, and can finish once each of its children has a result.

pub data Task {
  stage: Stage,
  is_small: Bool,    // It isn't worth lending.
  created: Int,      // how many tasks came before it. One that's split counts as new.
  missing: Int = 0,  // once it's split, how many of its children have no result
}

// Waiting tasks are lent and started by depth. Ready ones are finished in the order that they were
// split, however deep they are, so they all count as depth 0.
fn Task.slot(self, path: [Int]) -> Slot? {
  match @stage {
    :waiting => Slot {
      kind: if @is_small { :small } else { :large },
      depth: path.size,
      created: @created,
    }
    :split if @missing == 0 => Slot { kind: :ready, depth: 0, created: @created }
    :split | :lent => none
  }
}

pub type Agenda { by_path: PathMap<Task> = PathMap(), queues: Queues = Queues(), created: Int = 0 }
  // The queues hold just the tasks that are waiting or ready.
  claim every slot: Slot {
    every path: TaskPath { @queues.holds(slot, path) == @belongs_in(slot, path) }
  }
  claim every path: TaskPath {
    if @task_at(path) is some(task) { task.created < @created and @is_only_one(path, task.created) }
  }

pub spec fn Agenda.task_at(self, path: TaskPath) -> Task? { @by_path.value_of(path) }

pub spec fn Agenda.is_at(self, path: TaskPath, stage: Stage) -> Bool {
  @task_at(path) is some(task) and task.stage == stage
}

spec fn Agenda.belongs_in(self, slot: Slot, path: TaskPath) -> Bool {
  @task_at(path) is some(task) and task.slot(path) == slot
}

spec fn Agenda.is_only_one(self, path: TaskPath, created: Int) -> Bool {
  every other: TaskPath {
    if @task_at(other) is some(task) and task.created == created { other == path }
  }
}

spec fn changes_only(before: Agenda, after: Agenda, path: TaskPath) -> Bool {
  every other: TaskPath {
    other == path or after.task_at(other) == before.task_at(other)
  }
}

// No task is new or has changed its stage.
pub spec fn adds_no_task(before: Agenda, after: Agenda) -> Bool {
  every path: TaskPath {
    if after.task_at(path) is some(task) {
      before.task_at(path) is some(earlier)
        and earlier.stage == task.stage
        and earlier.is_small == task.is_small
    }
  }
}

// Whether one of the shallowest waiting tasks is large enough to lend.
pub spec fn has_lendable(tasks: Agenda) -> Bool {
  any path: TaskPath { is_shallowest_lendable(tasks, path) }
}

pub spec fn is_lendable(tasks: Agenda, path: TaskPath) -> Bool {
  tasks.task_at(path) is some(task) and task.stage == :waiting and not task.is_small
}

// This covers every waiting task, small or not.
pub spec fn none_shallower(tasks: Agenda, path: TaskPath) -> Bool {
  every other: TaskPath {
    if tasks.is_at(other, :waiting) { path.size <= other.size }
  }
}

pub spec fn is_shallowest_lendable(tasks: Agenda, path: TaskPath) -> Bool {
  is_lendable(tasks, path) and none_shallower(tasks, path)
}

pub fn Agenda.new() -> Agenda {
  claim every path: TaskPath { result.task_at(path) is none }

  Agenda {}
}

pub fn Agenda.get(self, path: [Int]) -> Task? { @by_path.get(path) }

pub fn Agenda.paths_within(self, top: TaskPath) -> List<TaskPath> { @by_path.paths_within(top) }

// Adds a task, in place of any that has its path.
pub fn Agenda.create(edit self, path: TaskPath, stage: Stage, is_small: Bool, missing: Int = 0) {
  claim @task_at(path) is some(task) and task.stage == stage and task.is_small == is_small
  claim changes_only(old self, self, path)

  @created += 1
  @put(path, Task { stage, is_small, created: @created - 1, missing })
}

pub fn Agenda.set_stage(edit self, path: TaskPath, stage: Stage) {
  claim @task_at(path) == (old self).task_at(path).map(task => Task { ..task, stage })
  claim changes_only(old self, self, path)

  task = @get(path) else return
  @put(path, Task { ..task, stage })
}

// Notes that one more of a task's children has a result.
pub fn Agenda.count_result(edit self, parent: [Int]) {
  claim adds_no_task(old self, self)
  claim every path: TaskPath {
    (@task_at(path) is none) == ((old self).task_at(path) is none)
  }

  if @get(parent) is some(task) and task.stage == :split {
    @put(parent, Task { ..task, missing: task.missing - 1 })
  }
}

fn Agenda.put(edit self, path: [Int], task: Task) {
  proved require task.created < @created and @is_only_one(path, task.created)
  claim @task_at(path) == task and changes_only(old self, self, path)

  if @by_path.put(path, task) is some(earlier) and earlier.slot(path) is some(slot) {
    @queues.remove(slot)
  }

  if task.slot(path) is some(slot) { @queues.put(slot, path) }
}

pub fn Agenda.remove_within(edit self, top: TaskPath) {
  claim every path: TaskPath {
    @task_at(path) == if top.is_prefix_of(path) { none } else { (old self).task_at(path) }
  }

  taken = @by_path.take_within(top)
  for at, entry in taken {
    invariant every slot: Slot {
      every path: TaskPath {
        @queues.holds(slot, path)
          == ((old self).belongs_in(slot, path) and every gone in taken[..at] { gone.path != path })
      }
    }

    if entry.value.slot(entry.path) is some(slot) { @queues.remove(slot) }
  }
}

// Of the tasks that can finish now, returns the one that was split first.
pub fn Agenda.first_ready(self) -> [Int]? {
  claim if result is some(path) { @is_at(path, :split) }

  @queues.first(:ready)?.1
}

// Returns the first created of the shallowest waiting tasks, passing over any that are small.
pub fn Agenda.next_to_lend(self) -> [Int]? {
  claim if result is some(path) {
    is_shallowest_lendable(self, path)
  } else {
    not has_lendable(self)
  }

  proof waiting_tasks_are_queued(self)
  if @first_in_the_way() is none { @queues.first(:large)?.1 } else { none }
}

// The deepest waiting task is started next, which leaves the large ones for thieves. But if small
// ones are keeping thieves from a deeper one, the way is cleared first.
pub fn Agenda.next_to_start(self) -> [Int]? {
  claim if result is some(path) {
    @is_at(path, :waiting)
  } else {
    every path: TaskPath { not @is_at(path, :waiting) }
  }

  proof waiting_tasks_are_queued(self)
  if @first_in_the_way() is some(path) { return path }
  (large, large_path) = @queues.first_deepest(:large) else return @queues.first_deepest(:small)?.1
  (small, small_path) = @queues.first_deepest(:small) else return large_path
  if (-small.depth, small.created) < (-large.depth, large.created) {
    small_path
  } else {
    large_path
  }
}

// Returns the first of the shallowest waiting tasks, if those are all small and a deeper one isn't.
fn Agenda.first_in_the_way(self) -> [Int]? {
  (small, path) = try @queues.first(:small)
  (large, _) = try @queues.first(:large)
  if small.depth < large.depth { path } else { none }
}

proof fn waiting_tasks_are_queued(tasks: Agenda) {
  claim every path: TaskPath {
    if tasks.task_at(path) is some(task) and task.slot(path) is some(slot) {
      tasks.queues.holds(slot, path)
    }
  }
}
