// What one node has in memory: the tasks that it hasn't finished, and the results that it knows.
import ./calculation { Calculation, is_below }
import ./job { TaskSize }
import ./outcome { Outcome, are_children }
import ./known_results { Results }
import ./task_path { TaskPath, is_child, is_within }

pub type Stage =
  | waiting  // Nobody has started it.
  | lent     // Another node is working on it.
  | split    // It was started here, and can finish once each of its children has a result.

pub data Task {
  path: TaskPath,
  stage: Stage,
  is_small: Bool,  // It isn't worth lending. Keeping this spares each request a search of the job.
}

// A task that's partway through being finished.
pub data Progress {
  path: TaskPath,
  children: List<Outcome>,
  spent: Int = 0,
  is_abandoned: Bool = false,  // The work around it was dropped, so its result will be an orphan.
}

// What one tick of work did. A task that has only advanced needs more ticks.
pub type Step = started(TaskPath) | advanced(TaskPath) | finished(Outcome)

pub type Board {
  pub readonly calculation: Calculation,
  pub readonly min_steal: TaskSize,  // the size of the smallest task that may be lent
  pub readonly tasks: List<Task> = [],
  pub readonly results: Results = Results(),
  pub readonly finishing: Progress? = none,
}
  claim every path: TaskPath {
    if @results.get(path) is some(known) { known.calculation == @calculation }
  }
  // There's no work to do on a task whose result is known, nor on any part of it.
  claim every task in @tasks { not @results.settles(task.path) }
  // A task is small just if its whole cost is below the cutoff, and a small one is never on loan.
  claim every task in @tasks {
    task.is_small == is_below(@calculation, task.path, @min_steal)
  }
  claim every task in @tasks { not (task.is_small and task.stage == :lent) }
  claim every method { @min_steal == old @min_steal }
  // No task is in hand twice, as when it's both lent and waiting.
  claim every index, task in @tasks {
    every other in 0..index { @tasks[other].path != task.path }
  }
  // Nor is such a task being finished. One that is has its children's results, and ticks to go.
  claim if @finishing is some(progress) {
    not @results.settles(progress.path)
      and are_children(progress.children, @calculation, progress.path)
      and 0 <= progress.spent < @calculation.cost(progress.path)
  }
  // Only `work` spends a tick or finishes a task, and its claims say when.
  claim every method except [work] { keeps_progress(old self, self) }
  claim every method except [work] { outcome.combine never called }
  claim every method except [work, learn] { adds_no_result(old @results, @results) }
  // What's known stays known.
  claim every method {
    @calculation == old @calculation and every path: TaskPath {
      if (old @results).settles(path) { @results.settles(path) }
    }
  }
  // And it's never computed again. The limits in package.stet let no other module compute.
  claim every method {
    before outcome.combine(_, path, _) { not (old @results).settles(path) }
  }

// The ticks in a row that have gone into finishing a task.
pub spec fn Board.spent_on(self, path: TaskPath) -> Int {
  if @finishing is some(progress) and progress.path == path { progress.spent } else { 0 }
}

// No tick is spent, and a task that's being finished is dropped only once its result is known.
pub spec fn keeps_progress(before: Board, after: Board) -> Bool {
  earlier = before.finishing else return after.finishing is none
  later = after.finishing else return after.results.settles(earlier.path)
  later.path == earlier.path
    and later.spent == earlier.spent
    and (later.is_abandoned or not earlier.is_abandoned)
}

pub spec fn adds_no_result(before: Results, after: Results) -> Bool {
  every path: TaskPath {
    if after.has(path) { before.has(path) }
  }
}

// Whether this task may be lent, once no waiting task is shallower.
spec fn is_on_offer(task: Task) -> Bool { task.stage == :waiting and not task.is_small }

// Whether one of the shallowest waiting tasks is large enough to lend.
pub spec fn has_lendable(tasks: [Task]) -> Bool {
  any task in tasks { is_on_offer(task) and none_shallower(tasks, task.path) }
}

pub spec fn is_lendable(tasks: [Task], path: TaskPath) -> Bool {
  any task in tasks { is_on_offer(task) and task.path == path }
}

// This covers every waiting task, small or not.
pub spec fn none_shallower(tasks: [Task], path: TaskPath) -> Bool {
  every task in tasks {
    if task.stage == :waiting { path.size <= task.path.size }
  }
}

pub spec fn is_shallowest_lendable(tasks: [Task], path: TaskPath) -> Bool {
  is_lendable(tasks, path) and none_shallower(tasks, path)
}

pub fn Board.new(calculation: Calculation, min_steal: TaskSize = 1) -> Board {
  Board { calculation, min_steal }
}

pub fn Board.result_of(self, path: TaskPath) -> read Outcome? { @results.get(path) }

pub fn Board.is_settled(self, path: TaskPath) -> Bool {
  claim result == @results.settles(path)

  @results.covering(path) is not none
}

pub fn Board.has_task(self, path: [Int]) -> Bool { @tasks.any(task => task.path == path) }

// Splits a task. Only the children that have no result, and aren't in hand already, have to wait.
pub fn Board.start(edit self, path: TaskPath) {
  proved require not @results.settles(path)

  @tasks.retain(task => task.path != path)
  @tasks.push(@new_task(path, :split))
  for index in 0..@calculation.width(path) {
    child = task_path.child(path, index)
    is_in_hand = @has_task(child) or (@finishing is some(progress) and progress.path == child)
    if not is_in_hand and not @results.has(child) { @tasks.push(@new_task(child, :waiting)) }
  }
}

fn Board.new_task(self, take path: TaskPath, stage: Stage) -> Task {
  is_small = @calculation.is_smaller_than(path, @min_steal)
  Task { path, stage, is_small }
}

// Records a result, and drops whatever work it makes needless. Only the first result for a task
// counts.
pub fn Board.learn(edit self, news: Outcome) {
  require news.calculation == @calculation
  claim @results.settles(news.path)

  if @is_settled(news.path) { return }
  @tasks.retain(task => not is_within(task.path, news.path))
  @results.add(news)
  if @finishing is some(progress) and is_within(progress.path, news.path) { @finishing = none }
}

// Spends a tick on finishing a task if one is ready, and keeps to that task until it's done. Or
// else starts one that's waiting. Returns none if there's nothing to do.
pub fn Board.work(edit self) -> Step? {
  claim if any task in old @tasks { task.stage == :waiting } { result is not none }
  claim if result is some(:started(path) | :advanced(path)) { not (old @results).settles(path) }
  claim if result is some(:finished(done)) {
    not (old @results).settles(done.path) and @results.settles(done.path)
  }

  // Each tick counts once, and a task is finished on the one that uses up its cost.
  claim match result {
    some(:advanced(path)) => @spent_on(path) == (old self).spent_on(path) + 1
    some(:finished(done)) =>
      (old self).spent_on(done.path) + 1 == @calculation.cost(done.path) and @finishing is none
    some(:started(_)) | none => @finishing is none
  }

  // That's the only new result.
  claim every path: TaskPath {
    if @results.has(path) {
      (old @results).settles(path) or (result is some(:finished(done)) and done.path == path)
    }
  }

  // A task that's been begun is the only work until it's done. The result is an orphan just if the
  // task was abandoned.
  claim if old @finishing is some(progress) {
    match result {
      some(:advanced(path)) =>
        path == progress.path and @finishing?.is_abandoned == progress.is_abandoned
      some(:finished(done)) =>
        done.path == progress.path and done.is_orphan() == progress.is_abandoned
      some(:started(_)) | none => false
    }
  }

  if @finishing is none and @find_ready() is some((path, children)) {
    @finishing = Progress { path, children }
  }

  if edit @finishing is some(progress) {
    if progress.spent + 1 < @calculation.cost(progress.path) {
      progress.spent += 1
      return :advanced(progress.path)
    }

    var done = outcome.combine(@calculation, progress.path, progress.children)
    if progress.is_abandoned { done = done.orphaned() }
    @learn(done)
    return :finished(done)
  }

  path = @tasks[try @find_next()].path
  @start(path)
  :started(path)
}

// Hands a thief a shallowest waiting task, which is likely to be the largest, unless those are all
// small.
pub fn Board.lend(edit self) -> TaskPath? {
  claim (result is none) == not has_lendable(old @tasks)
  claim if result is some(path) { is_shallowest_lendable(old @tasks, path) }
  claim if result is some(path) { not @results.settles(path) }
  claim if result is some(path) { not is_below(@calculation, path, @min_steal) }

  index = try @find_shallowest()
  if @tasks[index].is_small { return none }
  @tasks[index].stage = :lent
  @tasks[index].path
}

// Lets a lent task wait again.
pub fn Board.take_back(edit self, path: [Int]) {
  if @tasks.find_where(task => task.path == path and task.stage == :lent) is some(index) {
    @tasks[index].stage = :waiting
  }
}

// Drops a task and its unfinished parts, but keeps their results. A part that's partway through
// being finished is carried on with.
pub fn Board.abandon(edit self, path: [Int]) {
  claim if old @finishing is some(progress) {
    @finishing?.is_abandoned == (progress.is_abandoned or path.is_prefix_of(progress.path))
  }

  @tasks.retain(task => not is_within(task.path, path))
  if edit @finishing is some(progress) and is_within(progress.path, path) {
    progress.is_abandoned = true
  }
}

// Marks some known results as orphans, and returns how many tasks they hold.
pub fn Board.mark_orphans(edit self, paths: [TaskPath]) -> Int {
  var tasks = 0
  for path in paths { tasks += @results.mark_orphan(path) }
  tasks
}

// Whether the task's parent was split here, and so needs its result.
pub fn Board.has_parent_of(self, path: [Int]) -> Bool {
  claim result == any task in @tasks {
    task.stage == :split and not path.is_empty() and task.path == path[..path.size - 1]
  }

  @tasks.any(task => task.stage == :split and is_child(path, task.path))
}

// Whether every unfinished task is waiting for another node.
pub fn Board.is_idle(self) -> Bool {
  @finishing is none and @tasks.all(task => task.stage != :waiting) and @find_ready() is none
}

// The deepest waiting task is started next, which leaves the large ones for thieves. But if small
// ones are keeping thieves from a deeper one, the way is cleared first.
fn Board.find_next(self) -> Int? {
  shallowest = try @find_shallowest()
  is_in_the_way =
    @tasks[shallowest].is_small and @tasks.any(task => task.stage == :waiting and not task.is_small)
  if is_in_the_way { shallowest } else { @find_waiting(task => -task.path.size) }
}

// Of equally shallow waiting tasks, this finds a small one only if they're all small.
fn Board.find_shallowest(self) -> Int? {
  @find_waiting(task => 2 * task.path.size + Int(task.is_small))
}

// Returns the position of the first waiting task that ranks lowest.
fn Board.find_waiting(self, rank: fn(Task) -> Int) -> Int? {
  index = try @tasks.find_min_by(task => {
    if task.stage == :waiting { rank(task) } else { Int.max_value() }
  })

  if @tasks[index].stage == :waiting { index } else { none }
}

// Returns a task that can finish now, and its children's results.
fn Board.find_ready(self) -> (TaskPath, List<Outcome>)? {
  claim if result is some((path, children)) {
    are_children(children, @calculation, path) and not @results.settles(path)
  }

  for index, task in @tasks {
    if task.stage != :split or @has_unfinished_child(index) { continue }
    if @results_of_children(task.path) is some(children) { return (task.path, children) }
  }

  none
}

// This spares a wide task the search for each child's result on every tick. Its children nearly
// always come right after it.
fn Board.has_unfinished_child(self, index: Size) -> Bool {
  parent = @tasks[index].path
  @tasks[index + 1..].any(task => is_child(task.path, parent))
    or @tasks[..index].any(task => is_child(task.path, parent))
}

fn Board.results_of_children(self, parent: TaskPath) -> List<Outcome>? {
  claim if result is some(children) { are_children(children, @calculation, parent) }

  var children = List<Outcome>()
  for index in 0..@calculation.width(parent) {
    children.push(try @result_of(task_path.child(parent, index)))
  }

  children
}
