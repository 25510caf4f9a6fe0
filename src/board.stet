// What one node has in memory: the tasks that it hasn't finished, and the results that it knows.
// Other modules put their questions about results to `results`, which only the board can change.
import ./agenda { Agenda, has_lendable, is_shallowest_lendable }
import ./calculation { Calculation, is_below }
import ./job { TaskSize }
import ./known_results { Results }
import ./outcome { Outcome, are_children }
import ./task_path { TaskPath, is_within }

// A task that's partway through being finished.
pub data Progress {
  path: TaskPath,
  children: List<Outcome>,
  cost: Int,  // Keeping this spares each tick a search of the job.
  spent: Int = 0,
  is_abandoned: Bool = false,  // The work around it was dropped, so its result will be an orphan.
}

// What one tick of work did. A task that has only advanced needs more ticks.
pub type Step = started(TaskPath) | advanced(TaskPath) | finished(Outcome)

pub type Board {
  pub readonly calculation: Calculation,
  pub readonly min_steal: TaskSize,  // the size of the smallest task that may be lent
  pub readonly tasks: Agenda = Agenda(),
  pub readonly results: Results = Results(),
  pub readonly finishing: Progress? = none,
}
  claim @results.are_all_for(@calculation)
  // There's no work to do on a task whose result is known, nor on any part of it.
  claim every path: TaskPath {
    if @tasks.task_at(path) is not none { not @results.settles(path) }
  }
  // A task is small just if its whole cost is below the cutoff, and a small one is never on loan.
  claim every path: TaskPath {
    if @tasks.task_at(path) is some(task) {
      task.is_small == is_below(@calculation, path, @min_steal)
        and not (task.is_small and task.stage == :lent)
    }
  }
  claim every method { @min_steal == old @min_steal }
  // Nor is a known task being finished. One that is has its children's results, and ticks to go.
  claim if @finishing is some(progress) {
    not @results.settles(progress.path)
      and are_children(progress.children, @calculation, progress.path)
      and 0 <= progress.spent < progress.cost
      and progress.cost == @calculation.cost(progress.path)
  }
  // Only `work` spends a tick or finishes a task, and its claims say when.
  claim every method except [work] { keeps_progress(old self, self) }
  claim every method except [work] { outcome.combine never called }
  claim every method except [work, record_if_new, record] { adds_no_result(old @results, @results) }
  // What's known stays known.
  claim every method {
    @calculation == old @calculation and every path: TaskPath {
      if (old @results).settles(path) { @results.settles(path) }
    }
  }
  // And it's never computed again. The limits in package.stet let no other module compute.
  claim every method {
    before outcome.combine(_, path, _) { not (old @results).settles(path) }
  }

// The ticks in a row that have gone into finishing a task.
pub spec fn Board.spent_on(self, path: TaskPath) -> Int {
  if @finishing is some(progress) and progress.path == path { progress.spent } else { 0 }
}

// No tick is spent, and a task that's being finished is dropped only once its result is known.
pub spec fn keeps_progress(before: Board, after: Board) -> Bool {
  earlier = before.finishing else return after.finishing is none
  later = after.finishing else return after.results.settles(earlier.path)
  later.path == earlier.path
    and later.spent == earlier.spent
    and (later.is_abandoned or not earlier.is_abandoned)
}

pub spec fn adds_no_result(before: Results, after: Results) -> Bool {
  every path: TaskPath {
    if after.has(path) { before.has(path) }
  }
}

pub fn Board.new(calculation: Calculation, min_steal: TaskSize = 1) -> Board {
  Board { calculation, min_steal }
}

pub fn Board.has_task(self, path: TaskPath) -> Bool { @tasks.get(path) is not none }

// Splits a task. Only the children that have no result, and aren't in hand already, have to wait.
pub fn Board.start(edit self, path: TaskPath) {
  proved require not @results.settles(path)

  var unknown = List.filled_by(@calculation.width(path), index => task_path.child(path, index))
  unknown.retain(child => @results.get(child) is none)
  prove every child in unknown { child[..child.size - 1] == path and not @results.has(child) }
  prove every child in unknown { not @results.settles(child) }
  @tasks.create(path, :split, @calculation.is_smaller_than(path, @min_steal), missing: unknown.size)
  for child in unknown {
    invariant every other: TaskPath {
      if @tasks.task_at(other) is not none { not @results.settles(other) }
    }

    if @has_task(child) or (@finishing is some(progress) and progress.path == child) { continue }
    is_small = @calculation.is_smaller_than(child, @min_steal)
    @tasks.create(child, :waiting, is_small)
  }
}

// Records a result, and drops whatever work it makes needless. Only the first result for a task
// counts.
pub fn Board.record_if_new(edit self, news: Outcome) {
  require news.calculation == @calculation
  claim @results.settles(news.path)

  if not @results.is_settled(news.path) { @record(news) }
}

fn Board.record(edit self, take news: Outcome) {
  proved require news.calculation == @calculation and not @results.settles(news.path)

  @tasks.remove_within(news.path)
  if not news.path.is_empty() { @tasks.count_result(news.path[..news.path.size - 1]) }
  if @finishing is some(progress) and is_within(progress.path, news.path) { @finishing = none }
  @results.add(news)
}

// Spends a tick on finishing a task if one is ready, and keeps to that task until it's done. Or
// else starts one that's waiting. Returns none if there's nothing to do.
pub fn Board.work(edit self) -> Step? {
  claim if any path: TaskPath { (old @tasks).is_at(path, :waiting) } { result is not none }
  claim if result is some(:started(path) | :advanced(path)) { not (old @results).settles(path) }
  claim if result is some(:finished(done)) {
    not (old @results).settles(done.path) and @results.settles(done.path)
  }

  // Each tick counts once, and a task is finished on the one that uses up its cost.
  claim match result {
    some(:advanced(path)) => @spent_on(path) == (old self).spent_on(path) + 1
    some(:finished(done)) =>
      (old self).spent_on(done.path) + 1 == @calculation.cost(done.path) and @finishing is none
    some(:started(_)) | none => @finishing is none
  }

  // That's the only new result.
  claim every path: TaskPath {
    if @results.has(path) {
      (old @results).settles(path) or (result is some(:finished(done)) and done.path == path)
    }
  }

  // A task that's been begun is the only work until it's done. The result is an orphan just if the
  // task was abandoned.
  claim if old @finishing is some(progress) {
    match result {
      some(:advanced(path)) =>
        path == progress.path and @finishing?.is_abandoned == progress.is_abandoned
      some(:finished(done)) =>
        done.path == progress.path and done.is_orphan() == progress.is_abandoned
      some(:started(_)) | none => false
    }
  }

  if @finishing is none and @tasks.first_ready() is some(path) {
    children = @results_of_children(path)
    @finishing = Progress { path, children, cost: @calculation.cost(path) }
  }

  if edit @finishing is some(progress) {
    if progress.spent + 1 < progress.cost {
      progress.spent += 1
      return :advanced(progress.path)
    }

    var done = outcome.combine(@calculation, progress.path, progress.children)
    if progress.is_abandoned { done = done.orphaned() }
    @record(done)
    return :finished(done)
  }

  path = copy try @tasks.next_to_start()
  @start(path)
  :started(path)
}

// Hands a thief a shallowest waiting task, which is likely to be the largest, unless those are all
// small.
pub fn Board.lend(edit self) -> TaskPath? {
  claim (result is none) == not has_lendable(old @tasks)
  claim if result is some(path) { is_shallowest_lendable(old @tasks, path) }
  claim if result is some(path) { not @results.settles(path) }
  claim if result is some(path) { not is_below(@calculation, path, @min_steal) }

  path = copy try @tasks.next_to_lend()
  @tasks.set_stage(path, :lent)
  path
}

// Lets a lent task wait again.
pub fn Board.take_back(edit self, path: TaskPath) {
  if @tasks.get(path)?.stage == :lent { @tasks.set_stage(path, :waiting) }
}

// Drops a task and its unfinished parts, but keeps their results. A part that's partway through
// being finished is carried on with.
pub fn Board.abandon(edit self, path: TaskPath) {
  claim if old @finishing is some(progress) {
    @finishing?.is_abandoned == (progress.is_abandoned or path.is_prefix_of(progress.path))
  }

  @tasks.remove_within(path)
  if edit @finishing is some(progress) and is_within(progress.path, path) {
    progress.is_abandoned = true
  }
}

// Marks some known results as orphans, and returns how many tasks they hold.
pub fn Board.mark_orphans(edit self, paths: [TaskPath]) -> Int {
  var tasks = 0
  for path in paths { tasks += @results.mark_orphan(path) }
  tasks
}

// Whether the task's parent was split here, and so needs its result.
pub fn Board.has_parent_of(self, path: [Int]) -> Bool {
  claim result == (not path.is_empty() and @tasks.is_at(path[..path.size - 1], :split))

  not path.is_empty() and @tasks.get(path[..path.size - 1])?.stage == :split
}

// Whether every unfinished task is waiting for another node.
pub fn Board.is_idle(self) -> Bool {
  @finishing is none and @tasks.first_ready() is none and @tasks.next_to_start() is none
}

fn Board.results_of_children(self, parent: TaskPath) -> List<Outcome> {
  claim are_children(result, @calculation, parent)

  var children = List<Outcome>()
  for index in 0..@calculation.width(parent) {
    child = task_path.child(parent, index)
    children.push(@results.get(child) else panic("a ready task's children have results"))
  }

  children
}
