import random
import sim
import ./agenda { Stage }
import ./helpers {
  Sample, add_up_costs, count_tasks, draw_file, draw_min_steal, from_file, outcome_of, run_alone,
  tasks_on,
}

// Works until there's nothing to do, and returns the tasks that were finished.
fn Board.drain(edit self) -> List<TaskPath> {
  var finished = List<TaskPath>()
  while @work() is some(step) {
    if step is :finished(done) { finished.push(done.path) }
  }

  finished
}

test "one board finishes every task once" {
  calculation = each(Sample.all).calculation
  var board = Board(calculation)
  board.start([])
  finished = board.drain()
  expect finished.size == count_tasks(calculation) and Set.of(finished).size == finished.size
  expect board.results.within([]).map(known => known.answer.value) == [run_alone(calculation)]
  expect board.results.within([])[0].tasks == finished.size
}

test "results that come backwards and twice are combined once each, in order" {
  var board = Board(:primes(12))
  board.start([])
  for index in [1, 1, 0, 1, 0] { board.record_if_new(outcome_of(:primes(12), [index])) }
  expect board.drain() == [[]]
  expect board.results.within([])[0].answer.value == [2, 3, 5, 7, 11]
}

test "a known result isn't computed again, whenever it came" {
  calculation = Calculation.primes(8)
  var board = Board(calculation)
  board.start([])
  for _ in 0..each(0..20) { _ = board.work() }
  board.record_if_new(outcome_of(calculation, [1, 0]))
  expect board.drain().all(path => not path.starts_with([1, 0]))
  expect board.results.within([])[0].answer.value == [2, 3, 5, 7]
}

test "thieves get the shallowest tasks, while the board itself takes the deepest" {
  var board = Board(:primes(16))
  board.start([])
  expect board.work() == :started([0]) and board.work() == :started([0, 0])
  expect board.lend() == [1] and board.lend() == [0, 1]
  board.take_back([1])
  expect board.lend() == [1] and board.lend() == [0, 0, 0] and board.lend() == [0, 0, 1]
  expect board.lend() is none and board.is_idle()
}

test "a restarted parent leaves a child that's in hand as it is, and only a loan is taken back" {
  var board = Board(:primes(4))
  board.start([0])
  board.start([])
  board.take_back([0])
  expect board.lend() == [1] and board.lend() == [0, 0] and board.lend() == [0, 1]
  expect board.lend() is none
}

test "a step costs no more when a sibling's answer is long" {
  calculation = Calculation.primes(4000)
  var board = Board(calculation)
  board.start([])
  board.record_if_new(outcome_of(calculation, [0]))
  answer_bytes = 8 * board.results.within([])[0].answer.value.size
  expect sim.bytes_allocated(() => { _ = board.work() }) < answer_bytes
}

test "a task takes its cost in ticks in a row, though another becomes ready meanwhile" {
  job = from_file("top = join a b\na = sum c\nb = 2 cost=3\nc = 1")
  var board = Board(job)
  board.start([0])
  expect board.lend() == [0, 0]
  board.start([1])
  expect board.work() == :advanced([1]) and not board.is_idle()
  board.record_if_new(outcome_of(job, [0, 0]))
  expect board.work() == :advanced([1]) and board.work() == :finished(outcome_of(job, [1]))
  expect board.work() == :finished(outcome_of(job, [0]))
}

test "thieves wait for a small task that's shallower, and the board clears the way" {
  job = from_file("top = join pair tiny\npair = sum tiny big big\ntiny = 1 cost=9\nbig = 2 cost=10")
  var board = Board(job, min_steal: 10)
  board.start([])
  expect board.work() == :started([0]) and board.lend() is none
  expect board.work() == :started([1])
  expect board.lend() == [0, 1] and board.lend() == [0, 2]
  expect board.lend() is none and not board.is_idle()
  board.take_back([0, 2])
  expect board.lend() == [0, 2]
  expect board.drain() == [[1], [0, 0]]
}

test "with no large task waiting, the board takes the deepest though a small one is shallower" {
  job = from_file("top = join pair tiny\npair = sum tiny tiny\ntiny = 1 cost=9")
  var board = Board(job, min_steal: 10)
  board.start([])
  expect board.drain() == [[0, 0], [0, 1], [0], [1], []]
}

test "parts whose results are known count toward a task's size" {
  job = from_file("top = join pair\npair = sum half half\nhalf = 1 cost=10")
  var board = Board(job, min_steal: 21)
  for index in 0..2 { board.record_if_new(outcome_of(job, [0, index])) }
  board.start([])
  expect board.lend() == [0]
}

// A board's rules for choosing a task, done by searching plain lists.
type Model {
  calculation: Calculation,
  min_steal: Int,
  tasks: List<(TaskPath, Stage)> = [],  // in the order that they were created
  known: List<TaskPath> = [],           // in the order that they were learned
  finishing: TaskPath? = none,
}

fn Model.at(self, stage: Stage) -> List<TaskPath> {
  @tasks.filter(task => task.1 == stage).map(task => copy task.0)
}

fn Model.is_large(self, path: TaskPath) -> Bool { add_up_costs(@calculation, path) >= @min_steal }

fn Model.is_settled(self, path: TaskPath) -> Bool { @known.any(top => path.starts_with(top)) }

fn Model.children(self, parent: TaskPath) -> List<TaskPath> {
  List.filled_by(@calculation.width(parent), index => copy parent + [index])
}

fn Model.start(edit self, path: TaskPath) {
  @tasks.retain(task => task.0 != path)
  @tasks.push((path, :split))
  for child in @children(path) {
    is_in_hand = @finishing == child or @tasks.any(task => task.0 == child)
    if not is_in_hand and not @is_settled(child) { @tasks.push((child, :waiting)) }
  }
}

fn Model.record(edit self, path: TaskPath) {
  if @is_settled(path) { return }
  @tasks.retain(task => not task.0.starts_with(path))
  @known.retain(part => not part.starts_with(path))
  @known.push(path)
  if @finishing is some(begun) and begun.starts_with(path) { @finishing = none }
}

fn Model.move(edit self, path: TaskPath, from: Stage, to: Stage) {
  if @tasks.find((path, from)) is some(at) { @tasks[at].1 = to }
}

fn Model.next_to_lend(self) -> TaskPath? {
  waiting = @at(:waiting)
  waiting.first_where(path => @is_large(path) and waiting.all(other => other.size >= path.size))
}

fn Model.next_to_finish(self) -> TaskPath? {
  if @finishing is not none { return @finishing }
  @at(:split).first_where(path => @children(path).all(child => @is_settled(child)))
}

fn Model.next_to_start(self) -> TaskPath? {
  waiting = @at(:waiting)
  is_clearing = @next_to_lend() is none and waiting.any(path => @is_large(path))
  waiting.min_by(path => if is_clearing { path.size } else { -path.size })
}

fn Model.check_work(edit self, step: Step?) {
  match step {
    some(:advanced(path)) => {
      expect @next_to_finish() == path
      @finishing = path
    }
    some(:finished(done)) => {
      expect @next_to_finish() == done.path
      @record(done.path)
    }
    some(:started(path)) => {
      expect @next_to_finish() is none and @next_to_start() == path
      @start(path)
    }
    none => expect @next_to_finish() is none and @next_to_start() is none
  }
}

test "a board lends, starts and finishes the tasks that a plain model does" (seed: Int) {
  set_time_limit(120s)

  // The wide file has too many tasks and results for a board to keep in lists.
  wide =
    "top = join row pair\nrow = sum {"one ".repeat(140)}pair\npair = sum one one cost=3\none = 1"
  job = from_file(each(wide, draw_file(seed).text))
  min_steal = draw_min_steal(job, seed)
  var board = Board(job, min_steal), model = Model { calculation: job, min_steal }
  var rng = random.new(seed)
  for _ in 0..200 {
    var path = TaskPath()
    while job.width(path) > 0 and rng.below(10) > 0 { path.push(rng.below(job.width(path))) }
    match rng.below(40) {
      0..=3 => {
        lent = board.lend()
        expect lent == model.next_to_lend()
        if lent is some(task) { model.move(task, :waiting, :lent) }
      }
      4..=6 => if rng.choice(model.at(:lent)) is some(task) {
        board.take_back(task)
        model.move(task, :lent, :waiting)
      }
      7..=9 => if path.size > 1 {
        board.record_if_new(outcome_of(job, path))
        model.record(path)
      }
      10 => {
        board.abandon(path)
        model.tasks.retain(task => not task.0.starts_with(path))
      }
      roll => {
        if model.tasks.is_empty() { path = [] }
        if (roll == 11 or model.tasks.is_empty()) and not model.is_settled(path) {
          board.start(path)
          model.start(path)
        }

        model.check_work(board.work())
      }
    }

    expect tasks_on(board) == model.tasks
    expect board.results.within([]).map(known => copy known.path) == model.known
    expect board.is_idle() == (model.next_to_finish() is none and model.next_to_start() is none)
  }
}
