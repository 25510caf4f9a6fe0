import sim
import ./helpers { Sample, count_tasks, from_file, outcome_of, run_alone }

// Works until there's nothing to do, and returns the tasks that were finished.
fn Board.drain(edit self) -> List<TaskPath> {
  var finished = List<TaskPath>()
  while @work() is some(step) {
    if step is :finished(done) { finished.push(done.path) }
  }

  finished
}

test "one board finishes every task once" {
  calculation = each(Sample.all).calculation
  var board = Board(calculation)
  board.start([])
  finished = board.drain()
  expect finished.size == count_tasks(calculation) and Set.of(finished).size == finished.size
  expect board.results.within([]).map(known => known.answer.value) == [run_alone(calculation)]
  expect board.results.within([])[0].tasks == finished.size
}

test "results that come backwards and twice are combined once each, in order" {
  var board = Board(:primes(12))
  board.start([])
  for index in [1, 1, 0, 1, 0] { board.learn(outcome_of(:primes(12), [index])) }
  expect board.drain() == [[]]
  expect board.results.within([])[0].answer.value == [2, 3, 5, 7, 11]
}

test "a known result isn't computed again, whenever it came" {
  calculation = Calculation.primes(8)
  var board = Board(calculation)
  board.start([])
  for _ in 0..each(0..20) { _ = board.work() }
  board.learn(outcome_of(calculation, [1, 0]))
  expect board.drain().all(path => not path.starts_with([1, 0]))
  expect board.results.within([])[0].answer.value == [2, 3, 5, 7]
}

test "thieves get the shallowest tasks, while the board itself takes the deepest" {
  var board = Board(:primes(16))
  board.start([])
  expect board.work() == :started([0]) and board.work() == :started([0, 0])
  expect board.lend() == [1] and board.lend() == [0, 1]
  board.take_back([1])
  expect board.lend() == [1] and board.lend() == [0, 0, 0] and board.lend() == [0, 0, 1]
  expect board.lend() is none and board.is_idle()
}

test "a restarted parent leaves a child that's in hand as it is, and only a loan is taken back" {
  var board = Board(:primes(4))
  board.start([0])
  board.start([])
  board.take_back([0])
  expect board.lend() == [1] and board.lend() == [0, 0] and board.lend() == [0, 1]
  expect board.lend() is none
}

test "a step costs no more when a sibling's answer is long" {
  calculation = Calculation.primes(4000)
  var board = Board(calculation)
  board.start([])
  board.learn(outcome_of(calculation, [0]))
  answer_bytes = 8 * board.results.within([])[0].answer.value.size
  expect sim.bytes_allocated(() => { _ = board.work() }) < answer_bytes
}

test "a task takes its cost in ticks in a row, though another becomes ready meanwhile" {
  job = from_file("top = join a b\na = sum c\nb = 2 cost=3\nc = 1")
  var board = Board(job)
  board.start([0])
  expect board.lend() == [0, 0]
  board.start([1])
  expect board.work() == :advanced([1]) and not board.is_idle()
  board.learn(outcome_of(job, [0, 0]))
  expect board.work() == :advanced([1]) and board.work() == :finished(outcome_of(job, [1]))
  expect board.work() == :finished(outcome_of(job, [0]))
}

test "thieves wait for a small task that's shallower, and the board clears the way" {
  job = from_file("top = join pair tiny\npair = sum tiny big big\ntiny = 1 cost=9\nbig = 2 cost=10")
  var board = Board(job, min_steal: 10)
  board.start([])
  expect board.work() == :started([0]) and board.lend() is none
  expect board.work() == :started([1])
  expect board.lend() == [0, 1] and board.lend() == [0, 2]
  expect board.lend() is none and not board.is_idle()
  board.take_back([0, 2])
  expect board.lend() == [0, 2]
  expect board.drain() == [[1], [0, 0]]
}

test "with no large task waiting, the board takes the deepest though a small one is shallower" {
  job = from_file("top = join pair tiny\npair = sum tiny tiny\ntiny = 1 cost=9")
  var board = Board(job, min_steal: 10)
  board.start([])
  expect board.drain() == [[0, 0], [0, 1], [0], [1], []]
}

test "parts whose results are known count toward a task's size" {
  job = from_file("top = join pair\npair = sum half half\nhalf = 1 cost=10")
  var board = Board(job, min_steal: 21)
  for index in 0..2 { board.learn(outcome_of(job, [0, index])) }
  board.start([])
  expect board.lend() == [0]
}
