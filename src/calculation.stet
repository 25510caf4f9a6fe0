// The calculations that the nodes can run. Each says how many children a task has, and how a task's
// answer follows from theirs.
part calculation/proofs

import ./answers {
  applied, count_solutions, defined_answer, first_defined_answers, fibonacci_number, is_peaceful,
  is_prime_number, primes_between, solutions_left_of,
}
import ./job { Cost, Job, TaskSize, position_of }
import ./task_path { TaskPath }

pub type FibonacciIndex = Int where 0 <= it <= 92  // The next one doesn't fit in an Int.

pub type Calculation =
  | fibonacci(n: FibonacciIndex)
  | queens(n: u16)
  | primes(n: u32)
  | file(Frozen<Job>)  // Every result names its calculation, so they all share one copy.

// A count is a list of one number.
pub type Answer = List<Int>

pub spec fn right_answer(calculation: Calculation) -> [Int] {
  match calculation {
    :fibonacci(n) => [fibonacci_number(n)]
    :queens(n) => [count_solutions(n, [])]
    :primes(n) => primes_between(1, n + 1)
    :file(job) => defined_answer(job.value, 0)
  }
}

// What a single machine gets for a task, by plain recursion.
pub spec fn one_machine(calculation: Calculation, path: TaskPath) -> [Int] {
  decreases (max(Int(calculation.depth_limit()) - path.size, 0), calculation.width(path) + 1)

  width = calculation.width(path)
  if width == 0 { return calculation.solve(path) }
  merged(calculation, path, first_answers(calculation, path, width))
}

// What it gets for a task's first few children, one after another.
pub spec fn first_answers(calculation: Calculation, path: TaskPath, count: Int) -> [Int] {
  decreases (max(Int(calculation.depth_limit()) - path.size, 0), max(count, 0))

  if count <= 0 or count > calculation.width(path) { return [] }
  first_answers(calculation, path, count - 1) + one_machine(calculation, path + [count - 1])
}

// How many tasks that recursion has: this one, and all that are below it.
pub spec fn task_count(calculation: Calculation, path: TaskPath) -> Int {
  decreases (max(Int(calculation.depth_limit()) - path.size, 0), calculation.width(path) + 1)

  1 + first_task_counts(calculation, path, calculation.width(path))
}

pub spec fn first_task_counts(calculation: Calculation, path: TaskPath, count: Int) -> Int {
  decreases (max(Int(calculation.depth_limit()) - path.size, 0), max(count, 0))

  if count <= 0 or count > calculation.width(path) { return 0 }
  first_task_counts(calculation, path, count - 1) + task_count(calculation, path + [count - 1])
}

// The cost of those same tasks.
pub spec fn total_cost(calculation: Calculation, path: TaskPath) -> Int {
  decreases (max(Int(calculation.depth_limit()) - path.size, 0), calculation.width(path) + 1)

  calculation.cost(path) + first_total_costs(calculation, path, calculation.width(path))
}

pub spec fn first_total_costs(calculation: Calculation, path: TaskPath, count: Int) -> Int {
  decreases (max(Int(calculation.depth_limit()) - path.size, 0), max(count, 0))

  if count <= 0 or count > calculation.width(path) { return 0 }
  first_total_costs(calculation, path, count - 1) + total_cost(calculation, path + [count - 1])
}

// Whether a task's size is below a limit. Only a file's tasks are measured.
pub spec fn is_below(calculation: Calculation, path: TaskPath, limit: Int) -> Bool {
  calculation is :file(_) and total_cost(calculation, path) < limit
}

pub spec fn merged(calculation: Calculation, path: TaskPath, numbers: [Int]) -> [Int] {
  match calculation {
    :fibonacci(_) | :queens(_) => [numbers.sum()]
    :primes(_) => numbers
    :file(job) => {
      some(:parent(operation, _)) = job.definition_of(path)?.body else return []
      applied(operation, numbers)
    }
  }
}

// No task's path has more steps than this.
pub fn Calculation.depth_limit(self) -> u32 {
  match self {
    :fibonacci(n) => u32(n)
    :queens(n) => n
    :primes(n) => n
    :file(job) => u32(job.definitions[0].height)
  }
}

// Returns how many children a task splits into, which is 0 for a leaf.
pub fn Calculation.width(self, path: [Int]) -> Size {
  claim never panics
  claim if result > 0 { path.size < @depth_limit() }  // So splitting comes to an end.

  match self {
    :fibonacci(n) => if fibonacci_index(n, path) >= 2 { 2 } else { 0 }
    :queens(n) => if path.size < n and is_last_queen_safe(path) { n } else { 0 }
    :primes(n) => if span_of(n, path).count >= 2 { 2 } else { 0 }
    :file(job) => if job.definition_of(path) is some(found) {
      found.body.children().size
    } else {
      0
    }
  }
}

// Returns how many ticks it takes to finish a task, once its children's results are there.
pub fn Calculation.cost(self, path: [Int]) -> Cost {
  claim never panics
  claim if self is :file(job) and position_of(job.value, path) is some(at) {
    result == job.definitions[at].cost
  } else {
    result == 1
  }

  if self is :file(job) and job.definition_of(path) is some(found) { found.cost } else { 1 }
}

// Whether a task's size is below a limit. Only a file's tasks are measured.
pub fn Calculation.is_smaller_than(self, path: TaskPath, limit: TaskSize) -> Bool {
  claim result == is_below(self, path, limit) by {
    if self is :file(job) and position_of(job.value, path) is some(at) {
      size_is_right(job, path, at)
    }
  }

  if limit == 1 { return false }  // No task is that small, so there's no need to look it up.
  :file(job) = self else return false
  (job.size_of(path) else panic("the job has this task")) < limit
}

// Returns a leaf's answer.
pub fn Calculation.solve(self, path: [Int]) -> Answer {
  claim never panics
  claim terminates

  match self {
    :fibonacci(n) => [fibonacci_index(n, path)]
    :queens(_) => [if is_last_queen_safe(path) { 1 } else { 0 }]
    :primes(n) => {
      span = span_of(n, path)
      if span.count == 1 and is_prime(span.first) { [span.first] } else { [] }
    }
    :file(job) => if job.definition_of(path)?.body is some(:leaf(number)) { [number] } else { [] }
  }
}

// Returns a parent's answer, given its children's one after another. For primes and `join`, their
// order matters.
pub fn Calculation.merge(self, path: TaskPath, numbers: List<Int>) -> Answer {
  claim result == merged(self, path, numbers)

  match self {
    :fibonacci(_) | :queens(_) => [numbers.sum()]
    :primes(_) => numbers
    :file(job) => {
      some(:parent(operation, _)) = job.definition_of(path)?.body else panic("it has children")
      operation.apply(numbers)
    }
  }
}

// Only a file's tasks have names.
pub fn Calculation.name(self, path: [Int]) -> Str? {
  :file(job) = self else return none
  job.definition_of(path)?.name
}

// The children of F(n) are F(n - 1) and F(n - 2).
fn fibonacci_index(n: FibonacciIndex, path: [Int]) -> Int {
  n - path.size - path.count(index => index == 1)
}

// A path gives each row's column. Only a safe board is split, so the earlier queens are safe.
fn is_last_queen_safe(columns: [Int]) -> Bool {
  claim if columns.is_empty() or is_peaceful(columns[..columns.size - 1]) {
    result == is_peaceful(columns)
  }

  last = columns.last() else return true
  last_row = columns.size - 1
  for row, column in columns[..last_row] {
    gap = i128(last) - column
    if gap == 0 or gap == last_row - row or gap == row - last_row { return false }
  }

  true
}

// Some consecutive numbers.
data Span { first: Int, count: Int }

// The numbers from 1 to n are split in halves, and the lower half comes first.
fn span_of(n: u32, path: [Int]) -> Span {
  claim 0 <= result.count and 1 <= result.first and result.first + result.count <= n + 1
  claim result.count < 2 or result.count + path.size <= n

  var first = 1, count = Int(n)
  for index in path {
    half = count / 2
    if index == 0 {
      count = half
    } else {
      first += half
      count -= half
    }
  }

  Span { first, count }
}

fn is_prime(number: Int) -> Bool {
  claim result == is_prime_number(number)

  if number < 2 { return false }
  for divisor in 2..=number.isqrt() {
    if number % divisor == 0 { return false }
  }

  proof no_large_divisor(number, number.isqrt())
  true
}
