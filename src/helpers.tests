// A single machine, which the tests compare the nodes with.
import ./calculation { Answer, Calculation }
import ./job_file
import ./outcome { Outcome }
import ./task_path { TaskPath }

pub fn run_alone(calculation: Calculation, path: TaskPath = []) -> Answer {
  width = calculation.width(path)
  if width == 0 { return calculation.solve(path) }
  parts = List.filled_by(width, index => run_alone(calculation, copy path + [index]))
  calculation.merge(path, parts.flatten())
}

pub fn count_tasks(calculation: Calculation, path: TaskPath = []) -> Int {
  var count = 1
  for index in 0..calculation.width(path) { count += count_tasks(calculation, copy path + [index]) }
  count
}

pub fn outcome_of(calculation: Calculation, path: TaskPath) -> Outcome {
  width = calculation.width(path)
  children = List.filled_by(width, index => outcome_of(calculation, copy path + [index]))
  outcome.combine(calculation, path, children)
}

pub fn from_file(text: Str) -> Calculation {
  :file(Frozen.of(job_file.read(text) catch refusal { panic("{refusal.message()}") }))
}

// Calculations that are small enough to run many times.
pub table Sample | calculation: Calculation {
  one_leaf       | :fibonacci(1)
  lopsided       | :fibonacci(8)
  wide           | :queens(4)
  ordered        | :primes(40)
}
