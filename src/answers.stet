// What each calculation's answer has to be, in its textbook terms. These definitions share nothing
// with the code that splits and solves tasks, so a slip there can't change them too.
import ./job { Job, Operation }

pub spec fn fibonacci_number(n: Int) -> Int {
  if n <= 1 { n } else { fibonacci_number(n - 1) + fibonacci_number(n - 2) }
}

pub spec fn is_prime_number(number: Int) -> Bool {
  number >= 2 and every divisor in 2..number { number % divisor != 0 }
}

// The primes in `from..to`, in rising order.
pub spec fn primes_between(from: Int, to: Int) -> [Int] {
  range_list(from, to).filter(number => is_prime_number(number))
}

// `columns` gives each row's queen. No two may share a column or a diagonal.
pub spec fn is_peaceful(columns: [Int]) -> Bool {
  every row in 0..columns.size {
    every above in 0..row {
      columns[row] != columns[above]
        and columns[row] - row != columns[above] - above
        and columns[row] + row != columns[above] + above
    }
  }
}

// Tries every column in every row that's left, and counts the full boards that are peaceful.
pub spec fn count_solutions(n: Int, columns: [Int]) -> Int {
  decreases (max(n - columns.size, 0), max(n, 0) + 1)

  if columns.size >= n {
    return if is_peaceful(columns) { 1 } else { 0 }
  }

  solutions_left_of(n, columns, n)
}

// Counts those in which the next row's queen is to the left of `limit`.
pub spec fn solutions_left_of(n: Int, columns: [Int], limit: Int) -> Int {
  decreases (max(n - columns.size, 0), max(limit, 0))

  if limit <= 0 or columns.size >= n { return 0 }
  solutions_left_of(n, columns, limit - 1) + count_solutions(n, columns + [limit - 1])
}

// The answer that a job's definition stands for.
pub spec fn defined_answer(job: Job, at: Size) -> [Int] {
  require at < job.definitions.size
  decreases (job.definitions[at].height, job.definitions[at].body.children().size + 1)

  match job.definitions[at].body {
    :leaf(number) => [number]
    :parent(operation, children) =>
      applied(operation, first_defined_answers(job, at, children.size))
  }
}

// Those of its first few children, one after another.
pub spec fn first_defined_answers(job: Job, at: Size, count: Int) -> [Int] {
  require at < job.definitions.size
  decreases (job.definitions[at].height, max(count, 0))

  :parent(_, children) = job.definitions[at].body else return []
  if count <= 0 or count > children.size { return [] }
  first_defined_answers(job, at, count - 1) + defined_answer(job, children[count - 1])
}

pub spec fn applied(operation: Operation, numbers: [Int]) -> [Int] {
  match operation {
    :join => numbers
    :sum => [numbers.sum()]
    :min => [least(numbers)]
    :max => [greatest(numbers)]
  }
}

pub spec fn least(numbers: [Int]) -> Int {
  claim numbers.is_empty() or numbers.has(result)
  claim every number in numbers { result <= number }

  if numbers.size <= 1 { return numbers.sum() }
  min(least(numbers[..numbers.size - 1]), numbers[numbers.size - 1])
}

pub spec fn greatest(numbers: [Int]) -> Int {
  claim numbers.is_empty() or numbers.has(result)
  claim every number in numbers { result >= number }

  if numbers.size <= 1 { return numbers.sum() }
  max(greatest(numbers[..numbers.size - 1]), numbers[numbers.size - 1])
}
