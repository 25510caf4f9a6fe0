// What each calculation's answer has to be, in its textbook terms. These definitions share nothing
// with the code that splits and solves tasks, so a slip there can't change them too.

pub spec fn fibonacci_number(n: Int) -> Int {
  if n <= 1 { n } else { fibonacci_number(n - 1) + fibonacci_number(n - 2) }
}

pub spec fn is_prime_number(number: Int) -> Bool {
  number >= 2 and every divisor in 2..number { number % divisor != 0 }
}

// The primes in `from..to`, in rising order.
pub spec fn primes_between(from: Int, to: Int) -> [Int] {
  range_list(from, to).filter(number => is_prime_number(number))
}

// `columns` gives each row's queen. No two may share a column or a diagonal.
pub spec fn is_peaceful(columns: [Int]) -> Bool {
  every row in 0..columns.size {
    every above in 0..row {
      columns[row] != columns[above]
        and columns[row] - row != columns[above] - above
        and columns[row] + row != columns[above] + above
    }
  }
}

// Tries every column in every row that's left, and counts the full boards that are peaceful.
pub spec fn count_solutions(n: Int, columns: [Int]) -> Int {
  decreases (max(n - columns.size, 0), max(n, 0) + 1)

  if columns.size >= n {
    return if is_peaceful(columns) { 1 } else { 0 }
  }

  solutions_left_of(n, columns, n)
}

// Counts those in which the next row's queen is to the left of `limit`.
pub spec fn solutions_left_of(n: Int, columns: [Int], limit: Int) -> Int {
  decreases (max(n - columns.size, 0), max(limit, 0))

  if limit <= 0 or columns.size >= n { return 0 }
  solutions_left_of(n, columns, limit - 1) + count_solutions(n, columns + [limit - 1])
}
