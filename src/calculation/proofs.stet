// Why plain recursion gives each calculation's textbook answer, and a file's sizes.
part of calculation

pub proof fn one_machine_is_right(calculation: Calculation) {
  claim one_machine(calculation, []) == right_answer(calculation)

  match calculation {
    :fibonacci(n) => fibonacci_is_right(n, [])
    :queens(n) => queens_are_right(n, [])
    :primes(n) => primes_are_right(n, [])
    :file(job) => file_is_right(job, [], 0)
  }
}

proof fn fibonacci_is_right(n: FibonacciIndex, path: TaskPath) {
  decreases n - path.size
  claim one_machine(:fibonacci(n), path) == [fibonacci_number(fibonacci_index(n, path))]

  if fibonacci_index(n, path) >= 2 {
    fibonacci_is_right(n, path + [0])
    fibonacci_is_right(n, path + [1])
    two_children(:fibonacci(n), path)
  }
}

proof fn two_children(calculation: Calculation, path: TaskPath) {
  require calculation.width(path) == 2
  claim first_answers(calculation, path, 2)
    == one_machine(calculation, path + [0]) + one_machine(calculation, path + [1])
}

proof fn primes_are_right(n: u32, path: TaskPath) {
  decreases n - path.size

  spec span = span_of(n, path)
  claim one_machine(:primes(n), path) == primes_between(span.first, span.first + span.count)

  if span.count >= 2 {
    spec half = span.count / 2
    prove span_of(n, path + [0]) == Span { first: span.first, count: half }
    prove span_of(n, path + [1]) == Span { first: span.first + half, count: span.count - half }
    primes_are_right(n, path + [0])
    primes_are_right(n, path + [1])
    two_children(:primes(n), path)
    primes_join(span.first, span.first + half, span.first + span.count)
  }
}

proof fn primes_join(from: Int, middle: Int, to: Int) {
  require from <= middle <= to
  claim primes_between(from, to) == primes_between(from, middle) + primes_between(middle, to)

  range_list_join(from, middle, to)
}

// A divisor above the square root would have a partner below it.
proof fn no_large_divisor(number: Int, root: Int) {
  require number >= 2 and root >= 0 and number < (root + 1) * (root + 1)
  require every divisor in 2..=root { number % divisor != 0 }
  claim is_prime_number(number)

  prove every divisor in 2..number { number % divisor != 0 } by {
    if divisor > root and number % divisor == 0 {
      spec partner = number / divisor
      prove 2 <= partner <= root  // So the search tried it.
      prove number % partner == 0
    }
  }
}

proof fn queens_are_right(n: u16, path: TaskPath) {
  decreases n - path.size
  require path.size <= n and (path.is_empty() or is_peaceful(path[..path.size - 1]))
  claim one_machine(:queens(n), path) == [count_solutions(n, path)]

  if path.size < n and is_peaceful(path) {
    prove every column in 0..n {
      one_machine(:queens(n), path + [column]) == [count_solutions(n, path + [column])]
    } by {
      queens_are_right(n, path + [column])
    }

    first_columns(n, path, n)
  } else if not is_peaceful(path) {
    attack_spoils_all(n, path)
  }
}

proof fn first_columns(n: u16, path: TaskPath, count: Int) {
  require 0 <= count <= Calculation.queens(n).width(path)
  require every column in 0..count {
    one_machine(:queens(n), path + [column]) == [count_solutions(n, path + [column])]
  }

  claim first_answers(:queens(n), path, count).sum() == solutions_left_of(n, path, count)

  if count > 0 { first_columns(n, path, count - 1) }
}

// So the code loses no solution by not splitting such a board.
proof fn attack_spoils_all(n: Int, columns: [Int]) {
  decreases n - columns.size
  require not is_peaceful(columns)
  claim count_solutions(n, columns) == 0

  if columns.size < n {
    prove every column in 0..n { count_solutions(n, columns + [column]) == 0 } by {
      attack_spoils_all(n, columns + [column])
    }

    prove every limit in 0..=n { solutions_left_of(n, columns, limit) == 0 }
  }
}

proof fn file_is_right(job: Frozen<Job>, path: TaskPath, at: Size) {
  require position_of(job.value, path) == at
  decreases job.definitions[at].height
  claim one_machine(:file(job), path) == defined_answer(job.value, at)

  if job.definitions[at].body is :parent(_, children) {
    prove every index, child in children {
      one_machine(:file(job), path + [index]) == defined_answer(job.value, child)
    } by {
      file_is_right(job, path + [index], child)
    }

    prove every count in 0..=children.size {
      first_answers(:file(job), path, count) == first_defined_answers(job.value, at, count)
    }
  }
}

proof fn size_is_right(job: Frozen<Job>, path: TaskPath, at: Size) {
  require position_of(job.value, path) == at
  decreases job.definitions[at].height
  claim total_cost(:file(job), path) == job.sizes[at]

  if job.definitions[at].body is :parent(_, children) {
    prove every index, child in children {
      total_cost(:file(job), path + [index]) == job.sizes[child]
    } by {
      size_is_right(job, path + [index], child)
    }

    prove every count in 0..=children.size {
      first_total_costs(:file(job), path, count) == children[..count].sum(child => job.sizes[child])
    }
  }
}
