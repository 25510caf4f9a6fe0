import ./helpers { add_up_costs, draw_file, from_file, run_alone }

test "Fibonacci numbers" {
  answers = List.filled_by(11, n => run_alone(:fibonacci(n)))
  expect answers.flatten() == [0, 1, 1, 2, 3, 5, 8, 13, 21, 34, 55]
}

test "the known counts of queens" {
  answers = List.filled_by(9, n => run_alone(:queens(u16(n))))
  expect answers.flatten() == [1, 1, 0, 0, 2, 10, 4, 40, 92]
}

test "primes come in order, with none missing" (limit: u8) {
  var expected = List<Int>()
  for number in 2..=Int(limit) {
    if expected.all(prime => number % prime != 0) { expected.push(number) }
  }

  expect run_alone(:primes(limit)) == expected
}

test "the ends of the largest range of primes" {
  largest = Calculation.primes(4_294_967_295)
  expect run_alone(largest, List.filled(29, 1)) == [4_294_967_291]
  expect run_alone(largest, List.filled(29, 0)) == [2, 3, 5, 7]
}

test "an operation takes all the numbers in its children's lists" {
  (operation, answer) =
    each(("join", "[3, -9, 3, 3]"), ("sum", "[0]"), ("min", "[-9]"), ("max", "[3]"))
  job = from_file("top = {operation} list a\nlist = join a b a\na = 3\nb = -9")
  expect "{run_alone(job)}" == answer
}

test "a task's size is its own cost plus that of every use of its parts" (seed: Int) {
  job = from_file(draw_file(seed).text)
  var paths: List<TaskPath> = [[]]
  while paths.pop() is some(path) {
    size = add_up_costs(job, path)
    expect not job.is_smaller_than(path, size) and job.is_smaller_than(path, size + 1)
    for index in 0..job.width(path) { paths.push(copy path + [index]) }
  }
}
