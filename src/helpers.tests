// What several modules' tests share: plain recursion to compare the nodes with, calculations to
// run, and a view of a board's tasks.
import random
import ./agenda { Stage }
import ./board { Board }
import ./calculation { Answer, Calculation }
import ./job { TaskSize }
import ./job_file
import ./outcome { Outcome }
import ./task_path { TaskPath }

pub fn run_alone(calculation: Calculation, path: TaskPath = []) -> Answer {
  width = calculation.width(path)
  if width == 0 { return calculation.solve(path) }
  parts = List.filled_by(width, index => run_alone(calculation, copy path + [index]))
  calculation.merge(path, parts.flatten())
}

pub fn count_tasks(calculation: Calculation, path: TaskPath = []) -> Int {
  var count = 1
  for index in 0..calculation.width(path) { count += count_tasks(calculation, copy path + [index]) }
  count
}

pub fn add_up_costs(calculation: Calculation, path: TaskPath = []) -> Int {
  var total = Int(calculation.cost(path))
  for index in 0..calculation.width(path) {
    total += add_up_costs(calculation, copy path + [index])
  }

  total
}

pub fn outcome_of(calculation: Calculation, path: TaskPath) -> Outcome {
  width = calculation.width(path)
  children = List.filled_by(width, index => outcome_of(calculation, copy path + [index]))
  outcome.combine(calculation, path, children)
}

pub fn from_file(text: Str) -> Calculation {
  :file(Frozen.of(job_file.read(text) catch refusal { panic("{refusal.message()}") }))
}

// A file, with the answer and the total cost that its writer worked out.
pub data DrawnFile { text: Text, answer: Answer, cost: Int }

// Its tasks share definitions, and some take longer than any timeout.
pub fn draw_file(seed: Int) -> DrawnFile {
  var rng = random.new(seed)
  draw_definition(edit rng, "t", 3)
}

fn draw_definition(edit rng: random.Rng, name: Str, height: Int) -> DrawnFile {
  var cost = 1 + rng.below([1, 5, 80][rng.below(3)])
  ending = " cost={cost}\n"
  if height == 0 or rng.below(8) == 0 {
    number = rng.below(2_000_000_001) - 1_000_000_000
    return DrawnFile { text: "{name} = {number}{ending}", answer: [number], cost }
  }

  var names = "", below = "", numbers = List<Int>()
  for index in 0..=rng.below(2) {
    child = draw_definition(edit rng, "{name}_{index}", height - 1)
    below.add(child.text)
    for _ in 0..=rng.below(3) / 2 {
      names.add(" {name}_{index}")
      numbers += child.answer
      cost += child.cost
    }
  }

  (operation, answer) = match rng.below(6) {
    0 => ("sum", List.filled(1, numbers.sum()))
    1 => ("min", List.filled(1, numbers.sorted()[0]))
    2 => ("max", List.filled(1, numbers.sorted()[numbers.size - 1]))
    else => ("join", numbers)
  }

  DrawnFile { text: "{name} = {operation}{names}{ending}{below}", answer, cost }
}

// The size of one of the tasks, or one more, so that it's just lent or just not.
pub fn draw_min_steal(calculation: Calculation, seed: Int) -> TaskSize {
  var rng = random.stream(seed, 1), path = TaskPath()
  while calculation.width(path) > 0 and rng.below(6) > 0 {
    path.push(rng.below(calculation.width(path)))
  }

  add_up_costs(calculation, path) + rng.below(2)
}

// Calculations that are small enough to run many times.
pub table Sample | calculation: Calculation {
  one_leaf       | :fibonacci(1)
  lopsided       | :fibonacci(8)
  wide           | :queens(4)
  ordered        | :primes(40)
}

// A board's unfinished tasks, in the order that they were created.
pub fn tasks_on(board: Board) -> List<(TaskPath, Stage)> {
  board.tasks.paths_within([])
    .sorted_by(path => board.tasks.get(path)?.created else panic("it's there"))
    .map(path => (copy path, board.tasks.get(path)?.stage else panic("it's there")))
}
