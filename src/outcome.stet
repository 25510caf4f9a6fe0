// A finished task's result. Only this module can make one, so every result that a node holds or a
// message carries is right, however it got there.
import ./calculation {
  Answer, Calculation, first_answers, first_task_counts, first_total_costs, one_machine, task_count,
  total_cost,
}
import ./task_path { TaskPath }

pub type Outcome {
  pub readonly calculation: Calculation,
  pub readonly path: TaskPath,
  pub readonly answer: Frozen<Answer>,  // It may be long, so copies share it.
  pub readonly tasks: Int,              // This counts the task itself, and all that are below it.
  pub readonly salvaged: Int,           // how many of those came inside orphaned results
  pub readonly cost: Int,               // of all those tasks
  pub readonly salvaged_cost: Int,
}
  claim 1 <= @tasks and 0 <= @salvaged <= @tasks
  claim @salvaged <= @salvaged_cost and @tasks - @salvaged <= @cost - @salvaged_cost
  claim @answer.value == one_machine(@calculation, @path)
  claim @tasks == task_count(@calculation, @path)
  claim @cost == total_cost(@calculation, @path)

// Whether these are exactly one result for each of a task's children, in the children's order.
pub spec fn are_children(children: [Outcome], calculation: Calculation, parent: TaskPath) -> Bool {
  children.size == calculation.width(parent) and every index, child in children {
    child.calculation == calculation and child.path == parent + [index]
  }
}

// Finishes a task. A leaf has no children.
pub fn combine(calculation: Calculation, path: TaskPath, children: [Outcome]) -> Outcome {
  proved require are_children(children, calculation, path)
  claim result.calculation == calculation and result.path == path
  claim result.salvaged == children.sum(child => child.salvaged)
  claim result.salvaged_cost == children.sum(child => child.salvaged_cost)
  claim not result.is_orphan()

  var numbers = List<Int>()
  for index, child in children {
    invariant numbers == first_answers(calculation, path, index)
    invariant children[..index].sum(done => done.tasks)
      == first_task_counts(calculation, path, index)
    invariant children[..index].sum(done => done.cost)
      == first_total_costs(calculation, path, index)

    numbers.extend(child.answer.value)
  }

  answer = if children.is_empty() {
    calculation.solve(path)
  } else {
    calculation.merge(path, numbers)
  }

  tasks = 1 + children.sum(child => child.tasks)
  salvaged = children.sum(child => child.salvaged)
  cost = calculation.cost(path) + children.sum(child => child.cost)
  salvaged_cost = children.sum(child => child.salvaged_cost)
  Outcome { calculation, path, answer: Frozen.of(answer), tasks, salvaged, cost, salvaged_cost }
}

// An orphan is a result that has outlived the parent that asked for it. All of its work is salvage.
pub fn Outcome.orphaned(take self) -> Outcome {
  Outcome { ..self, salvaged: @tasks, salvaged_cost: @cost }
}

pub fn Outcome.is_orphan(self) -> Bool { @salvaged == @tasks }
