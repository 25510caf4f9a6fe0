// A team's own calculation: named definitions, each of which may be used by many tasks.

pub const max_total_cost = 10_000_000

pub type Number = Int where -1_000_000_000 <= it <= 1_000_000_000
pub type Cost = Size where it >= 1  // the ticks that it takes to finish a task
pub type TaskSize = Int where 1 <= it <= max_total_cost
pub type Height = Int where 0 <= it <= 100

pub type Operation = join | sum | min | max

pub type Children<Child> = List<Child> where 1 <= it.size <= 1000

// A file gives each child by its name, and a job by its position.
pub type Body<Child> = leaf(Number) | parent(Operation, Children<Child>)

pub data Definition {
  name: Text,
  body: Body<Size>,
  cost: Cost,
  height: Height,  // the most steps from here to a leaf
}

// The first definition is the original problem. A child is lower than its parent, so no task is
// part of itself.
pub data Job {
  definitions: List<Definition>,
  // For each definition, its own cost plus that of all its parts, counting every use. These are
  // kept apart, since a larger Definition slows the search for a task's.
  sizes: List<TaskSize>,
}
  where not definitions.is_empty(),
    sizes.size == definitions.size,
    every definition in definitions {
      every child in definition.body.children() {
        child < definitions.size and definitions[child].height < definition.height
      }
    },
    every at, definition in definitions { sizes[at] == definition.add_up(sizes) }

// Returns a definition's size, given those of its children.
pub fn Definition.add_up(self, sizes: [TaskSize]) -> Int {
  @cost + @body.children().sum(child => sizes[child])
}

pub fn Body.children(self) -> [Child] {
  if self is :parent(_, children) { children } else { [] }
}

// The position of a task's definition, or none if the job has no such task.
pub spec fn position_of(job: Job, path: [Int]) -> Size? {
  claim if result is some(at) {
    at < job.definitions.size
      and path.size + job.definitions[at].height <= job.definitions[0].height
  }

  index = path.last() else return 0
  job.definitions[try position_of(job, path[..path.size - 1])].body.children().get(index)
}

fn Job.find(self, path: [Int]) -> Size? {
  claim result == position_of(self, path)

  var found: Size? = 0
  for step, index in path {
    invariant found == position_of(self, path[..step])

    if found is some(at) { found = @definitions[at].body.children().get(index) }
  }

  found
}

pub fn Job.definition_of(self, path: [Int]) -> read Definition? { @definitions[try @find(path)] }

pub fn Job.size_of(self, path: [Int]) -> TaskSize? { @sizes[try @find(path)] }

// Returns a parent's answer, given its children's one after another.
pub fn Operation.apply(self, numbers: List<Int>) -> List<Int> {
  match self {
    :join => numbers
    :sum => [numbers.sum()]
    :min => [numbers.min() else panic("every answer in a job has a number")]
    :max => [numbers.max() else panic("every answer in a job has a number")]
  }
}
