// A team's own calculation: named definitions, each of which may be used by many tasks.

pub type Number = Int where -1_000_000_000 <= it <= 1_000_000_000
pub type Cost = Size where it >= 1  // the ticks that it takes to finish a task

pub type Operation = join | sum | min | max

// A file gives each child by its name, and a job by its position.
pub type Body<Child> = leaf(Number) | parent(Operation, List<Child>)
