// A team's own calculation: named definitions, each of which may be used by many tasks.

pub type Number = Int where -1_000_000_000 <= it <= 1_000_000_000
pub type Cost = Size where it >= 1  // the ticks that it takes to finish a task
pub type Height = Int where 0 <= it <= 100

pub type Operation = join | sum | min | max

// A file gives each child by its name, and a job by its position.
pub type Body<Child> = leaf(Number) | parent(Operation, List<Child>)

pub data Definition {
  name: Text,
  body: Body<Size>,
  cost: Cost,
  height: Height,  // the most steps from here to a leaf
}

// The first definition is the original problem. A child is lower than its parent, so no task is
// part of itself.
pub data Job { definitions: List<Definition> }
  where not definitions.is_empty(),
    every definition in definitions {
      every child in definition.body.children() {
        child < definitions.size and definitions[child].height < definition.height
      }
    }

pub fn Body.children(self) -> [Child] {
  if self is :parent(_, children) { children } else { [] }
}
