// A task is named by its path from the original problem: which child to take at each split.
// Every node knows the original problem, so a path is all that it needs to do the task.

pub type TaskPath = List<Int>

// The original problem is "/", its first child is "/0", and that one's third child is "/0/2".
pub fn show(path: [Int]) -> Text { "/" + path.map(index => "{index}").join("/") }

expect show([]) == "/"
expect show([0, 12]) == "/0/12"
