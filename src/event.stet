// What a node does that an observer would want to know.
import ./message { NodeId }
import ./task_path { TaskPath }

pub type Event =
  | advanced(TaskPath)  // It spent a tick on finishing a task, which needs more.
  | finished(TaskPath)
  | stole(TaskPath, lender: NodeId)
  | gave_up_on(TaskPath, thief: NodeId)
  | advertised(top: TaskPath, results: Int, tasks: Int)
  | adopted(List<TaskPath>, tasks: Int)
  | took_over_root
  | yielded_root(to: NodeId)
  | crashed
  | came_back
