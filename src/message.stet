// What nodes say to each other.
import ./outcome { Outcome }
import ./task_path { TaskPath }

pub type NodeId = Size

pub type Message =
  | steal                    // "I'm idle." A node with no waiting task doesn't reply.
  | grant(TaskPath)          // "Do this task for me."
  | release(TaskPath)        // "The loan of this task is over, with no result."
  | results(List<Outcome>)   // These are sent again and again, until they're confirmed.
  | confirm(List<TaskPath>)  // "I have the results of these tasks."

pub data Packet { from: NodeId, to: NodeId, message: Message }
