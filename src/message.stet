// What nodes say to each other.
import ./outcome { Outcome }
import ./task_path { TaskPath }

pub type NodeId = Size

pub type Message =
  | steal                                  // "I'm idle." A node with nothing to lend doesn't reply.
  | grant(TaskPath, known: List<Outcome>)  // "Do this task for me, apart from these parts."
  | release(TaskPath)                      // "The loan of this task is over, with no result."
  // These are sent again and again, until they're confirmed. `returned` names those whose
  // parents the sender believes that the receiver has.
  | results(Frozen<List<Outcome>>, returned: List<TaskPath>)
  | confirm(List<TaskPath>)  // "I have the results of these tasks."
  | heartbeat(Heartbeat)

// Every node sends one to each peer regularly. A loan that they stop naming soon ends.
pub data Heartbeat {
  lent: List<Frozen<TaskPath>> = [],      // the tasks that the sender has lent to the receiver
  borrowed: List<Frozen<TaskPath>> = [],  // and those that it's doing for the receiver
  has_root: Bool = false,                 // whether the sender is in charge of the original problem
}

pub data Packet {
  from: NodeId,
  life: Int,    // how many times the sender has crashed
  number: Int,  // how many packets it had sent in that life, so only a repeat has the same one
  to: NodeId,
  message: Message,
}
