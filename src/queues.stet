// The tasks that a node could turn to next. Each kind has a queue, in order of Slot.
import sorted { SortedMap }
import ./task_path { TaskPath }

// Those that can finish now, and the waiting ones of either size.
pub type Kind = ready | large | small

// A task's place in its queue, which goes by `depth` and then by `created`. Task.slot chooses it.
pub data Slot { kind: Kind, depth: Int, created: Int }

type Queue = SortedMap<(Int, Int), TaskPath>

pub type Queues { ready: Queue, large: Queue, small: Queue }
  claim @ready.is_valid() and @large.is_valid() and @small.is_valid()

pub spec fn Queues.holds(self, slot: Slot, path: TaskPath) -> Bool {
  opaque

  @of(slot.kind).get((slot.depth, slot.created)) == path
}

spec fn changes_only(before: Queues, after: Queues, slot: Slot) -> Bool {
  every other: Slot {
    every path: TaskPath {
      other == slot or after.holds(other, path) == before.holds(other, path)
    }
  }
}

pub fn Queues.new() -> Queues {
  claim every slot: Slot {
    every path: TaskPath { not result.holds(slot, path) }
  }

  Queues { ready: SortedMap.new(), large: SortedMap.new(), small: SortedMap.new() }
}

fn Queues.of(self, kind: Kind) -> edit Queue {
  match kind {
    :ready => @ready
    :large => @large
    :small => @small
  }
}

pub fn Queues.put(edit self, slot: Slot, path: [Int]) {
  claim every other: TaskPath { @holds(slot, other) == (other == path) }
  claim changes_only(old self, self, slot)

  _ = @of(slot.kind).put((slot.depth, slot.created), path)
}

pub fn Queues.remove(edit self, slot: Slot) {
  claim every path: TaskPath { not @holds(slot, path) }
  claim changes_only(old self, self, slot)

  _ = @of(slot.kind).remove((slot.depth, slot.created))
}

// Returns the first created of a queue's shallowest tasks.
pub fn Queues.first(self, kind: Kind) -> (Slot, [Int])? {
  claim if result is some((slot, path)) { slot.kind == kind and @holds(slot, path) }
  claim every other: Slot {
    every path: TaskPath {
      if other.kind == kind and @holds(other, path) {
        result is some((slot, _)) and slot.depth <= other.depth
      }
    }
  }

  first = try @of(kind).first()
  (Slot { kind, depth: first.key.0, created: first.key.1 }, first.value)
}

// Returns the first created of a queue's deepest tasks.
pub fn Queues.first_deepest(self, kind: Kind) -> (Slot, [Int])? {
  claim if result is some((slot, path)) { slot.kind == kind and @holds(slot, path) }
  claim every other: Slot {
    every path: TaskPath {
      if other.kind == kind and @holds(other, path) { result is not none }
    }
  }

  depth = (try @of(kind).last()).key.0
  var deepest = @of(kind).iter().at_least((depth, Int.min_value()))
  first = try deepest.next()
  (Slot { kind, depth: first.key.0, created: first.key.1 }, first.value)
}
