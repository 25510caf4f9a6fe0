// A simulated network, which delays and reorders messages, and may lose or repeat them.
import random

pub type Percent = Int where 0 <= it <= 100
pub type Delay = Int where 1 <= it <= 1000

pub data Conditions {
  max_delay: Delay = 3,  // in ticks
  loss: Percent = 0,
  repeats: Percent = 0,
}

pub data Traffic { sent: Int = 0, lost: Int = 0, repeated: Int = 0 }

type InFlight<T> { due: Int, item: T }

pub type Network<T> {
  conditions: Conditions,
  rng: random.Rng,
  in_flight: Heap<InFlight<T>> = Heap(),
  pub readonly traffic: Traffic = Traffic {},
}

pub fn Network.new<T>(conditions: Conditions, rng: random.Rng) -> Network<T> {
  Network { conditions, rng }
}

pub fn Network.send<T: Copy>(edit self, now: Int, take item: T) {
  @traffic.sent += 1
  if @happens(@conditions.loss) {
    @traffic.lost += 1
    return
  }

  if @happens(@conditions.repeats) {
    @traffic.repeated += 1
    @carry(now, item)
  }

  @carry(now, item)
}

// Returns the next message that has arrived by now.
pub fn Network.receive(edit self, now: Int) -> T? {
  if (try @in_flight.peek()).due > now { return none }
  next = try @in_flight.pop((a, b) => a.due < b.due)
  take next.item
}

fn Network.carry(edit self, now: Int, take item: T) {
  due = now + 1 + @rng.below(@conditions.max_delay)
  @in_flight.push(InFlight { due, item }, (a, b) => a.due < b.due)
}

fn Network.happens(edit self, chance: Percent) -> Bool { @rng.below(100) < chance }
