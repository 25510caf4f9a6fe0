import sim
import ./helpers { outcome_of }

fn bytes_to_copy(known: Outcome) -> Int {
  var copies = List<Outcome>()
  bytes = sim.bytes_allocated(() => copies.push(known))
  expect copies == [known]
  bytes
}

type Limit = u32 where it <= 500

// Nodes copy results freely: at each step, into each message and for each repeat.
test "a result costs the same to copy, however long its answer is" (limit: Limit) {
  expect bytes_to_copy(outcome_of(:primes(limit), [])) == bytes_to_copy(outcome_of(:primes(0), []))
}
