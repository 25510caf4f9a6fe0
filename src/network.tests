// Sends the numbers below `count` at tick 0, and returns each that arrives with its tick.
fn try_out(edit network: Network<Int>, count: Int) -> List<(Int, Int)> {
  for number in 0..count { network.send(0, number) }
  var arrivals = List<(Int, Int)>()
  for now in 0..20 {
    while network.receive(now) is some(number) { arrivals.push((number, now)) }
  }

  arrivals
}

test "a sound network delivers each message once, within its delay but out of order" {
  var network = Network.new<Int>(Conditions { max_delay: 4 }, random.new(1))
  arrivals = try_out(edit network, 100)
  numbers = arrivals.map(arrival => arrival.0)
  expect numbers.sorted() == List.filled_by(100, number => number) and not numbers.is_sorted()
  expect Set.of(arrivals.map(arrival => arrival.1)) == Set.of([1, 2, 3, 4])
}

test "the counts of lost and repeated messages are true" (loss: Percent, repeats: Percent) {
  var network = Network.new<Int>(Conditions { loss, repeats }, random.new(1))
  numbers = try_out(edit network, 200).map(arrival => arrival.0)
  expect Set.of(numbers).size == 200 - network.traffic.lost
  expect numbers.size == 200 - network.traffic.lost + network.traffic.repeated
  expect (network.traffic.lost - 2 * loss).abs() <= 20
}

test "certain loss and certain repeats" {
  var dead = Network.new<Int>(Conditions { loss: 100 }, random.new(1))
  expect try_out(edit dead, 50).is_empty()
  var echoing = Network.new<Int>(Conditions { repeats: 100 }, random.new(1))
  expect try_out(edit echoing, 50).size == 100
}
