import random
import ./calculation { Calculation }
import ./helpers { outcome_of }

const round_trip = 4

test "an outbox sends what a plain list would, however the results change between sends" (
  seed: Int,
) {
  set_time_limit(120s)
  calculation = Calculation.primes(16)
  var outbox = Outbox(), results = Results(), rng = random.new(seed)
  var due_at = Map<TaskPath, Int>()
  for now in 1..100 {
    path = List.filled_by(4 - rng.below(10) / 4, _ => rng.below(2))
    is_settled = results.is_settled(path)
    match rng.below(8) {
      0 | 1 => if not is_settled { results.add(outcome_of(calculation, path)) }
      2 => if results.get(path) is not none { _ = results.mark_orphan(path) }
      3..=5 => if is_settled {
        outbox.owe(path)
        _ = due_at.get_or_insert(path, 0)
      }
      6 => {
        outbox.confirm(path)
        due_at.retain((owed, _) => not owed.starts_with(path))
      }
      else => {}
    }

    // Nothing is sent while the peer seems dead.
    if rng.below(4) == 0 { continue }
    due = due_at.filter((_, tick) => tick <= now).keys()
    for owed in due { due_at[owed] = now + round_trip }
    expected = results.within([]).filter(known => due.any(owed => owed.starts_with(known.path)))
    sent = outbox.take_due(results, now, round_trip)
    expect sent == if due.is_empty() { none } else { some(Frozen.of(expected)) }
  }
}
