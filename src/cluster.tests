import ./helpers { Sample, count_tasks, run_alone }
import ./network { Percent }

type FewNodes = Int where 1 <= it <= 6
type ShortDelay = u32 where 1 <= it <= 8

test "with no faults, each task is computed exactly once" (
  sample: Sample,
  node_count: FewNodes,
  max_delay: ShortDelay,
  seed: Int,
) {
  calculation = sample.calculation
  summary =
    run(Setup { calculation, node_count, conditions: Conditions { max_delay }, seed }, _ => {})
  expect summary.outcome.answer == run_alone(calculation)
  expect summary.computed == count_tasks(calculation)
}

test "four nodes are more than three times as fast as one" {
  alone = run(Setup { calculation: :queens(7), node_count: 1 }, _ => {})
  together = run(Setup { calculation: :queens(7), node_count: 4 }, _ => {})
  expect alone.steals == 0 and together.ticks * 3 < alone.ticks
}

test "lost and repeated messages don't change the answer" (
  sample: Sample,
  node_count: FewNodes,
  max_delay: ShortDelay,
  loss: Percent,
  repeats: Percent,
  seed: Int,
) {
  calculation = sample.calculation
  conditions = Conditions { max_delay, loss, repeats }
  summary = run(Setup { calculation, node_count, conditions, seed }, _ => {})
  expect summary.outcome.answer == run_alone(calculation)
}
