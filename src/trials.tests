// The inputs that the drawn tests of whole runs share, so that each property is stated once.
//
// A cheap test tries every kind of work by `each(Kind.all)`. But `stet test` gives a slow test a
// fixed amount of work, and those kinds would then have to share it. So a slow property is a
// function, with a short test for each kind. `stet test --thorough --json` shows each test's runs.
import random
import ./calculation { Answer, Calculation }
import ./cluster { Setup }
import ./helpers { Sample, add_up_costs, draw_file, draw_min_steal, from_file, run_alone }
import ./job { TaskSize }
import ./network { Conditions, Percent }
import ./outage { Outage }

pub type Kind = built_in | file | file_with_cutoff

// What the nodes are given to do, with the answer and the total cost that they should find.
pub data Work { calculation: Calculation, min_steal: TaskSize = 1, answer: Answer, cost: Int }

// Takes the answer and the cost from plain recursion.
pub fn Work.new(calculation: Calculation) -> Work {
  Work { calculation, answer: run_alone(calculation), cost: add_up_costs(calculation) }
}

// The sample is the built-in calculation, and the seed decides the file and its cutoff.
pub fn draw_work(kind: Kind, sample: Sample, seed: Int) -> Work {
  if kind is :built_in { return Work(sample.calculation) }
  file = draw_file(seed)
  calculation = from_file(file.text)
  min_steal = if kind is :file_with_cutoff { draw_min_steal(calculation, seed) } else { 1 }
  Work { calculation, min_steal, answer: file.answer, cost: file.cost }
}

type FewNodes = Int where 1 <= it <= 6
type ShortDelay = u32 where 1 <= it <= 8
type CrashCount = Int where 0 <= it <= 8

// All that's drawn for a run of the cluster.
pub data Trial {
  sample: Sample,
  node_count: FewNodes,
  max_delay: ShortDelay,
  loss: Percent,
  repeats: Percent,
  crash_count: CrashCount,
  crash_seed: Int,
  seed: Int,
}

pub fn Trial.work(self, kind: Kind) -> Work { draw_work(kind, @sample, @seed) }

// Outages may overlap, and may leave no node alive, for a while or for good. But with
// `has_survivor`, there's one node that always comes back.
pub fn Trial.setup(self, work: Work, has_survivor: Bool = false) -> Setup {
  Setup {
    calculation: work.calculation,
    node_count: @node_count,
    conditions: Conditions { max_delay: @max_delay, loss: @loss, repeats: @repeats },
    outages: @draw_outages(has_survivor),
    seed: @seed,
    min_steal: work.min_steal,
  }
}

// Many crashes come in the first few ticks, and many are too short to be missed.
fn Trial.draw_outages(self, has_survivor: Bool) -> List<Outage> {
  var rng = random.stream(@crash_seed, @seed)  // Drawn seeds often repeat, but pairs seldom do.
  survivor = rng.below(@node_count)
  List.filled_by(@crash_count, _ => {
    node = rng.below(@node_count)
    from = 1 + rng.below(if rng.below(4) == 0 { 3 } else { 150 })
    until = from + 1 + rng.below([2, 40, 40, 120][rng.below(4)])
    is_for_good = rng.below(4) == 0 and not (has_survivor and node == survivor)
    Outage { node, from: u32(from), until: if is_for_good { none } else { u32(until) } }
  })
}
