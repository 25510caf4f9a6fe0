import ./helpers {
  Sample, add_up_costs, count_tasks, draw_file, draw_min_steal, from_file, run_alone,
}
import ./network { Percent }

type FewNodes = Int where 1 <= it <= 6
type ShortDelay = u32 where 1 <= it <= 8

// Runs with no crash or loss, and expects that nothing is done twice, given up or salvaged.
fn expect_no_waste(setup: Setup) {
  summary = run(setup, entry => {
    expect entry.event is :advanced(_) | :finished(_) | :stole(_, _)
  })

  expect summary.outcome.answer.value == run_alone(setup.calculation)
  expect summary.computed == count_tasks(setup.calculation) and summary.outcome.salvaged == 0
  expect summary.spent == summary.outcome.cost
}

test "with no faults, each task is computed exactly once" (
  sample: Sample,
  node_count: FewNodes,
  max_delay: ShortDelay,
  seed: Int,
) {
  conditions = Conditions { max_delay }
  expect_no_waste(Setup { calculation: sample.calculation, node_count, conditions, seed })
}

test "repeated messages alone cost no work" (
  sample: Sample,
  node_count: FewNodes,
  max_delay: ShortDelay,
  repeats: Percent,
  seed: Int,
) {
  conditions = Conditions { max_delay, repeats }
  expect_no_waste(Setup { calculation: sample.calculation, node_count, conditions, seed })
}

test "with no crash or loss, a file's work is spent just once, however long its tasks take" (
  node_count: FewNodes,
  max_delay: ShortDelay,
  repeats: Percent,
  seed: Int,
) {
  set_time_limit(120s)
  conditions = Conditions { max_delay, repeats }
  expect_no_waste(Setup {
    calculation: from_file(draw_file(seed).text),
    node_count,
    conditions,
    seed,
  })
}

test "keeping small tasks costs no work" (
  node_count: FewNodes,
  max_delay: ShortDelay,
  repeats: Percent,
  seed: Int,
) {
  set_time_limit(120s)
  calculation = from_file(draw_file(seed).text)
  conditions = Conditions { max_delay, repeats }
  min_steal = draw_min_steal(calculation, seed)
  expect_no_waste(Setup { calculation, node_count, conditions, seed, min_steal })
}

// In this run, a thief once gave a task back, and then started it when the grant came again.
test "a repeated grant isn't taken for a new one" {
  conditions = Conditions { repeats: 100 }
  expect_no_waste(Setup { calculation: :fibonacci(13), node_count: 3, conditions, seed: 771342 })
}

// In this run, a result was once sent again too soon, inside a larger one that its receiver then
// took for an orphan.
test "a slow confirmation doesn't make an orphan" {
  conditions = Conditions { max_delay: 9 }
  expect_no_waste(Setup { calculation: :primes(100), node_count: 4, conditions, seed: 41025 })
}

test "a lost confirmation doesn't make an orphan" {
  setup = Setup {
    calculation: :primes(40),
    node_count: 3,
    conditions: Conditions { loss: 20 },
    seed: 296,
  }

  expect run(setup, _ => {}).outcome.salvaged == 0
}

test "four nodes are more than three times as fast as one" {
  alone = run(Setup { calculation: :queens(7), node_count: 1 }, _ => {})
  together = run(Setup { calculation: :queens(7), node_count: 4 }, _ => {})
  expect alone.steals == 0 and together.ticks * 3 < alone.ticks
}

type Soon = u32 where 1 <= it <= 120
data Crash { node: u8, from: Soon, length: Soon? }
type Crashes = List<Crash> where it.size <= 8

// Any node may crash, but the survivor always comes back.
fn outages_from(crashes: [Crash], node_count: FewNodes, survivor: u8) -> List<Outage> {
  crashes.map(crash => {
    node = Int(crash.node) % node_count
    length = if node == Int(survivor) % node_count {
      some(crash.length else 1)
    } else {
      crash.length
    }

    Outage { node, from: crash.from, until: length.map(ticks => crash.from + ticks) }
  })
}

test "crashes, and lost and repeated messages, don't change the answer" (
  sample: Sample,
  node_count: FewNodes,
  max_delay: ShortDelay,
  loss: Percent,
  repeats: Percent,
  crashes: Crashes,
  survivor: u8,
  seed: Int,
) {
  calculation = sample.calculation
  conditions = Conditions { max_delay, loss, repeats }
  outages = outages_from(crashes, node_count, survivor)
  summary = run(Setup { calculation, node_count, conditions, outages, seed }, _ => {})
  expect summary.outcome.answer.value == run_alone(calculation)
}

test "a file's answer and cost are those that its writer worked out, whatever goes wrong" (
  node_count: FewNodes,
  max_delay: ShortDelay,
  loss: Percent,
  repeats: Percent,
  crashes: Crashes,
  survivor: u8,
  seed: Int,
) {
  set_time_limit(120s)
  file = draw_file(seed)
  conditions = Conditions { max_delay, loss, repeats }
  outages = outages_from(crashes, node_count, survivor)
  summary =
    run(Setup { calculation: from_file(file.text), node_count, conditions, outages, seed }, _ => {})
  expect summary.outcome.answer.value == file.answer and summary.outcome.cost == file.cost
}

test "no small task is stolen, and the answer is the same, whatever goes wrong" (
  node_count: FewNodes,
  max_delay: ShortDelay,
  loss: Percent,
  repeats: Percent,
  crashes: Crashes,
  survivor: u8,
  seed: Int,
) {
  set_time_limit(120s)
  file = draw_file(seed)
  calculation = from_file(file.text)
  conditions = Conditions { max_delay, loss, repeats }
  outages = outages_from(crashes, node_count, survivor)
  for min_steal in [draw_min_steal(calculation, seed), 10_000_000] {
    summary = run(
      Setup { calculation, node_count, conditions, outages, seed, min_steal },
      entry => {
        if entry.event is :stole(path, _) { expect add_up_costs(calculation, path) >= min_steal }
      },
    )

    expect summary.outcome.answer.value == file.answer
  }
}

type SmallIndex = Int where 0 <= it <= 9

fn spell_out_fibonacci(n: SmallIndex) -> Text {
  var text = ""
  for k in reverse 2..=n { text.add("f{k} = sum f{k - 1} f{k - 2}\n") }
  if n != 0 { text.add("f1 = 1\n") }
  if n != 1 { text.add("f0 = 0\n") }
  text
}

test "a file that spells out fibonacci gives the same run" (
  n: SmallIndex,
  node_count: FewNodes,
  loss: Percent,
  repeats: Percent,
  crashes: Crashes,
  seed: Int,
) {
  set_time_limit(120s)
  conditions = Conditions { loss, repeats }
  outages = outages_from(crashes, node_count, 0)
  runs = [Calculation.fibonacci(n), from_file(spell_out_fibonacci(n))].map(calculation => {
    var entries = List<Entry>()
    Summary { outcome, ticks, spent, traffic, .. } = run(
      Setup { calculation, node_count, conditions, outages, seed },
      entry => entries.push(entry),
    )
    (entries, outcome.answer, outcome.salvaged, ticks, spent, traffic)
  })

  expect runs[0] == runs[1]
}

test "the work starts over after a long blackout" {
  outages = [Outage { node: 0, from: 20 }, Outage { node: 1, from: 20, until: 4_294_967_295 }]
  summary = run(Setup { calculation: :queens(4), node_count: 2, outages }, _ => {})
  expect summary.outcome.answer.value == [2] and summary.ticks > 4_294_967_295
}

// Runs with one crash, and expects that only what the crash wiped out is computed again.
fn expect_survivors_work_kept(setup: Setup) {
  crash = setup.outages[0]
  var kept = Set<List<Int>>()
  _ = run(setup, entry => {
    if entry.event is :finished(path) {
      expect not kept.has(path)
      if entry.node != crash.node or entry.tick >= crash.from { kept.add(path) }
    }
  })
}

test "when any one node crashes at any time, only its own work is done again" {
  set_time_limit(120s)
  calculation = each(Calculation.fibonacci(9), Calculation.queens(4))
  crashed = each(0..4)
  for from in 1..90 by 4 {
    for until in [none, some(u32(from + 1)), some(u32(from + 30)), some(u32(from + 60))] {
      outages = [Outage { node: crashed, from: u32(from), until }]
      expect_survivors_work_kept(Setup { calculation, node_count: 4, outages, seed: from })
    }
  }
}

test "a grant that's overtaken by its release costs no work" {
  outages = [Outage { node: 0, from: 243 }]
  expect_survivors_work_kept(Setup {
    calculation: :primes(393),
    node_count: 4,
    outages,
    seed: 4734,
  })
}

// A lost message can make an advertisement late, and a parent doesn't wait for what it can't know
// of.
test "with a third of all messages lost, nearly all of the survivors' work is salvaged" {
  set_time_limit(120s)
  var finished_before = 0, done_again = 0
  for seed in 0..20 {
    setup = Setup {
      calculation: :fibonacci(13),
      node_count: 5,
      conditions: Conditions { loss: 33 },
      outages: [Outage { node: 0, from: 250 }],
      seed,
    }

    var kept = Set<List<Int>>()
    _ = run(setup, entry => {
      if entry.event is :finished(path) {
        if entry.tick < 250 and entry.node != 0 { kept.add(path) }
        if entry.tick >= 250 and kept.has(path) { done_again += 1 }
      }
    })

    finished_before += kept.size
  }

  expect finished_before > 2000 and done_again * 100 < finished_before
}

// These runs once never ended.
test "two nodes don't pass their last tasks back and forth forever" {
  conditions = Conditions { max_delay: 1, repeats: 100 }
  outages = [Outage { node: 0, from: 27, until: 33 }]
  setup = Setup { calculation: :fibonacci(6), node_count: 2, conditions, outages }
  expect run(setup, _ => {}).outcome.answer.value == [8]

  chains = from_file("top = join a a\na = sum b\nb = sum c c\nc = 1")
  expect_no_waste(Setup { calculation: chains, node_count: 2, conditions })
}
