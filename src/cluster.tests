import ./helpers { add_up_costs, count_tasks, from_file, run_alone }
import ./trials { Kind, Trial, Work }

// Runs with no crash or loss, and expects that nothing is done twice, given up or salvaged.
fn expect_no_waste(setup: Setup) {
  summary = run(setup, entry => {
    expect entry.event is :advanced(_) | :finished(_) | :stole(_, _)
  })

  expect summary.outcome.answer.value == run_alone(setup.calculation)
  expect summary.computed == count_tasks(setup.calculation) and summary.outcome.salvaged == 0
  expect summary.spent == summary.outcome.cost
}

test "with no crash or loss, no work is wasted, however long tasks take and whatever is repeated" (
  trial: Trial,
) {
  set_time_limit(120s)
  kind = each(Kind.all)
  repeats = if kind is :built_in { each(0, trial.repeats) } else { trial.repeats }
  expect_no_waste(Trial { ..trial, loss: 0, repeats, crash_count: 0 }.setup(trial.work(kind)))
}

// In this run, a thief once gave a task back, and then started it when the grant came again.
test "a repeated grant isn't taken for a new one" {
  conditions = Conditions { repeats: 100 }
  expect_no_waste(Setup { calculation: :fibonacci(13), node_count: 3, conditions, seed: 771342 })
}

// In this run, a result was once sent again too soon, inside a larger one that its receiver then
// took for an orphan.
test "a slow confirmation doesn't make an orphan" {
  conditions = Conditions { max_delay: 9 }
  expect_no_waste(Setup { calculation: :primes(100), node_count: 4, conditions, seed: 41025 })
}

test "a lost confirmation doesn't make an orphan" {
  setup = Setup {
    calculation: :primes(40),
    node_count: 3,
    conditions: Conditions { loss: 20 },
    seed: 296,
  }

  expect run(setup, _ => {}).outcome.salvaged == 0
}

test "four nodes are more than three times as fast as one" {
  alone = run(Setup { calculation: :queens(7), node_count: 1 }, _ => {})
  together = run(Setup { calculation: :queens(7), node_count: 4 }, _ => {})
  expect alone.steals == 0 and together.ticks * 3 < alone.ticks
}

// Whatever goes wrong, the answer and the cost are right, and no small task is stolen.
fn expect_right_run(trial: Trial, work: Work) {
  summary = run(trial.setup(work, has_survivor: true), entry => {
    if entry.event is :stole(path, _) {
      expect add_up_costs(work.calculation, path) >= work.min_steal
    }
  })

  expect summary.outcome.answer.value == work.answer and summary.outcome.cost == work.cost
}

test "whatever goes wrong, a built-in calculation's run is right" (trial: Trial) {
  expect_right_run(trial, trial.work(:built_in))
}

test "whatever goes wrong, a file's run is right" (trial: Trial) {
  set_time_limit(120s)
  expect_right_run(trial, trial.work(:file))
}

test "whatever goes wrong, a run with a cutoff is right, even with the highest" (trial: Trial) {
  set_time_limit(120s)
  work = trial.work(:file_with_cutoff)
  for min_steal in [work.min_steal, 10_000_000] {
    expect_right_run(trial, Work { ..work, min_steal })
  }
}

type SmallIndex = Int where 0 <= it <= 9

fn spell_out_fibonacci(n: SmallIndex) -> Text {
  var text = ""
  for k in reverse 2..=n { text.add("f{k} = sum f{k - 1} f{k - 2}\n") }
  if n != 0 { text.add("f1 = 1\n") }
  if n != 1 { text.add("f0 = 0\n") }
  text
}

test "a file that spells out fibonacci gives the same run" (n: SmallIndex, trial: Trial) {
  set_time_limit(120s)
  runs = [Calculation.fibonacci(n), from_file(spell_out_fibonacci(n))].map(calculation => {
    var entries = List<Entry>()
    Summary { outcome, ticks, spent, traffic, .. } =
      run(trial.setup(Work(calculation), has_survivor: true), entry => entries.push(entry))
    (entries, outcome.answer, outcome.salvaged, ticks, spent, traffic)
  })

  expect runs[0] == runs[1]
}

test "the work starts over after a long blackout" {
  outages = [Outage { node: 0, from: 20 }, Outage { node: 1, from: 20, until: 4_294_967_295 }]
  summary = run(Setup { calculation: :queens(4), node_count: 2, outages }, _ => {})
  expect summary.outcome.answer.value == [2] and summary.ticks > 4_294_967_295
}

// Runs with one crash, and expects that only what the crash wiped out is computed again.
fn expect_survivors_work_kept(setup: Setup) {
  crash = setup.outages[0]
  var kept = Set<List<Int>>()
  _ = run(setup, entry => {
    if entry.event is :finished(path) {
      expect not kept.has(path)
      if entry.node != crash.node or entry.tick >= crash.from { kept.add(path) }
    }
  })
}

test "when any one node crashes at any time, only its own work is done again" {
  set_time_limit(120s)
  calculation = each(Calculation.fibonacci(9), Calculation.queens(4))
  crashed = each(0..4)
  for from in 1..90 by 4 {
    for until in [none, some(u32(from + 1)), some(u32(from + 30)), some(u32(from + 60))] {
      outages = [Outage { node: crashed, from: u32(from), until }]
      expect_survivors_work_kept(Setup { calculation, node_count: 4, outages, seed: from })
    }
  }
}

test "a grant that's overtaken by its release costs no work" {
  outages = [Outage { node: 0, from: 243 }]
  expect_survivors_work_kept(Setup {
    calculation: :primes(393),
    node_count: 4,
    outages,
    seed: 4734,
  })
}

// A lost message can make an advertisement late, and a parent doesn't wait for what it can't know
// of.
test "with a third of all messages lost, nearly all of the survivors' work is salvaged" {
  set_time_limit(120s)
  var finished_before = 0, done_again = 0
  for seed in 0..20 {
    setup = Setup {
      calculation: :fibonacci(13),
      node_count: 5,
      conditions: Conditions { loss: 33 },
      outages: [Outage { node: 0, from: 250 }],
      seed,
    }

    var kept = Set<List<Int>>()
    _ = run(setup, entry => {
      if entry.event is :finished(path) {
        if entry.tick < 250 and entry.node != 0 { kept.add(path) }
        if entry.tick >= 250 and kept.has(path) { done_again += 1 }
      }
    })

    finished_before += kept.size
  }

  expect finished_before > 2000 and done_again * 100 < finished_before
}

// These runs once never ended.
test "two nodes don't pass their last tasks back and forth forever" {
  conditions = Conditions { max_delay: 1, repeats: 100 }
  outages = [Outage { node: 0, from: 27, until: 33 }]
  setup = Setup { calculation: :fibonacci(6), node_count: 2, conditions, outages }
  expect run(setup, _ => {}).outcome.answer.value == [8]

  chains = from_file("top = join a a\na = sum b\nb = sum c c\nc = 1")
  expect_no_waste(Setup { calculation: chains, node_count: 2, conditions })
}
