import ./event { Event }
import ./helpers { from_file, outcome_of }
import ./outcome

fn line_for(event: Event) -> Text {
  describe(:queens(4), Entry { tick: 9, node: 2, event }) else "no line"
}

test line_for {
  :advanced([1])                => "no line"
  :finished([1])                => "no line"
  :stole([0, 1], 3)             => "tick 9: node 2 stole /0/1 from node 3"
  :gave_up_on([1], 3)           => "tick 9: node 2 took back /1, with no word of it from node 3"
  :advertised([], 2, 1500)      => "tick 9: node 2 advertised 2 results within / (1,500 tasks)"
  :adopted([[1, 0], [1, 2]], 7) => "tick 9: node 2 adopted /1/0, /1/2 (7 tasks)"
  :took_over_root               => "tick 9: node 2 restarted the original problem"
  :yielded_root(0)              => "tick 9: node 2 left the original problem to node 0"
  :crashed                      => "tick 9: node 2 crashed"
  :came_back                    => "tick 9: node 2 came back, with its memory empty"
}

test "a file's paths are followed by their names" {
  job = from_file("top = join mid leaf\nmid = sum leaf\nleaf = 1")
  (event, deed) = each(
    (Event.stole([0, 0], 3), "stole /0/0:leaf from node 3"),
    (Event.gave_up_on([0], 3), "took back /0:mid, with no word of it from node 3"),
    (Event.advertised([], 2, 3), "advertised 2 results within /:top (3 tasks)"),
    (Event.adopted([[0], [1]], 3), "adopted /0:mid, /1:leaf (3 tasks)"),
  )

  expect describe(job, Entry { tick: 9, node: 2, event }) == "tick 9: node 2 {deed}"
}

test "the summary prints each count in its place" {
  children = [outcome_of(:primes(12), [0]), outcome_of(:primes(12), [1]).orphaned()]
  summary = Summary {
    outcome: outcome.combine(:primes(12), [], children),
    ticks: 1001,
    steals: 2002,
    computed: 3003,
    spent: 3003,
    traffic: Traffic { sent: 6006, lost: 4004, repeated: 1005 },
  }

  expect summarize(summary) == """
    answer:   2 3 5 7 11
    ticks:    1,001
    steals:   2,002
    tasks:    23 needed, 3,003 computed
    salvaged: 11 tasks
    messages: 6,006 sent, 4,004 lost, 1,005 repeated
    """
}

test "a file's summary has the work too" {
  job = from_file("top = join a b\na = 1 cost=1000\nb = sum a cost=2000")
  children = [outcome_of(job, [0]), outcome_of(job, [1]).orphaned()]
  summary = Summary {
    outcome: outcome.combine(job, [], children),
    ticks: 1,
    steals: 2,
    computed: 5,
    spent: 7007,
    traffic: Traffic {},
  }

  expect summarize(summary).lines().last_items(3) == [
    "salvaged: 2 tasks",
    "work:     4,001 needed, 7,007 spent, 3,000 salvaged",
    "messages: 0 sent, 0 lost, 0 repeated",
  ]
}
