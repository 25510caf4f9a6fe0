// The words that the command prints.
import ./calculation { Calculation }
import ./cluster { Entry, Summary }
import ./network { Traffic }
import ./task_path { show }

// Returns none for an event that's too common to list.
pub fn describe(calculation: Calculation, entry: Entry) -> Text? {
  deed = match entry.event {
    :advanced(_) | :finished(_) => return none
    :stole(path, lender) => "stole {label(calculation, path)} from node {lender}"
    :gave_up_on(path, thief) =>
      "took back {label(calculation, path)}, with no word of it from node {thief}"
    :advertised(top, results, tasks) => "advertised {results.with_noun("result", "results")} within {label(calculation, top)} ({count_tasks(tasks)})"
    :adopted(paths, tasks) =>
      "adopted {paths.map(path => label(calculation, path)).join(", ")} ({count_tasks(tasks)})"
    :took_over_root => "restarted the original problem"
    :yielded_root(to) => "left the original problem to node {to}"
    :crashed => "crashed"
    :came_back => "came back, with its memory empty"
  }

  "tick {entry.tick}: node {entry.node} {deed}"
}

pub fn summarize(summary: Summary) -> Text {
  Summary { outcome, ticks, steals, computed, traffic, .. } = summary
  Traffic { sent, lost, repeated } = traffic
  numbers = outcome.answer.value.map(number => "{number}")
  """
    answer:   {if numbers.is_empty() { "none" } else { numbers.join(" ") }}
    ticks:    {ticks.with_commas()}
    steals:   {steals.with_commas()}
    tasks:    {outcome.tasks.with_commas()} needed, {computed.with_commas()} computed
    salvaged: {count_tasks(outcome.salvaged)}{work_line(summary)}
    messages: {sent.with_commas()} sent, {lost.with_commas()} lost, {repeated.with_commas()} repeated
    """
}

// Only a file's report has this line. It comes with the line break before it.
fn work_line(summary: Summary) -> Text {
  if summary.outcome.calculation is not :file(_) { return "" }
  needed = summary.outcome.cost.with_commas()
  salvaged = summary.outcome.salvaged_cost.with_commas()
  "\nwork:     {needed} needed, {summary.spent.with_commas()} spent, {salvaged} salvaged"
}

fn label(calculation: Calculation, path: [Int]) -> Text {
  if calculation.name(path) is some(name) { "{show(path)}:{name}" } else { show(path) }
}

fn count_tasks(count: Int) -> Text { count.with_noun("task", "tasks") }
