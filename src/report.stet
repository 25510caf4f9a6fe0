// The words that the command prints.
import ./cluster { Entry, Summary }
import ./task_path { show }

// Returns none for an event that's too common to list.
pub fn describe(entry: Entry) -> Text? {
  deed = match entry.event {
    :finished(_) => return none
    :stole(path, victim) => "stole {show(path)} from node {victim}"
    :gave_up_on(path, thief) => "took back {show(path)}, with no word of it from node {thief}"
    :advertised(top, results, tasks) => "advertised {results.with_noun("result", "results")} within {show(top)} ({count_tasks(tasks)})"
    :adopted(path, tasks) => "adopted {show(path)} ({count_tasks(tasks)})"
    :took_over_root => "restarted the original problem"
    :yielded_root(to) => "left the original problem to node {to}"
    :crashed => "crashed"
    :came_back => "came back, with its memory empty"
  }

  "tick {entry.tick}: node {entry.node} {deed}"
}

pub fn summarize(summary: Summary) -> Text {
  Summary { outcome, ticks, steals, computed, traffic } = summary
  numbers = outcome.answer.map(number => "{number}")
  """
    answer:   {if numbers.is_empty() { "none" } else { numbers.join(" ") }}
    ticks:    {ticks}
    steals:   {steals}
    tasks:    {outcome.tasks} needed, {computed} computed
    salvaged: {count_tasks(outcome.salvaged)}
    messages: {traffic.sent} sent, {traffic.lost} lost, {traffic.repeated} repeated
    """
}

fn count_tasks(count: Int) -> Text { count.with_noun("task", "tasks") }
