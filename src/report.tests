import ./event { Event }

fn line_for(event: Event) -> Text { describe(Entry { tick: 9, node: 2, event }) else "no line" }

test line_for {
  :finished([1])                => "no line"
  :stole([0, 1], 3)             => "tick 9: node 2 stole /0/1 from node 3"
  :gave_up_on([1], 3)           => "tick 9: node 2 took back /1, with no word of it from node 3"
  :advertised([], 2, 1500)      => "tick 9: node 2 advertised 2 results within / (1,500 tasks)"
  :adopted([[1, 0], [1, 2]], 7) => "tick 9: node 2 adopted /1/0, /1/2 (7 tasks)"
  :took_over_root               => "tick 9: node 2 restarted the original problem"
  :yielded_root(0)              => "tick 9: node 2 left the original problem to node 0"
  :crashed                      => "tick 9: node 2 crashed"
  :came_back                    => "tick 9: node 2 came back, with its memory empty"
}
