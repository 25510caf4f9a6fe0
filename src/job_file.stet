// Reads a job from the text of its file, or says why it's refused. Nothing here recurses or visits
// a definition once for each use, so a refusal comes at once however deep or large the job is.
import graph { Cycle, Graph }
import ./job { Body, Definition, Height, Job, TaskSize, max_total_cost }
import ./job_line { Line, Malformed }

pub type Refusal =
  | malformed(line: Int, Malformed)
  | defined_twice(line: Int, name: Text)
  | undefined(line: Int, name: Text)
  | part_of_itself(line: Int, name: Text)
  | never_reached(line: Int, name: Text)
  | empty
  | too_deep
  | too_costly

pub fn Refusal.message(self) -> Text {
  match self {
    :malformed(line, fault) => "line {line}: {fault.message}"
    :defined_twice(line, name) => "line {line}: {name} is already defined"
    :undefined(line, name) => "line {line}: {name} isn't defined"
    :part_of_itself(line, name) => "line {line}: {name} is part of itself"
    :never_reached(line, name) => "line {line}: the original problem never reaches {name}"
    :empty => "it has no definition"
    :too_deep => "a path is longer than 100 steps"
    :too_costly => "the total cost is above {max_total_cost.with_commas()}"
  }
}

// A line that defines something, and its number in the file.
data Entry { number: Int, line: Line }

pub fn read(text: Str) -> Job {
  (entries, positions) = read_entries(text)
  if entries.is_empty() { fail Refusal.empty }
  bodies = entries.map(entry => resolve(entry, positions))
  order = children_first(entries, bodies)
  heights = measure_heights(bodies, order)
  definitions = List.filled_by(entries.size, at => {
    line = entries[at].line
    Definition { name: line.name, body: bodies[at], cost: line.cost, height: heights[at] }
  })

  sizes = measure_sizes(definitions, order)
  Job { definitions, sizes }
}

// Also returns each name's position among the entries.
fn read_entries(text: Str) -> (List<Entry>, Map<Text, Size>) {
  var entries = List<Entry>(), positions = Map<Text, Size>()
  for index, source in text.lines() {
    number = index + 1
    found = job_line.read(source) catch fault { fail Refusal.malformed(number, fault) }
    line = found else continue
    if positions.has(line.name) { fail Refusal.defined_twice(number, line.name) }
    positions[line.name] = entries.size
    entries.push(Entry { number, line })
  }

  (entries, positions)
}

fn resolve(entry: Entry, positions: Map<Text, Size>) -> Body<Size> {
  match entry.line.body {
    :leaf(number) => :leaf(number)
    :parent(operation, names) => :parent(
      operation,
      names.map(name => positions.get(name) else fail Refusal.undefined(entry.number, name)),
    )
  }
}

// Orders the definitions so that each comes after its children, provided that there's no circle and
// the first reaches them all.
fn children_first(entries: [Entry], bodies: [Body<Size>]) -> List<u32> {
  links = Graph.of(bodies, (edges, body) => {
    for child in body.children() { edges.add(child) }
  })

  order = links.reverse_toposort() catch Cycle(circle) {
    entry = entries[circle.nodes[0]]
    fail Refusal.part_of_itself(entry.number, entry.line.name)
  }

  // allow(slow-guard): It checks only the one starting point.
  if links.reached([0]).find(false) is some(at) {
    fail Refusal.never_reached(entries[at].number, entries[at].line.name)
  }

  order
}

fn measure_heights(bodies: [Body<Size>], order: [u32]) -> List<Height> {
  var heights: List<Height> = List.filled(bodies.size, 0)
  for at in order {
    highest = bodies[at].children().map(child => heights[child]).max() else continue
    heights[at] = Height.of(highest + 1) else fail Refusal.too_deep
  }

  heights
}

// Every definition is used, so if one is too costly, so is the whole job.
fn measure_sizes(definitions: [Definition], order: [u32]) -> List<TaskSize> {
  var sizes: List<TaskSize> = List.filled(definitions.size, 1)
  for at in order {
    sizes[at] = TaskSize.of(definitions[at].add_up(sizes)) else fail Refusal.too_costly
  }

  sizes
}
