// Reads one line of a job's file, such as `both = join east west cost=5  # a comment`.
import ./job { Body, Children, Cost, Number, Operation }

pub data Line { name: Text, body: Body<Text>, cost: Cost }

pub table Malformed | message: Str {
  shape             | "expected NAME = NUMBER, or NAME = OPERATION CHILD..."
  name              | "a name is an ASCII letter, and then any letters, digits or underscores"
  number            | "expected a whole number from -1000000000 to 1000000000"
  operation         | "the operations are join, sum, min and max"
  child_count       | "a parent has 1 to 1,000 children"
  cost              | "a cost is a whole number, and at least 1"
}

// Returns none for a line that's blank, or only a comment.
pub fn read(text: Str) -> Line? {
  (code, _) = text.cut('#')
  var words = code.split_in(ascii_set(" \t")).filter(word => not word.is_empty())
  last = try words.last()
  var cost: Cost = 1
  if last.strip_prefix("cost=") is some(digits) {
    cost = read_cost(digits) else fail Malformed.cost
    _ = words.pop()
  }

  [name, "=", first, ..] = words else fail Malformed.shape
  Line { name: read_name(name), body: read_body(first, words[3..]), cost }
}

fn read_body(first: Str, rest: [Str]) -> Body<Text> {
  if Operation.from_name(first) is some(operation) {
    names = Children<Text>.of(rest.map(word => read_name(word))) else fail Malformed.child_count
    return :parent(operation, names)
  }

  if rest.is_empty() { return :leaf(read_number(first) else fail Malformed.number) }
  fail if read_number(first) is none { Malformed.operation } else { Malformed.shape }
}

fn read_name(word: Str) -> Text {
  [first, ..] = word.bytes else fail Malformed.name
  is_plain = word.bytes.all(byte => byte.is_letter() or byte.is_digit() or byte == '_')
  if not (first.is_letter() and is_plain) { fail Malformed.name }
  word
}

fn read_number(word: Str) -> Number? {
  if word.starts_with("+") { none } else { Number.of(try word.to_int()) }
}

// A cost that's too large for a Size is still well formed, and still above the limit on the total.
fn read_cost(digits: Str) -> Cost? { Cost.of(try digits.parse_size_clamped()) }
