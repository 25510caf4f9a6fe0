test "a job has its file's definitions in order, with children by position" {
  job = read("\u{feff}# Totals\r\nall = sum a A a cost=4\r\n\nA = min a\na = -7")
  expect job.definitions == [
    Definition { name: "all", body: :parent(:sum, [2, 1, 2]), cost: 4, height: 2 },
    Definition { name: "A", body: :parent(:min, [2]), cost: 1, height: 1 },
    Definition { name: "a", body: :leaf(-7), cost: 1, height: 0 },
  ]

  expect job.sizes == [8, 2, 1]
}

fn complaint(text: Str) -> Text {
  _ = read(text) catch refusal { return refusal.message() }
  "accepted"
}

test complaint {
  ""                                         => "it has no definition"
  "\n # a = 1\n"                             => "it has no definition"
  "a = sum b\n\nb = 1 cost=0"                => "line 3: a cost is a whole number, and at least 1"
  "a = sum b\nb = 1\nb = 1"                  => "line 3: b is already defined"
  "a = sum b\nb = min c\nC = 1"              => "line 2: c isn't defined"
  "a = 1\nb = sum c"                         => "line 2: c isn't defined"
  "a = sum a"                                => "line 1: a is part of itself"
  "a = 1\nb = sum c\nc = sum c"              => "line 3: c is part of itself"
  "a = sum c\nb = 1\nc = 1"                  => "line 2: the original problem never reaches b"
  "a = 1\nb = sum a"                         => "line 2: the original problem never reaches b"
  "a = 1\nb = 1 cost=10000001"               => "line 2: the original problem never reaches b"
  "a = 1 cost=10000000"                      => "accepted"
  "a = 1 cost=10000001"                      => "the total cost is above 10,000,000"
  "a = 1 cost=99999999999999999999"          => "the total cost is above 10,000,000"
  "a = sum b b b\nb = 1 cost=3333333"        => "accepted"
  "a = sum b b b cost=2\nb = 1 cost=3333333" => "the total cost is above 10,000,000"
}

// Each definition uses the next one some number of times, and the last has the given body.
fn chain(steps: Int, uses: Size, last: Str) -> Text {
  lines = List.filled_by(steps, step => "t{step} = sum{" t{step + 1}".repeat(uses)}\n")
  lines.join("") + "t{steps} = {last}"
}

test "a path has up to 100 steps" {
  expect complaint(chain(100, 1, "1")) == "accepted"
  expect complaint(chain(each(101, 5000), 1, "1")) == "a path is longer than 100 steps"
}

test "the longest path counts, though a shorter one reaches the same definition first" {
  expect complaint("top = join t50 t0\n" + chain(100, 1, "1")) == "a path is longer than 100 steps"
}

test "a job with more tasks than an Int can count is refused" {
  expect complaint(chain(70, each(2, 1000), "1")) == "the total cost is above 10,000,000"
}

test "a circle is refused at one of its own lines, however long it is" {
  steps = each(3, 5000)
  expect read(chain(steps, 2, "max t2")) fails Refusal.part_of_itself(line, _) and line >= 3
}

// Whether there's a path of one step or more between two definitions.
fn leads_to(links: [List<Int>], from: Int, to: Int) -> Bool {
  var reached = copy links[from]
  for _ in links { reached += reached.flat_map(at => links[at]) }
  reached.has(to)
}

// This tries every way in which three definitions can use each other.
test "a file is refused just if it has a circle or an unused definition" {
  bits = each(0..512)
  links = List.filled_by(3, from => [0, 1, 2].filter(to => ((bits >> (3 * from + to)) & 1) == 1))
  var text = ""
  for at, children in links {
    names = children.map(to => " t{to}").join("")
    text.add("t{at} = {if children.is_empty() { "1" } else { "sum{names}" }}\n")
  }

  if [0, 1, 2].any(at => leads_to(links, at, at)) {
    expect read(text) fails Refusal.part_of_itself(line, _) and leads_to(links, line - 1, line - 1)
  } else if [1, 2].first_where(at => not leads_to(links, 0, at)) is some(unused) {
    expect read(text) fails Refusal.never_reached(line, _) and line == unused + 1
  } else {
    expect complaint(text) == "accepted"
  }
}
