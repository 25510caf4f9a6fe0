test "a line is a leaf or a parent, and may end with a cost" {
  expect read("east = 1") == Line { name: "east", body: :leaf(1), cost: 1 }
  expect read("\tW_2  =\t-1000000000 cost=100# slow")
    == Line { name: "W_2", body: :leaf(-1_000_000_000), cost: 100 }
  expect read("all = max a b a cost=3 ")
    == Line { name: "all", body: :parent(:max, ["a", "b", "a"]), cost: 3 }
}

test "no word is reserved" {
  expect read("cost = sum sum cost")
    == Line { name: "cost", body: :parent(:sum, ["sum", "cost"]), cost: 1 }
}

test "a blank line or a comment defines nothing" {
  expect read(each("", " \t", "# a = 1", "  #")) is none
}

test "a leaf takes any number in its range, and no other" (drawn: Int) {
  number = each(drawn, -1_000_000_001, -1_000_000_000, 1_000_000_000, 1_000_000_001)
  if -1_000_000_000 <= number <= 1_000_000_000 {
    expect read("a = {number}")?.body == Body.leaf(number)
  } else {
    expect read("a = {number}") fails Malformed.number
  }
}

test "a parent has up to 1,000 children" {
  expect read("a = join{" b".repeat(1000)} cost=2")?.body is some(:parent(:join, names))
    and names.size == 1000
  expect read("a = join{" b".repeat(1001)}") fails Malformed.child_count
}

fn fault_in(text: Str) -> Malformed? {
  _ = read(text) catch fault { return fault }
  none
}

test fault_in {
  "a"                               => :shape
  "a ="                             => :shape
  "a=1"                             => :shape
  "a := 1"                          => :shape
  "a = 1 2"                         => :shape
  "a = cost=2"                      => :shape
  "a = 1 cost=2 cost=2"             => :shape
  "a = 1 cost = 2"                  => :shape
  "a\u{c}= 1"                       => :shape
  "1a = 1"                          => :name
  "_a = 1"                          => :name
  "é = 1"                           => :name
  "a = sum b-c"                     => :name
  "a = sum 1"                       => :name
  "a = sum cost=2 b"                => :name
  "a = b"                           => :number
  "a = 1.5"                         => :number
  "a = +1"                          => :number
  "a = -"                           => :number
  "a = 1_000"                       => :number
  "a = 99999999999999999999"        => :number
  "a = Sum b"                       => :operation
  "a = sum"                         => :child_count
  "a = sum cost=2"                  => :child_count
  "a = 1 cost=0"                    => :cost
  "a = 1 cost=-1"                   => :cost
  "a = 1 cost="                     => :cost
  "a = 1 cost=99999999999999999999" => none
}
