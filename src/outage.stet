// A time during which a node is dead.
import ./message { NodeId }

pub type Tick = u32 where it >= 1

// The node crashes at `from`, and comes back at `until` with its memory empty, if it ever does.
pub data Outage { node: NodeId, from: Tick, until: Tick? = none }

pub fn Outage.covers(self, node: NodeId, now: Int) -> Bool {
  @node == node and @from <= now and (@until is not some(until) or now < until)
}

pub Outage is Shown {
  fn text(self) -> Text {
    if @until is some(until) { "{@node}@{@from}-{until}" } else { "{@node}@{@from}" }
  }
}

pub Outage is FromText {
  misfit = "must be like 1@40, or 1@40-90 with a later tick to come back at"

  fn read(text: Str) -> Outage? {
    (node_text, span) = text.cut('@')
    (from_text, until_text) = (try span).cut('-')
    node = try NodeId.of(try node_text.parse_digits(10))
    from = try parse_tick(from_text)
    digits = until_text else return Outage { node, from }
    until = try parse_tick(digits)
    if until > from { Outage { node, from, until } } else { none }
  }
}

fn parse_tick(text: Str) -> Tick? { Tick.of(try text.parse_digits(10)) }

expect Outage.read("1@40") == Outage { node: 1, from: 40 }
expect Outage.read("0@4-9") == Outage { node: 0, from: 4, until: 9 }

test "an outage prints as it was written" {
  text = each("1@40", "0@4-9")
  expect Outage.read(text).map(outage => "{outage}") == text
}

test "a malformed outage is refused" {
  text =
    each("", "1", "@4", "1@", "1@0", "1@4-", "1@4-4", "1@9-4", "-1@4", "1@4294967296", "1@4-5-6")
  expect Outage.read(text) is none
}
