import ./amount { one }

fn interval_of(lines: [Str]) -> Interval {
  var gathered = Interval.new()
  for text in lines { gathered.add(line.parse(text)) }
  gathered
}

// Expects the line to be rejected for this reason, and to leave no trace.
fn Interval.expect_rejection(edit self, text: Str, expected: Rejection) {
  before = copy self
  expect @add(line.parse(text)) fails reason and reason == expected
  expect self == before
}

test "a counter totals its scaled values, and starts again empty" {
  gathered = interval_of(["a:1|c", "b:5|c", "a:2|c|@0.1", "a:-0.5|c"])
  expect gathered.counters == Map.of_pairs([("a", 41 * one / 2), ("b", 5 * one)])
  expect gathered.accepted == 4
  expect gathered.successor(1) == Interval { number: 1 }
}

test "a line that would overflow a counter is rejected" {
  var gathered = interval_of(["high:1e20|c", "low:-1e20|c"])
  gathered.expect_rejection(each("high:1|c", "low:-1|c", "new:1e20|c|@0.5"), :overflow)
}
