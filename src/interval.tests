import tasks
import ./amount { one }
import ./helpers { untagged }

fn interval_of(lines: [Str], quotas: Quotas = Quotas {}) -> Interval {
  var gathered = Interval.new(quotas)
  for text in lines { gathered.add(line.parse(text)) }
  gathered
}

// Expects the line to be rejected for this reason, and to leave no trace.
fn Interval.expect_rejection(edit self, text: Str, expected: Rejection) {
  before = copy self
  expect @add(line.parse(text)) fails reason and reason == expected
  expect self == before
}

test "a counter totals its scaled values, and starts again empty" {
  gathered = interval_of(["a:1|c", "b:5|c", "a:2|c|@0.1", "a:-0.5|c"])
  expect gathered.counters == untagged([("a", 41 * one / 2), ("b", 5 * one)])
  expect gathered.accepted == 4
  expect gathered.successor(1, none) == Interval { number: 1 }
}

test "a line that would overflow a counter is rejected" {
  var gathered = interval_of(["high:1e20|c", "low:-1e20|c"])
  gathered.expect_rejection(each("high:1|c", "low:-1|c", "new:1e20|c|@0.5"), :overflow)
}

fn gauges_of(levels: [(Str, Amount)], quiet: Int) -> Metrics<Gauge> {
  untagged(levels.map(((name, level)) => (name, Gauge { level, quiet })))
}

test "a gauge is set or moved, and keeps its level" {
  gathered = interval_of(["a:9|g", "a:5|g", "a:+2|g", "a:-0.5|g", "b:-3|g", "a:1|c"])
  levels: List<(Str, Amount)> = [("a", 13 * one / 2), ("b", -3 * one)]
  expect gathered.gauges == gauges_of(levels, quiet: 0)
  expect gathered.successor(1, none) == Interval { number: 1, gauges: gauges_of(levels, quiet: 1) }
}

test "a line that would overflow a gauge is rejected" {
  var gathered = interval_of(["high:1e20|g", "low:-1e20|g"])
  gathered.expect_rejection(each("high:+1|g", "low:-1|g"), :overflow)
}

test "a set has each member once, and starts again empty" {
  gathered = interval_of(["a:ann|s", "a:Ann|s", "a:ann|s|@0.1", "b:ann|s", "b:1|s", "b:1.0|s"])
  expect gathered.sets.get("a", "")?.size == 2 and gathered.sets.get("b", "")?.size == 3
  expect gathered.accepted == 6
  expect gathered.successor(1, none) == Interval { number: 1 }
}

test "a timer keeps each timing with its rate, scales its count, and starts again empty" {
  gathered = interval_of(["db:3|ms", "db:2|ms|@0.1"])
  entry = gathered.timers.get("db", "") else panic("it has no timer")
  expect entry.count == 11 * one
  expect entry.samples == [
    Sample { timing: 3_000_000, rate: full_rate },
    Sample { timing: 2_000_000, rate: full_rate / 10 },
  ]
  expect gathered.successor(1, none) == Interval { number: 1 }
}

test "a line that would overflow a timer's count is rejected" {
  var gathered = interval_of(List<Str>.filled(100, "db:1|ms|@1e-18"))
  gathered.expect_rejection("db:1|ms", :overflow)
}

test "each kind has its own quota of series, and a known one still counts" {
  kinds = ["c", "g", "ms", "s"]
  var gathered = interval_of([], Quotas { series: 2 })
  for kind in kinds {
    for name in ["{kind}1", "{kind}2", "{kind}1"] { gathered.add(line.parse("{name}:1|{kind}")) }
    gathered.expect_rejection("new:{each("1", "+1")}|{kind}", :too_many_names)
  }

  // Only gauges are still there in the next interval.
  var next = gathered.successor(1, none)
  for kind in ["c", "ms", "s"] { next.add(line.parse("new:1|{kind}")) }
  next.expect_rejection("new:1|g", :too_many_names)
}

test "timers share a quota of timings, which each interval renews" {
  var gathered = interval_of(["a:1|ms", "b:1|ms"], Quotas { timings: 2 })
  gathered.expect_rejection(each("a:1|ms", "c:1|ms"), :too_many_timings)
  var next = gathered.successor(1, none)
  next.add(line.parse("a:1|ms"))
}

test "sets share a quota of members, which a repeat doesn't use" {
  var gathered = interval_of(["a:x|s", "a:x|s", "b:x|s", "a:x|s"], Quotas { members: 2 })
  gathered.expect_rejection(each("a:y|s", "c:x|s"), :too_many_members)
  var next = gathered.successor(1, none)
  next.add(line.parse("a:y|s"))
}

test "each series takes a place of its own" {
  kind = each("c", "g", "ms", "s")
  lines = ["", "|#x,y", "|#y,x", "|#"].map(tags => "a:1|{kind}{tags}")
  var gathered = interval_of(lines.map(text => text[..]), Quotas { series: 2 })
  gathered.expect_rejection(each("a:1|{kind}|#x", "b:1|{kind}|#x,y"), :too_many_names)
}

test "a member of two series counts twice" {
  var gathered = interval_of(["a:x|s|#p", "a:x|s|#p", "a:x|s|#q"], Quotas { members: 2 })
  gathered.expect_rejection(each("a:x|s", "a:x|s|#r", "a:y|s|#p"), :too_many_members)
}

test "a name has a quota of tagged series of each kind, and its other lines still count" {
  var gathered = interval_of([], Quotas { tagged: 2 })
  for kind in ["c", "g", "ms", "s"] {
    for tags in ["", "x", "y", "x", ""] { gathered.add(line.parse("a:1|{kind}|#{tags}")) }
    gathered.expect_rejection("a:{each("1", "+1")}|{kind}|#x,y", :too_many_series)
    for tags in ["x,y", "z", ""] { gathered.add(line.parse("b:1|{kind}|#{tags}")) }
  }
}

test "a gauge that's carried over uses its name's quota until it's forgotten" {
  var next = interval_of(["a:1|g|#x", "a:1|g|#y"], Quotas { tagged: 2 }).successor(1, 1)
  next.add(line.parse("a:1|g|#x"))
  next.expect_rejection("a:1|g|#z", :too_many_series)
  var last = next.successor(2, 1)
  last.add(line.parse("a:1|g|#z"))
  last.expect_rejection("a:1|g|#y", :too_many_series)
}

test "a line that's over both quotas of series is blamed on its name's" {
  var gathered = interval_of(["a:1|c|#x"], Quotas { series: 1, tagged: 1 })
  gathered.expect_rejection("a:1|c|#y", :too_many_series)
  gathered.expect_rejection(each("a:1|c", "b:1|c|#y"), :too_many_names)
}

test "a line that's rejected for another reason takes no place" {
  var gathered = interval_of([], Quotas { timings: 0, members: 0 })
  gathered.expect_rejection("a:1e20|c|@0.5|#x", :overflow)
  gathered.expect_rejection("a:1|ms|#x", :too_many_timings)
  gathered.expect_rejection("a:1|s|#x", :too_many_members)
}

// Otherwise 40,000 names that each kept one series alive could hold gigabytes.
test "a name gives up the room of its forgotten series" {
  kept = tasks.isolated(limits: tasks.Limits { memory: 2_000_000 }, () => {
    var gathered = Interval.new()
    for name in 0..300 {
      for earlier in 0..name { gathered.set_gauge("{earlier}", "0", one) }
      for tag in 0..1500 { gathered.set_gauge("{name}", "{tag}", one) }
      gathered = gathered.successor(name + 1, 1)
    }

    gathered.gauges.size
  })

  expect kept == 299 + 1500
}
