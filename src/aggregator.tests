import ./amount { one }
import ./helpers { untagged }

test "a line on a boundary belongs to the interval that starts there" {
  var state = Aggregator.new(10s)
  expect state.advance(10s - 1us) is none
  state.add_datagram("early:1|c\nbad")
  first = state.advance(10s) else panic("its time is up")
  state.add_datagram("late:1|c")
  expect state.advance(10s) is none
  second = state.advance(20s) else panic("its time is up")

  expect (first.number, first.accepted, first.rejected) == (0, 1, 1)
  expect first.counters == untagged([("early", one)])
  expect (second.number, second.accepted, second.rejected) == (1, 1, 0)
  expect second.counters == untagged([("late", one)])
}

test "a long pause loses no line, and doesn't shift the boundaries" {
  var state = Aggregator.new(10s)
  state.add_datagram("hits:1|c")
  expect state.advance(24h + 3s) is some(first) and first.number == 0 and first.accepted == 1
  expect state.advance(24h + 9s) is none
  expect state.advance(24h + 10s) is some(next) and next.number == 8640 and next.accepted == 0
}

test "skipping keeps the gauges, and never passes over a line" {
  var state = Aggregator.new(10s)
  state.add_datagram("depth:7|g")
  expect state.advance(10s) is some(first) and first.number == 0
  state.skip_to(35s)
  state.add_datagram(each("hits:1|c", "bad"))
  state.skip_to(55s)
  next = state.advance(55s) else panic("its time is up")
  expect next.number == 3 and next.accepted + next.rejected == 1
  expect next.gauges == untagged([("depth", interval.Gauge { level: 7 * one, quiet: 1 })])
}

type Kind = c | g | ms | s

test "damage to one line doesn't touch its neighbors" (kind: Kind, value: [u8], rate: [u8]) {
  var state = Aggregator.new(10s)
  damaged = concat(["x:", value, "|{kind}|@", rate]).replace("\n", "")
  state.add_datagram(concat(["hits:1|c\n", damaged, "\nhits:2|c"]))
  expect state.open.counters.get("hits", "") == 3 * one
  expect state.open.accepted + state.open.rejected == 3
}

test "a line that's over a limit costs only itself" {
  var state = Aggregator { length: 10s, open: Interval.new(interval.Quotas { series: 1 }) }
  state.add_datagram("hits:1e20|c\nviews:1|c\nhits:1|c\nhits:-1e20|c\nhits:2|c")
  expect state.open.counters == untagged([("hits", 2 * one)])
  expect (state.open.accepted, state.open.rejected) == (3, 2)
  reasons = Map<Rejection, Int>.of_pairs([(:too_many_names, 1), (:overflow, 1)])
  expect state.current_tally() == Tally { accepted: 3, rejected: 2, reasons }
}

test "drops are counted on when the system's count wraps, or is missing for a while" {
  var state = Aggregator.new(10s)
  counts: List<u32?> = [5, 5, none, 4_294_967_295, 2]
  expect counts.map(count => state.count_drops(count)) == [5, 0, 0, 4_294_967_290, 3]
  expect state.current_tally() == Tally { dropped: 4_294_967_298 }
}
