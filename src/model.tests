// Compares the aggregator's reports, and then the whole server's replies, with a slow model. That
// was written from the README and calls none of their code. It keeps every line, and goes through
// them for each figure.
import server/scenarios { wait }
import ./aggregator { Aggregator }
import ./report { Closed }
import ./scenes/helpers { ask, fire, undated, with_server }

// These are in the order that a report lists them.
table Name | text: Str {
  capital  | "B"
  short    | "a"
  dotted   | "a.b"
}

// The model counts in millionths.
table Value | text: Str  | millionths: Int {
  zero      | "0"        | 0
  tiny      | "0.000002" | 2
  tenth     | "0.1"      | 100_000
  one       | "1"        | 1_000_000
  one_again | "1.0"      | 1_000_000
  mixed     | "2.75"     | 2_750_000
  large     | "3e4"      | 30_000_000_000
}

// Each line stands for `events` millionths of an event.
table Sampling | suffix: Str | events: Int {
  always       | ""          | 1_000_000
  two_fifths   | "|@0.4"     | 2_500_000
  tenth        | "|@0.1"     | 10_000_000
}

table TimerType | text: Str {
  milliseconds  | "ms"
  histogram     | "h"
  distribution  | "d"
}

table Junk        | text: Str       | reason: Str {
  no_type         | "a:1"           | "malformed"
  tagged_twice    | "a:1|s|#x|#x"   | "malformed"
  two_containers  | "a:1|c|c:x|c:x" | "malformed"
  other_field     | "a:1|c|e:x"     | "malformed"
  no_name         | ":1|c"          | "bad_name"
  meter           | "a:1|m"         | "bad_type"
  no_number       | "a:x|g"         | "bad_value"
  negative_timing | "a:-1|ms"       | "bad_value"
  zero_rate       | "a:1|c|@0"      | "bad_rate"
  high_gauge_rate | "a:1|g|@2"      | "bad_rate"
  high_set_rate   | "a:1|s|@2"      | "bad_rate"
  spaced_tag      | "a:1|c|#x y"    | "bad_tags"
  too_large       | "a:1e20|c|@0.5" | "overflow"
}

table Tags | suffix: Str | printed: Str {
  absent   | ""          | ""
  empty    | "|#,"       | ""
  single   | "|#x"       | "|#x"
  repeated | "|#x,,x"    | "|#x"
  longer   | "|#x!"      | "|#x!"
  pair     | "|#x,y:1"   | "|#x,y:1"
  reversed | "|#y:1,x"   | "|#x,y:1"
}

// These are in the order that a report lists them.
const printed_tags: List<Text> = ["|#x", "|#x!", "|#x,y:1"]

table Container | suffix: Str {
  absent        | ""
  empty         | "|c:"
  hashed        | "|c:83c0a99c"
  odd           | "|c:@0.5 #é"
}

// The order of a line's rate, tags and container's id.
table Order | places: [Int; 3] {
  rtc       | [0, 1, 2]
  rct       | [0, 2, 1]
  trc       | [1, 0, 2]
  tcr       | [1, 2, 0]
  crt       | [2, 0, 1]
  ctr       | [2, 1, 0]
}

data Target { name: Name, tags: Tags, container: Container, order: Order }

fn Target.line(self, value_and_type: Str, sampling: Sampling) -> Text {
  extras = [sampling.suffix, @tags.suffix, @container.suffix]
  "{@name.text}:{value_and_type}{@order.places.map(at => extras[at]).join("")}"
}

// Whether the line counts towards the figures with this label. A total takes no notice of tags.
fn Target.counts_in(self, label: Str) -> Bool {
  label == @name.text + @tags.printed or label == "{@name.text}|*"
}

type Sent =
  | count(Target, Value, Sampling)
  | take_back(Target, Value, Sampling)
  | set(Target, Value, Sampling)
  | raise(Target, Value, Sampling)
  | lower(Target, Value, Sampling)
  | time(Target, Value, Sampling, TimerType)
  | member(Target, Value, Sampling)
  | junk(Junk)

fn Sent.text(self) -> Text {
  match self {
    :count(target, value, sampling) => target.line("{value.text}|c", sampling)
    :take_back(target, value, sampling) => target.line("-{value.text}|c", sampling)
    :set(target, value, sampling) => target.line("{value.text}|g", sampling)
    :raise(target, value, sampling) => target.line("+{value.text}|g", sampling)
    :lower(target, value, sampling) => target.line("-{value.text}|g", sampling)
    :time(target, value, sampling, kind) => target.line("{value.text}|{kind.text}", sampling)
    :member(target, value, sampling) => target.line("{value.text}|s", sampling)
    :junk(junk) => junk.text
  }
}

fn decimal_text(millionths: Int) -> Text {
  sign = if millionths < 0 { "-" } else { "" }
  digits = "{millionths.abs() / 1_000_000}.{(millionths.abs() % 1_000_000).zero_pad(6)}"
  sign + digits.trim_end_chars("0").trim_suffix(".")
}

fn scaled(value: Value, sampling: Sampling) -> Int {
  value.millionths * sampling.events / 1_000_000
}

fn counter_line(wanted: Str, lines: [Sent]) -> Text? {
  var total: Int? = none
  for sent in lines {
    match sent {
      :count(target, value, sampling) if target.counts_in(wanted) =>
        total = (total else 0) + scaled(value, sampling)
      :take_back(target, value, sampling) if target.counts_in(wanted) =>
        total = (total else 0) - scaled(value, sampling)
      else => {}
    }
  }

  "counter {wanted} {decimal_text(try total)}"
}

// The lines of each interval that has been reported, and the option.
data Past { intervals: List<List<Sent>> = [], forget_after: Limit? }

type Limit = Int where 1 <= it <= 3

fn is_quiet(wanted: Str, lines: [Sent]) -> Bool {
  not lines.any(
    sent => sent is :set(target, _, _) | :raise(target, _, _) | :lower(target, _, _)
      and target.counts_in(wanted)
  )
}

// The lines since the latest run of quiet intervals that was long enough, and has ended.
fn remembered_lines(wanted: Str, past: Past) -> List<Sent> {
  if past.forget_after is some(limit) {
    for end in reverse limit..past.intervals.size {
      if past.intervals[end - limit..end].all(lines => is_quiet(wanted, lines)) {
        return past.intervals[end..].flatten()
      }
    }
  }

  past.intervals.flatten()
}

fn gauge_line(wanted: Str, past: Past) -> Text? {
  var level: Int? = none
  for sent in remembered_lines(wanted, past) {
    match sent {
      :set(target, value, _) if target.counts_in(wanted) => level = value.millionths
      :raise(target, value, _) if target.counts_in(wanted) =>
        level = (level else 0) + value.millionths
      :lower(target, value, _) if target.counts_in(wanted) =>
        level = (level else 0) - value.millionths
      else => {}
    }
  }

  "gauge {wanted} {decimal_text(try level)}"
}

// A timing, and how many millionths of an event it stands for.
data Timed { millionths: Int, events: Int }

// The nearest whole number, where a tie goes to the even one.
fn average(timings: [Timed]) -> Int {
  events = timings.sum(each => each.events)
  var total: i128 = 0
  for each in timings { total += i128(each.millionths) * each.events }
  below = Int(total / events)
  twice_left_over = total % events * 2
  if twice_left_over > events or twice_left_over == events and below % 2 == 1 {
    below + 1
  } else {
    below
  }
}

fn events_up_to(top: Int, timings: [Timed]) -> Int {
  timings.sum(each => if each.millionths <= top { each.events } else { 0 })
}

fn timer_line(wanted: Str, lines: [Sent]) -> Text? {
  var timings = List<Timed>()
  for sent in lines {
    if sent is :time(target, value, sampling, _) and target.counts_in(wanted) {
      timings.push(Timed { millionths: value.millionths, events: sampling.events })
    }
  }

  values = timings.map(each => each.millionths)
  count = timings.sum(each => each.events)
  var text = "timer {wanted} count={decimal_text(count)} samples={timings.size}"
  text.add(" min={decimal_text(try values.min())}")
  for percent in [50, 90, 95, 99] {
    covering = values.filter(top => 100 * events_up_to(top, timings) >= percent * count)
    text.add(" p{percent}={decimal_text(try covering.min())}")
  }

  "{text} max={decimal_text(try values.max())} mean={decimal_text(average(timings))}"
}

fn set_line(wanted: Str, lines: [Sent]) -> Text? {
  distinct = Value.all.count(
    value => lines.any(
      sent => sent is :member(target, member, _) and target.counts_in(wanted) and member == value
    )
  )
  if distinct == 0 { none } else { "set {wanted} {distinct}" }
}

fn lines_of_type(has_totals: Bool, line_for: fn(Str) -> Text?) -> List<Text> {
  var lines = List<Text>()
  for name in Name.all {
    if line_for(name.text) is some(untagged) { lines.push(untagged) }
    tagged = printed_tags.filter_map(tags => line_for(name.text + tags))
    lines.extend(tagged)
    if has_totals and not tagged.is_empty() {
      lines.push(line_for("{name.text}|*") else panic("it has a series"))
    }
  }

  lines
}

fn expected_metrics(lines: [Sent], past: Past) -> List<Text> {
  lines_of_type(has_totals: true, label => counter_line(label, lines))
    + lines_of_type(has_totals: false, label => gauge_line(label, past))
    + lines_of_type(has_totals: true, label => timer_line(label, lines))
    + lines_of_type(has_totals: true, label => set_line(label, lines))
}

// The lines of the reply to `rejected`.
fn expected_tally(lines: [Sent]) -> List<Text> {
  reasons = lines.filter_map(sent => if sent is :junk(junk) { junk.reason } else { none })
  var reply: List<Text> = ["lines accepted={lines.size - reasons.size} rejected={reasons.size}"]
  for reason in "malformed bad_name bad_type bad_value bad_rate overflow".words() {
    reply.push("rejected {reason} {reasons.count(each => each == reason)}")
  }

  for quota in ["names", "timings", "members"] { reply.push("rejected too_many_{quota} 0") }
  reply.push("rejected bad_tags {reasons.count(each => each == "bad_tags")}")
  reply + ["rejected too_many_series 0", "datagrams dropped=0", "end"]
}

type Datagram = List<Sent>

test "every report agrees with the model" (intervals: List<List<Datagram>>, forget_after: Limit?) {
  var state = Aggregator.new(10s, forget_after), past = Past { forget_after }
  for number, datagrams in intervals {
    var lines = List<Sent>()
    for datagram in datagrams {
      state.add_datagram(datagram.map(sent => sent.text()).join("\n"))
      lines.extend(datagram)
    }

    past.intervals.push(lines)
    contents = state.advance(10s * (number + 1)) else panic("its time is up")
    text = report.render(Closed { contents, start: Moment.epoch(), end: Moment.epoch() })
    [heading, ..] = text.lines() else panic("a report has a heading")
    metrics = text.lines()[1..].map(metric => Text(metric))

    rejected = lines.count(sent => sent is :junk(_))
    expect heading.starts_with("interval {number} ")
    expect heading.ends_with(" accepted={lines.size - rejected} rejected={rejected}")
    expect metrics == expected_metrics(lines, past)
  }
}

table Ending | text: Str {
  lf         | "\n"
  crlf       | "\r\n"
  padded     | "\n\r\n\n"
}

type FewIntervals = List<List<Datagram>> where it.size <= 5

const prefixes: List<Text> = [
  "a", "B", "b", "a.", "a|", "a|#", "a|*", "a|#x!", "B|#x,", "a.b|#x,y:1", "0", "*", "set",
]

// A report's heading, and the lines whose second word starts with the prefix.
fn shown_for(prefix: Str, lines: [Text]) -> List<Text> {
  lines[..1] + lines[1..].filter(text => text.words().list()[1].starts_with(prefix))
}

test "every reply agrees with the model" (
  intervals: FewIntervals,
  ending: Ending,
  forget_after: Limit?,
  pick: u8,
) with scenarios {
  var options = "--interval 30s --keep 3"
  if forget_after is some(limit) { options.add(" --forget-after {limit}") }
  with_server(options, () => {
    var past = Past { forget_after }, reports = List<List<Text>>()
    for number, datagrams in intervals {
      for datagram in datagrams {
        fire(datagram.map(sent => sent.text() + ending.text).join(""))
      }

      lines = datagrams.flatten()
      past.intervals.push(lines)
      rejected = lines.count(sent => sent is :junk(_))
      heading = "interval {number} accepted={lines.size - rejected} rejected={rejected}"
      reports.push([heading] + expected_metrics(lines, past))

      wait(30s)
      expect undated(ask("rejected")) == expected_tally(past.intervals.flatten())
      for count in [1, 2, 9] {
        latest = reports.last_items(min(count, 3))
        expect undated(ask("recent {count}")) == latest.flatten() + ["end"]
        prefix = prefixes[(Int(pick) + number + count) % prefixes.size]
        expect undated(ask("recent {count} {prefix}"))
          == latest.flat_map(each => shown_for(prefix, each)) + ["end"]
      }
    }
  })
}
