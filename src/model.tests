// Compares the aggregator and its reports with a slow model, which was written from the README and
// calls none of their code. The model keeps every good line, and goes through them for each figure.
import ./aggregator { Aggregator }
import ./report { Closed }

type Name = a | b
type Value = Int where 0 <= it <= 9

table Sampling | suffix: Str | factor: Int {
  always       | ""          | 1
  half         | "|@0.5"     | 2
  tenth        | "|@0.1"     | 10
}

table Junk        | text: Str {
  no_type         | "a:1"
  no_name         | ":1|c"
  no_number       | "a:x|g"
  zero_rate       | "a:1|c|@0"
  negative_timing | "a:-1|ms"
}

type Sent =
  | count(Name, Value, Sampling)
  | set(Name, Value)
  | raise(Name, Value)
  | lower(Name, Value)
  | time(Name, Value, Sampling)
  | member(Name, Value)
  | junk(Junk)

fn Sent.text(self) -> Text {
  match self {
    :count(name, value, sampling) => "{name}:{value}|c{sampling.suffix}"
    :set(name, value) => "{name}:{value}|g"
    :raise(name, value) => "{name}:+{value}|g"
    :lower(name, value) => "{name}:-{value}|g"
    :time(name, value, sampling) => "{name}:{value}|ms{sampling.suffix}"
    :member(name, value) => "{name}:{value}|s"
    :junk(junk) => junk.text
  }
}

fn counter_line(wanted: Name, lines: [Sent]) -> Text? {
  var total: Int? = none
  for sent in lines {
    if sent is :count(name, value, sampling) and name == wanted {
      total = (total else 0) + value * sampling.factor
    }
  }

  "counter {wanted} {try total}"
}

fn gauge_line(wanted: Name, lines_since_start: [Sent]) -> Text? {
  var level: Int? = none
  for sent in lines_since_start {
    match sent {
      :set(name, value) if name == wanted => level = value
      :raise(name, value) if name == wanted => level = (level else 0) + value
      :lower(name, value) if name == wanted => level = (level else 0) - value
      else => {}
    }
  }

  "gauge {wanted} {try level}"
}

// Writes a quotient to the nearest millionth, where a tie goes to the even one.
fn quotient_text(total: Int, count: Int) -> Text {
  var millionths = total * 1_000_000 / count
  twice_left_over = total * 1_000_000 % count * 2
  if twice_left_over > count or twice_left_over == count and millionths % 2 == 1 { millionths += 1 }
  six_places = "{millionths / 1_000_000}.{(millionths % 1_000_000).zero_pad(6)}"
  six_places.trim_end_chars("0").trim_suffix(".")
}

fn timer_line(wanted: Name, lines: [Sent]) -> Text? {
  var count = 0, timings = List<Int>()
  for sent in lines {
    if sent is :time(name, value, sampling) and name == wanted {
      count += sampling.factor
      timings.push(value)
    }
  }

  var text = "timer {wanted} count={count} samples={timings.size} min={try timings.min()}"
  for percent in [50, 90, 95, 99] {
    covering = timings.filter(top => 100 * timings.count(t => t <= top) >= percent * timings.size)
    text.add(" p{percent}={try covering.min()}")
  }

  "{text} max={try timings.max()} mean={quotient_text(timings.sum(), timings.size)}"
}

fn set_line(wanted: Name, lines: [Sent]) -> Text? {
  var distinct = 0
  for value in 0..=9 {
    if lines.has(:member(wanted, value)) { distinct += 1 }
  }

  if distinct == 0 { none } else { "set {wanted} {distinct}" }
}

fn expected_metrics(lines: [Sent], lines_since_start: [Sent]) -> List<Text> {
  Name.all.filter_map(name => counter_line(name, lines))
    + Name.all.filter_map(name => gauge_line(name, lines_since_start))
    + Name.all.filter_map(name => timer_line(name, lines))
    + Name.all.filter_map(name => set_line(name, lines))
}

type Datagram = List<Sent>

test "every report agrees with the model" (intervals: List<List<Datagram>>) {
  var state = Aggregator.new(10s), lines_since_start = List<Sent>()
  for number, datagrams in intervals {
    var lines = List<Sent>()
    for datagram in datagrams {
      state.add_datagram(datagram.map(sent => sent.text()).join("\n"))
      lines.extend(datagram)
    }

    lines_since_start.extend(lines)
    contents = state.advance(10s * (number + 1)) else panic("its time is up")
    text = report.render(Closed { contents, start: Moment.epoch(), end: Moment.epoch() })
    [heading, ..] = text.lines() else panic("a report has a heading")
    metrics = text.lines()[1..].map(metric => Text(metric))

    rejected = lines.count(sent => sent is :junk(_))
    expect heading.starts_with("interval {number} ")
    expect heading.ends_with(" accepted={lines.size - rejected} rejected={rejected}")
    expect metrics == expected_metrics(lines, lines_since_start)
  }
}
