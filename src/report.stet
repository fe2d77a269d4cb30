// Writes a closed interval as the lines that readers get.
import time
import ./amount
import ./interval { Interval }
import ./timer { Timer }

// An interval that has ended, with the dates that it covers.
pub data Closed { contents: Interval, start: Moment, end: Moment }

fn add_heading(edit text: Text, closed: Closed) {
  contents = closed.contents
  text.add("interval {contents.number}")
  text.add(" start={time.format_ms(closed.start)} end={time.format_ms(closed.end)}")
  text.add(" accepted={contents.accepted} rejected={contents.rejected}\n")
}

fn describe_timer(entry: Timer) -> Text {
  summary = timer.summarize(entry.timings)
  var text = "count={amount.text(entry.count)} samples={entry.timings.size}"
  text.add(" min={amount.text(summary.min)} p50={amount.text(summary.p50)}")
  text.add(" p90={amount.text(summary.p90)} p95={amount.text(summary.p95)}")
  text.add(" p99={amount.text(summary.p99)} max={amount.text(summary.max)}")
  text.add(" mean={amount.text(summary.mean)}")
  text
}

// Adds a line for each metric, in order of name.
fn add_metrics<T>(edit text: Text, kind: Str, metrics: Map<Text, T>, describe: fn(T) -> Text) {
  var lines = List<Text>()
  for name, metric in metrics { lines.push("{kind} {name} {describe(metric)}\n") }
  lines.sort()
  for each in lines { text.add(each) }
}

pub fn render(closed: Closed) -> Text {
  contents = closed.contents
  var text = ""
  add_heading(edit text, closed)
  add_metrics(edit text, "counter", contents.counters, total => amount.text(total))
  add_metrics(edit text, "gauge", contents.gauges, gauge => amount.text(gauge.level))
  add_metrics(edit text, "timer", contents.timers, describe_timer)
  add_metrics(edit text, "set", contents.sets, members => "{members.size}")
  text
}
