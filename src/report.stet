// Writes a closed interval as the lines that readers get.
import time
import ./amount
import ./interval { Interval }
import ./series { Family, Metrics }
import ./timer { Timer }

// An interval that has ended, with the dates that it covers.
pub data Closed { contents: Interval, start: Moment, end: Moment }

fn add_heading(edit text: Text, closed: Closed) {
  contents = closed.contents
  text.add("interval {contents.number}")
  text.add(" start={time.format_ms(closed.start)} end={time.format_ms(closed.end)}")
  text.add(" accepted={contents.accepted} rejected={contents.rejected}\n")
}

fn describe_timer(entry: Timer) -> Text {
  summary = timer.summarize(entry.timings)
  var text = "count={amount.text(entry.count)} samples={entry.timings.size}"
  text.add(" min={amount.text(summary.min)} p50={amount.text(summary.p50)}")
  text.add(" p90={amount.text(summary.p90)} p95={amount.text(summary.p95)}")
  text.add(" p99={amount.text(summary.p99)} max={amount.text(summary.max)}")
  text.add(" mean={amount.text(summary.mean)}")
  text
}

fn each_in_order<T>(entries: Map<Text, T>, visit: fn(Str, T)) {
  var positions = List.filled_by(entries.size, at => at)
  positions.sort_by(at => entries.key_at(at)[..])
  for at in positions { visit(entries.key_at(at), entries.value_at(at)) }
}

// Adds a line for each series, in order of name and then of tags.
fn add_metrics<T: Copy + Owned>(
  edit text: Text,
  kind: Str,
  metrics: Metrics<T>,
  describe: fn(T) -> Text,
) {
  each_in_order(metrics.families, (name, family) => {
    if family.untagged is some(metric) { text.add("{kind} {name} {describe(metric)}\n") }
    each_in_order(
      family.tagged,
      (tags, metric) => text.add("{kind} {name}|#{tags} {describe(metric)}\n"),
    )
  })
}

pub fn render(closed: Closed) -> Text {
  contents = closed.contents
  var text = ""
  add_heading(edit text, closed)
  add_metrics(edit text, "counter", contents.counters, total => amount.text(total))
  add_metrics(edit text, "gauge", contents.gauges, gauge => amount.text(gauge.level))
  add_metrics(edit text, "timer", contents.timers, describe_timer)
  add_metrics(edit text, "set", contents.sets, members => "{members.size}")
  text
}
