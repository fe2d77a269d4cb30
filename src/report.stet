// Writes a closed interval as the lines that readers get.
import time
import ./amount
import ./interval { Interval }

// An interval that has ended, with the dates that it covers.
pub data Closed { contents: Interval, start: Moment, end: Moment }

fn add_heading(edit text: Text, closed: Closed) {
  contents = closed.contents
  text.add("interval {contents.number}")
  text.add(" start={time.format_ms(closed.start)} end={time.format_ms(closed.end)}")
  text.add(" accepted={contents.accepted} rejected={contents.rejected}\n")
}

// Adds a line for each metric, in order of name.
fn add_metrics<T>(edit text: Text, kind: Str, metrics: Map<Text, T>, describe: fn(T) -> Text) {
  var lines = List<Text>()
  for name, metric in metrics { lines.push("{kind} {name} {describe(metric)}\n") }
  lines.sort()
  for each in lines { text.add(each) }
}

pub fn render(closed: Closed) -> Text {
  contents = closed.contents
  var text = ""
  add_heading(edit text, closed)
  add_metrics(edit text, "counter", contents.counters, total => amount.text(total))
  add_metrics(edit text, "gauge", contents.gauges, level => amount.text(level))
  add_metrics(edit text, "set", contents.sets, members => "{members.size}")
  text
}
