// Writes a closed interval as the lines that readers get.
import time
import ./amount
import ./interval { Interval }

// An interval that has ended, with the dates that it covers.
pub data Closed { contents: Interval, start: Moment, end: Moment }

fn add_heading(edit text: Text, closed: Closed) {
  contents = closed.contents
  text.add("interval {contents.number}")
  text.add(" start={time.format_ms(closed.start)} end={time.format_ms(closed.end)}")
  text.add(" accepted={contents.accepted} rejected={contents.rejected}\n")
}

pub fn render(closed: Closed) -> Text {
  contents = closed.contents
  var text = ""
  add_heading(edit text, closed)
  for name in contents.counters.keys().sorted() {
    text.add("counter {name} {amount.text(contents.counters[name])}\n")
  }

  text
}
