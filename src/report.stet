// Writes a closed interval, or the tally, as the lines that readers get.
import time
import ./aggregator { Tally }
import ./amount
import ./interval { Interval }
import ./line { Rejection }
import ./series { Family, Metrics }
import ./timer { Timer }
import ./totals

// An interval that has ended, with the dates that it covers, and how many datagrams the system has
// dropped since the one before it closed.
pub data Closed { contents: Interval, start: Moment, end: Moment, dropped: u32 = 0 }

fn add_heading(edit text: Text, closed: Closed) {
  contents = closed.contents
  text.add("interval {contents.number}")
  text.add(" start={time.format_ms(closed.start)} end={time.format_ms(closed.end)}")
  text.add(" accepted={contents.accepted} rejected={contents.rejected}")
  if closed.dropped > 0 { text.add(" dropped={closed.dropped}") }
  text.add("\n")
}

fn describe_timer(entry: Timer) -> Text {
  summary = entry.summarize()
  var text = "count={amount.text(entry.count)} samples={entry.samples.size}"
  text.add(" min={amount.text(summary.min)} p50={amount.text(summary.p50)}")
  text.add(" p90={amount.text(summary.p90)} p95={amount.text(summary.p95)}")
  text.add(" p99={amount.text(summary.p99)} max={amount.text(summary.max)}")
  text.add(" mean={amount.text(summary.mean)}")
  text
}

inline fn each_in_order<T>(entries: Map<Text, T>, visit: fn(Str, T)) {
  var positions = List.filled_by(entries.size, at => at)
  positions.sort_by(at => entries.key_at(at)[..])
  for at in positions { visit(entries.key_at(at), entries.value_at(at)) }
}

// Adds a line for each series, in order of name and then of tags. A name that has a tagged
// series ends with its total, if its kind has one.
inline fn add_metrics<T: Copy + Owned>(
  edit text: Text,
  kind: Str,
  metrics: Metrics<T>,
  describe: fn(T) -> Text,
  describe_total: fn(Family<T>) -> Text?,
) {
  each_in_order(metrics.families, (name, family) => {
    if family.untagged is some(metric) { text.add("{kind} {name} {describe(metric)}\n") }
    each_in_order(
      family.tagged,
      (tags, metric) => text.add("{kind} {name}|#{tags} {describe(metric)}\n"),
    )

    if not family.tagged.is_empty() and describe_total(family) is some(total) {
      text.add("{kind} {name}|* {total}\n")
    }
  })
}

pub fn render(closed: Closed) -> Text {
  contents = closed.contents
  var text = ""
  add_heading(edit text, closed)
  add_metrics(
    edit text,
    "counter",
    contents.counters,
    count => amount.text(count),
    family => amount.text(totals.counter_total(family)),
  )
  add_metrics(edit text, "gauge", contents.gauges, gauge => amount.text(gauge.level), _ => none)
  add_metrics(
    edit text,
    "timer",
    contents.timers,
    entry => describe_timer(entry),
    family => describe_timer(totals.timer_total(family)),
  )
  add_metrics(
    edit text,
    "set",
    contents.sets,
    members => "{members.size}",
    family => "{totals.all_members(family).size}",
  )
  text
}

pub fn render_tally(tally: Tally) -> Text {
  var text = "lines accepted={tally.accepted} rejected={tally.rejected}\n"
  for reason in Rejection.all {
    text.add("rejected {reason.name} {tally.reasons.get(reason) else 0}\n")
  }

  dropped = if tally.are_drops_known { "{tally.dropped}" } else { "unknown" }
  text + "datagrams dropped={dropped}\n"
}
