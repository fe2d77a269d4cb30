// Picks the lines of a report that a reader asked for by the start of their printed names.
import tasks

// The longest printed name has 200 bytes, then `|#`, and then 400 bytes of tags.
pub const max_prefix_size = 602

// Datagrams are read on the same core, so a search gives way after this many bytes.
const turn_size = 64 << 10

pub type Prefix = Text
  where 1 <= it.size <= max_prefix_size and it.bytes.all(byte => '!' <= byte <= '~')

// A prefix has no white space, so it can't match past the end of the name.
fn is_wanted(line: [u8], prefix: Prefix) -> Bool {
  line.cut(' ').1 is some(after_kind) and after_kind.starts_with(prefix)
}

// Where the line that starts at `start` ends, with its LF.
fn line_end(report: [u8], start: Size) -> Size {
  if report[start..].find('\n') is some(length) { start + length + 1 } else { report.size }
}

// Returns the report's heading and the lines that match, as runs of neighboring lines, or none if
// it's interrupted. It copies no text, since thousands of slow readers may each hold an answer, and
// a report's order leaves at most one run for each type.
pub fn wanted_runs(report: [u8], prefix: Prefix) -> List<[u8]>? {
  from report

  var runs = List<[u8]>(), run_start = 0, at = line_end(report, 0), turn_end = 0
  while at < report.size {
    if at >= turn_end {
      if tasks.sleep(0s) is not :woke { return none }
      turn_end = at + turn_size
    }

    end = line_end(report, at)
    if not is_wanted(report[at..end], prefix) {
      if run_start < at { runs.push(report[run_start..at]) }
      run_start = end
    }

    at = end
  }

  if run_start < at { runs.push(report[run_start..at]) }
  runs
}
