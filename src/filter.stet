// Picks the lines of a report that a reader asked for by the start of their printed names.
//
// Datagrams are read on the same core, so this doesn't go through every line. It relies on the
// order that report.stet prints them in, which keeps each type's matching lines together.

// The longest printed name has 200 bytes, then `|#`, and then 400 bytes of tags.
pub const max_prefix_size = 602

pub type Prefix = Text
  where 1 <= it.size <= max_prefix_size and it.bytes.all(byte => '!' <= byte <= '~')

// Some whole lines of a report, by the positions of their bytes.
pub data Run { start: Size, end: Size }

// The line that has the byte at this position, without its LF.
fn line_at(report: [u8], at: Size) -> [u8] {
  start = if report[..at].find_last('\n') is some(before) { before + 1 } else { 0 }
  report[start..at + report[at..].find_or_end('\n')]
}

fn kind_at(report: [u8], at: Size) -> [u8] { line_at(report, at).cut(' ').0 }

fn name_at(report: [u8], at: Size) -> [u8] {
  (line_at(report, at).cut(' ').1 else panic("a metric's line has a name")).cut(' ').0
}

// A name's series stay together, so `a|#x` is listed before `a!`, though `|` is the higher byte.
fn is_listed_before(printed: [u8], other: [u8]) -> Bool {
  (bar, other_bar) = (printed.find_or_end('|'), other.find_or_end('|'))
  (printed[..bar], printed[bar..]) < (other[..other_bar], other[other_bar..])
}

// Returns the first position that fails the test, or `end`. Those that pass have to come first.
inline fn skip_while(start: Size, end: Size, passes: fn(Size) -> Bool) -> Size {
  var low = start, high = end
  while low < high {
    middle = low + (high - low) / 2
    if passes(middle) { low = middle + 1 } else { high = middle }
  }

  low
}

// Returns the report's heading, and then a run for each type that has matching lines. It copies no
// text, since thousands of slow readers may each hold an answer.
pub fn wanted_runs(report: [u8], prefix: Prefix) -> List<Run> {
  var at = (report.find('\n') else panic("a report has a heading")) + 1
  var runs: List<Run> = [Run { start: 0, end: at }]
  while at < report.size {
    kind = kind_at(report, at)
    kind_end = skip_while(at, report.size, each => kind_at(report, each) == kind)
    start = skip_while(at, kind_end, each => is_listed_before(name_at(report, each), prefix))
    end = skip_while(start, kind_end, each => name_at(report, each).starts_with(prefix))
    if start < end { runs.push(Run { start, end }) }
    at = kind_end
  }

  runs
}
