// Picks the lines of a report that a reader asked for by the start of their printed names.
//
// Datagrams are read on the same core, so this doesn't go through every line. It relies on the
// order that report.stet prints them in, which keeps each type's matching lines together.
part filter_terms, filter_lemmas

// The longest printed name has 200 bytes, then `|#`, and then 400 bytes of tags.
pub const max_prefix_size = 602

pub type Prefix = Text
  where 1 <= it.size <= max_prefix_size and it.bytes.all(byte => '!' <= byte <= '~')

// Some whole lines of a report, by the positions of their bytes.
pub data Run { start: Size, end: Size }

// The line that has the byte at this position, without its LF.
fn line_at(report: [u8], at: Size) -> [u8] {
  proved require at < report.size
  claim result == line_of(report, at)

  start = if report[..at].find_last('\n') is some(before) { before + 1 } else { 0 }
  report[start..at + report[at..].find_or_end('\n')]
}

fn kind_in(line: [u8]) -> [u8] {
  claim result == word(line, 0)

  line.cut(' ').0
}

fn name_in(line: [u8]) -> [u8] {
  claim result == word(line, 1)

  (line.cut(' ').1 else panic("a metric's line has a name")).cut(' ').0
}

// A name's series stay together, so `a|#x` is listed before `a!`, though `|` is the higher byte.
fn is_listed_before(printed: [u8], other: [u8]) -> Bool {
  claim result == precedes(printed, other)

  (bar, other_bar) = (printed.find_or_end('|'), other.find_or_end('|'))
  (printed[..bar], printed[bar..]) < (other[..other_bar], other[other_bar..])
}

// Returns where the first line that fails the test starts, or `end`. It's a binary search, so the
// lines that pass have to come first.
inline fn skip_lines(report: [u8], start: Size, end: Size, passes: fn([u8]) -> Bool) -> Size {
  proved require start <= end <= report.size

  var low = start, high = end
  while low < high {
    invariant start <= low <= high <= end

    // So it ends between a line that passes and one that fails, which is all that the proof uses.
    invariant low == start or passes(line_at(report, low - 1))
    invariant high == end or not passes(line_at(report, high))

    middle = low + (high - low) / 2
    if passes(line_at(report, middle)) { low = middle + 1 } else { high = middle }
  }

  low
}

// Returns the report's heading, and then a run for each type that has matching lines. It copies no
// text, since thousands of slow readers may each hold an answer.
pub fn wanted_runs(report: [u8], prefix: Prefix) -> List<Run> {
  // Nothing is moved or repeated.
  claim are_apart(result, report)
  claim if is_in_order(report) {
    every i in 0..report.size { cover(result, i) == is_asked_for(report, prefix.bytes, i) }
  }

  var at = (report.find('\n') else panic("a report has a heading")) + 1
  var runs: List<Run> = [Run { start: 0, end: at }]
  while at < report.size {
    // The types before `at` are done.
    invariant every run in runs { run.end <= at }

    // Of those, the runs have just the lines that were asked for.
    invariant if is_in_order(report) {
      every i in 0..at { cover(runs, i) == is_asked_for(report, prefix.bytes, i) }
    }

    kind = kind_in(line_at(report, at))
    kind_end = skip_lines(report, at, report.size, line => kind_in(line) == kind)
    start = skip_lines(report, at, kind_end, line => is_listed_before(name_in(line), prefix))
    end = skip_lines(report, start, kind_end, line => name_in(line).starts_with(prefix))
    proof if is_in_order(report) {
      search_is_exact(report, prefix.bytes, at, start, end, kind_end)
    }

    if start < end { runs.push(Run { start, end }) }
    at = kind_end
  }

  runs
}
