// Which bytes of a report a prefix asks for, as README.md gives it. None of this runs, and it
// shares no helper with the search.
part of filter

spec fn line_start(report: [u8], at: Int) -> Int {
  decreases at
  claim if 0 <= at <= report.size {
    0 <= result <= at
      and (result == 0 or report[result - 1] == '\n')
      and every i in result..at { report[i] != '\n' }
  }

  if at <= 0 or at > report.size or report[at - 1] == '\n' {
    at
  } else {
    line_start(report, at - 1)
  }
}

// The line that has the byte at this position, without its LF.
spec fn line_of(report: [u8], at: Int) -> [u8] {
  opaque
  if 0 <= at <= report.size { report[line_start(report, at)..].cut('\n').0 } else { [] }
}

spec fn word(line: [u8], index: Int) -> [u8] {
  opaque
  line.parts(' ').get(index) else []
}

spec fn kind_of(report: [u8], at: Int) -> [u8] { word(line_of(report, at), 0) }

spec fn name_of(report: [u8], at: Int) -> [u8] { word(line_of(report, at), 1) }

spec fn heading_size(report: [u8]) -> Int { report.find_or_end('\n') + 1 }

// Whether the byte at this position is in the heading, or in a line whose printed name matches.
pub spec fn is_asked_for(report: [u8], prefix: [u8], at: Int) -> Bool {
  at < heading_size(report) or name_of(report, at).starts_with(prefix)
}

// Printed names are in order of name, and then of what follows it.
spec fn precedes(printed: [u8], other: [u8]) -> Bool {
  opaque
  (name, other_name) = (printed.cut('|').0, other.cut('|').0)
  name < other_name or name == other_name and printed[name.size..] < other[name.size..]
}

// Whether each type's lines are together, and in order of their printed names.
pub spec fn is_in_order(report: [u8]) -> Bool {
  opaque
  every first in heading_size(report)..report.size {
    every last in first..report.size {
      if kind_of(report, first) == kind_of(report, last) {
        not precedes(name_of(report, last), name_of(report, first))
          and every between in first..last { kind_of(report, between) == kind_of(report, first) }
      }
    }
  }
}

// Whether the runs are parts of the report, in its order, that have no byte in common.
pub spec fn are_apart(runs: [Run], report: [u8]) -> Bool {
  (every run in runs { run.start < run.end <= report.size })
    and every i in 1..runs.size { runs[i - 1].end <= runs[i].start }
}

pub spec fn cover(runs: [Run], at: Int) -> Bool { runs.any(run => run.start <= at < run.end) }
