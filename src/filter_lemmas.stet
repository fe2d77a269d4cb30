// The lemmas behind the proof of wanted_runs.
part of filter

proof fn starts_with_is_not_less(text: [u8], prefix: [u8]) {
  require text.starts_with(prefix)
  claim not (text < prefix)
}

// In byte order, whatever is between a prefix and a text that starts with it does so too.
proof fn between_starts_with(prefix: [u8], middle: [u8], text: [u8]) {
  require text.starts_with(prefix), not (middle < prefix), not (text < middle)
  decreases prefix.size
  claim middle.starts_with(prefix)

  if prefix.size > 0 { between_starts_with(prefix[1..], middle[1..], text[1..]) }
}

// How starting with a prefix looks once both are split at their first `|`.
proof fn split_prefix(printed: [u8], prefix: [u8]) {
  spec name = printed.cut('|').0
  spec wanted = prefix.cut('|').0
  claim printed.starts_with(prefix)
    == if wanted.size == prefix.size {
      name.starts_with(prefix)
    } else {
      name == wanted and printed[name.size..].starts_with(prefix[name.size..])
    }
}

// The names that match come straight after those that precede the prefix.
proof fn matches_are_together(prefix: [u8], earlier: [u8], later: [u8]) {
  require not precedes(later, earlier)
  claim if precedes(later, prefix) { precedes(earlier, prefix) }
  claim if later.starts_with(prefix) { not precedes(later, prefix) }
  claim if later.starts_with(prefix) and not precedes(earlier, prefix) {
    earlier.starts_with(prefix)
  }

  split_prefix(later, prefix)

  // A prefix with a `|` fixes the name, and the same argument then applies to what follows it.
  bar = prefix.cut('|').0.size
  if later.starts_with(prefix) and bar < prefix.size {
    starts_with_is_not_less(later[bar..], prefix[bar..])
    if not precedes(earlier, prefix) {
      between_starts_with(prefix[bar..], earlier[bar..], later[bar..])
    }
  }
}

// What three binary searches find out, when each has only looked at both sides of its answer.
proof fn search_is_exact(report: [u8], prefix: [u8], at: Int, start: Int, end: Int, kind_end: Int) {
  require heading_size(report) <= at <= start <= end <= kind_end <= report.size
  require at == kind_end or kind_of(report, kind_end - 1) == kind_of(report, at)
  require start == at or precedes(name_of(report, start - 1), prefix)
  require start == kind_end or not precedes(name_of(report, start), prefix)
  require end == start or name_of(report, end - 1).starts_with(prefix)
  require end == kind_end or not name_of(report, end).starts_with(prefix)
  require is_in_order(report)
  claim every i in at..kind_end { is_asked_for(report, prefix, i) == (start <= i < end) } by {
    if i < start {
      ordered_pair(report, prefix, at, i, start - 1, kind_end)
      ordered_pair(report, prefix, at, i, i, kind_end)
    } else if i < end {
      ordered_pair(report, prefix, at, start, i, kind_end)
      ordered_pair(report, prefix, at, i, end - 1, kind_end)
    } else {
      ordered_pair(report, prefix, at, start, end, kind_end)
      ordered_pair(report, prefix, at, end, i, kind_end)
    }
  }
}

proof fn ordered_pair(report: [u8], prefix: [u8], at: Int, first: Int, last: Int, kind_end: Int) {
  require heading_size(report) <= at <= first <= last < kind_end <= report.size
  require is_in_order(report), kind_of(report, kind_end - 1) == kind_of(report, at)

  spec earlier = name_of(report, first)
  spec later = name_of(report, last)
  claim if precedes(later, prefix) { precedes(earlier, prefix) }
  claim if later.starts_with(prefix) { not precedes(later, prefix) }
  claim if later.starts_with(prefix) and not precedes(earlier, prefix) {
    earlier.starts_with(prefix)
  }

  matches_are_together(prefix, earlier, later)
}
