// The terms that Aggregator's claims are written in. None of this runs.
part of aggregator

spec fn Aggregator.has_options_of(self, other: Aggregator) -> Bool {
  @length == other.length and @forget_after == other.forget_after
}

spec fn Tally.lines(self) -> Int { @accepted + @rejected }

spec fn line_count(datagram: [u8]) -> Int {
  datagram.split('\n').list().count(part => part != "" and part != "\r")
}

spec fn Tally.under(self, reason: Rejection) -> Int { @reasons.get(reason) else 0 }

// The lines that had no fault of their own.
spec fn Tally.good_lines(self) -> Int {
  @accepted
    + @under(:overflow)
    + @under(:too_many_names)
    + @under(:too_many_timings)
    + @under(:too_many_members)
    + @under(:too_many_series)
}

spec fn is_accepted(input: Line, before: Aggregator, after: Aggregator) -> Bool {
  interval.takes_effect(input, before.open, after.open)
    and interval.spares_others(input, before.open, after.open)
    and after.tally.accepted == before.tally.accepted + 1
    and after.tally.rejected == before.tally.rejected
    and identical(after.tally.reasons, before.tally.reasons)
}

spec fn is_rejected(reason: Rejection, before: Aggregator, after: Aggregator) -> Bool {
  after.open.has_metrics_of(before.open)
    and after.tally.accepted == before.tally.accepted
    and after.tally.rejected == before.tally.rejected + 1
    and every each: Rejection {
      after.tally.under(each) == before.tally.under(each) + Int(each == reason)
    }
}

spec fn is_over_a_limit(input: Line, before: Aggregator, after: Aggregator) -> Bool {
  any reason: Rejection {
    before.open.would_exceed(input, reason) and is_rejected(reason, before, after)
  }
}

spec fn is_good(bytes: [u8]) -> Bool {
  any input: Line { line.spells(bytes, input) }
}

// Whether one line leads from `before` to `after`. A good line changes its own metric, unless that
// would pass a limit. Any other is tallied under a reason that's true of it.
spec fn is_step(bytes: [u8], before: Aggregator, after: Aggregator) -> Bool {
  if after.open.quotas != before.open.quotas { return false }
  if is_good(bytes) {
    any input: Line {
      line.spells(bytes, input)
        and (is_accepted(input, before, after) or is_over_a_limit(input, before, after))
    }
  } else {
    any reason: Rejection {
      line.has_fault(bytes, reason) and is_rejected(reason, before, after)
    }
  }
}

spec fn without_cr(part: [u8]) -> [u8] {
  if part.last() == '\r' { part[..part.size - 1] } else { part }
}

spec fn good_count(parts: [[u8]]) -> Int { parts.count(part => is_good(without_cr(part))) }

// The states that a datagram goes through.
spec data Run { states: List<Aggregator> }

// Whether the run leads from `first` to `last`, with a step for each of a datagram's parts.
spec fn Run.follows(self, parts: [[u8]], first: Aggregator, last: Aggregator) -> Bool {
  states = @states
  states.size == parts.size + 1
    and identical(states[0], first)
    and identical(states[parts.size], last)
    and every at, part in parts {
      if without_cr(part).is_empty() {
        identical(states[at], states[at + 1])
      } else {
        is_step(without_cr(part), states[at], states[at + 1])
      }
    }
}
