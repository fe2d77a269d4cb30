// The terms that Interval's claims are written in. None of this runs.
part of interval

spec fn Interval.timings_of(self, name: Str, tags: Str) -> [Timing] {
  if @timers.get(name, tags) is some(entry) { entry.timings } else { [] }
}

spec fn Interval.has_member(self, name: Str, tags: Str, member: [u8]) -> Bool {
  @sets.get(name, tags) is some(members) and members.has(member)
}

// Whether the line's own series has changed just as the line says.
pub spec fn takes_effect(input: Line, before: Interval, after: Interval) -> Bool {
  name = input.name
  tags = input.tags
  match input.event {
    :count(value, rate) => after.counters.get(name, tags) is some(total)
      and amount.is_scaled(total - (before.counters.get(name, tags) else 0), value, rate)
    :set_gauge(level) => after.gauges.get(name, tags) == Gauge { level, quiet: 0 }
    :move_gauge(change) => after.gauges.get(name, tags) is some(gauge)
      and gauge.level == (before.gauges.get(name, tags)?.level else 0) + change
      and gauge.quiet == 0
    :time(timing, rate) => after.timers.get(name, tags) is some(entry)
      and entry.timings == before.timings_of(name, tags) + [timing]
      and amount.is_scaled(
        entry.count - (before.timers.get(name, tags)?.count else 0),
        amount.one,
        rate,
      )
    :member(member) => every other: List<u8> {
      after.has_member(name, tags, other)
        == (other == member or before.has_member(name, tags, other))
    }
  }
}

// Whether every series but the line's own is as it was.
pub spec fn spares_others(input: Line, before: Interval, after: Interval) -> Bool {
  every name: Text, tags: Text {
    own = if name == input.name and tags == input.tags { some(input.event) } else { none }
    (own is :count(_, _) or after.counters.get(name, tags) == before.counters.get(name, tags))
      and (own is :set_gauge(_) | :move_gauge(_)
        or after.gauges.get(name, tags) == before.gauges.get(name, tags))
      and (own is :time(_, _) or after.timers.get(name, tags) == before.timers.get(name, tags))
      and (own is :member(_) or identical(after.sets.get(name, tags), before.sets.get(name, tags)))
  }
}

// Whether `after` has the levels of `before`, each one interval quieter, except for the gauges that
// have now been reported in `forget_after` quiet intervals.
pub spec fn carries_gauges(before: Interval, after: Interval, forget_after: QuietLimit?) -> Bool {
  every name: Text, tags: Text {
    if before.gauges.get(name, tags) is some(gauge)
        and not (forget_after is some(limit) and gauge.quiet >= limit) {
      after.gauges.get(name, tags) is some(kept)
        and kept.level == gauge.level
        and kept.quiet == gauge.quiet + 1
    } else {
      not after.gauges.has(name, tags)
    }
  }
}

// Whether the scaled value, and the total with it, are both in range.
spec fn fits(total: Int, value: Int, rate: Int) -> Bool {
  -max_amount * rate <= value * full_rate <= max_amount * rate
    and -max_amount * rate <= total * rate + value * full_rate <= max_amount * rate
}

// Whether the line is within the quotas, and overflows nothing.
pub spec fn Interval.has_room_for(self, input: Line) -> Bool {
  name = input.name
  tags = input.tags
  match input.event {
    :count(value, rate) => (@counters.has(name, tags) or @counters.size < @quotas.names)
      and fits(@counters.get(name, tags) else 0, value, rate)
    :set_gauge(_) => @gauges.has(name, tags) or @gauges.size < @quotas.names
    :move_gauge(change) => (@gauges.has(name, tags) or @gauges.size < @quotas.names)
      and -max_amount <= (@gauges.get(name, tags)?.level else 0) + change <= max_amount
    :time(_, rate) => (@timers.has(name, tags) or @timers.size < @quotas.names)
      and @timing_count < @quotas.timings
      and fits(@timers.get(name, tags)?.count else 0, amount.one, rate)
    :member(member) => @has_member(name, tags, member)
      or (@sets.has(name, tags) or @sets.size < @quotas.names) and @member_count < @quotas.members
  }
}

// Whether the line would pass the limit that this reason names.
pub spec fn Interval.would_exceed(self, input: Line, reason: Rejection) -> Bool {
  name = input.name
  tags = input.tags
  match (reason, input.event) {
    (:too_many_names, :count(_, _)) =>
      not @counters.has(name, tags) and @counters.size == @quotas.names
    (:too_many_names, :set_gauge(_) | :move_gauge(_)) =>
      not @gauges.has(name, tags) and @gauges.size == @quotas.names
    (:too_many_names, :time(_, _)) => not @timers.has(name, tags) and @timers.size == @quotas.names
    (:too_many_names, :member(_)) => not @sets.has(name, tags) and @sets.size == @quotas.names
    (:too_many_timings, :time(_, _)) => @timing_count == @quotas.timings
    (:too_many_members, :member(member)) =>
      not @has_member(name, tags, member) and @member_count == @quotas.members
    (:overflow, :count(value, rate)) => not fits(@counters.get(name, tags) else 0, value, rate)
    (:overflow, :move_gauge(change)) =>
      not -max_amount <= (@gauges.get(name, tags)?.level else 0) + change <= max_amount
    (:overflow, :time(_, rate)) => not fits(@timers.get(name, tags)?.count else 0, amount.one, rate)
    else => false
  }
}

pub spec fn Interval.has_metrics_of(self, other: Interval) -> Bool {
  identical(
    (@counters, @gauges, @timers, @sets),
    (other.counters, other.gauges, other.timers, other.sets),
  )
}
