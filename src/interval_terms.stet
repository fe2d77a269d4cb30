// The terms that Interval's claims are written in. None of this runs.
part of interval

spec fn Interval.timings_of(self, name: Str) -> [Timing] {
  if @timers.get(name) is some(entry) { entry.timings } else { [] }
}

spec fn Interval.has_member(self, name: Str, member: [u8]) -> Bool {
  @sets.get(name) is some(members) and members.has(member)
}

// Whether the line's own metric has changed just as the line says.
pub spec fn takes_effect(input: Line, before: Interval, after: Interval) -> Bool {
  name = input.name
  match input.event {
    :count(value, rate) => after.counters.get(name) is some(total)
      and amount.is_scaled(total - (before.counters.get(name) else 0), value, rate)
    :set_gauge(level) => after.gauges.get(name) == Gauge { level, quiet: 0 }
    :move_gauge(change) => after.gauges.get(name) is some(gauge)
      and gauge.level == (before.gauges.get(name)?.level else 0) + change
      and gauge.quiet == 0
    :time(timing, rate) => after.timers.get(name) is some(entry)
      and entry.timings == before.timings_of(name) + [timing]
      and amount.is_scaled(entry.count - (before.timers.get(name)?.count else 0), amount.one, rate)
    :member(member) => every other: List<u8> {
      after.has_member(name, other) == (other == member or before.has_member(name, other))
    }
  }
}

// Whether every metric but the line's own is as it was.
pub spec fn spares_others(input: Line, before: Interval, after: Interval) -> Bool {
  every name: Text {
    own = if name == input.name { some(input.event) } else { none }
    (own is :count(_, _) or after.counters.get(name) == before.counters.get(name))
      and (own is :set_gauge(_) | :move_gauge(_)
        or after.gauges.get(name) == before.gauges.get(name))
      and (own is :time(_, _) or after.timers.get(name) == before.timers.get(name))
      and (own is :member(_) or identical(after.sets.get(name), before.sets.get(name)))
  }
}

// Whether `after` has the levels of `before`, each one interval quieter, except for the gauges that
// have now been reported in `forget_after` quiet intervals.
pub spec fn carries_gauges(before: Interval, after: Interval, forget_after: QuietLimit?) -> Bool {
  every name: Text {
    if before.gauges.get(name) is some(gauge)
        and not (forget_after is some(limit) and gauge.quiet >= limit) {
      after.gauges.get(name) is some(kept)
        and kept.level == gauge.level
        and kept.quiet == gauge.quiet + 1
    } else {
      not after.gauges.has(name)
    }
  }
}

// Whether the scaled value, and the total with it, are both in range.
spec fn fits(total: Int, value: Int, rate: Int) -> Bool {
  -max_amount * rate <= value * full_rate <= max_amount * rate
    and -max_amount * rate <= total * rate + value * full_rate <= max_amount * rate
}

// Whether the line is within the quotas, and overflows nothing.
pub spec fn Interval.has_room_for(self, input: Line) -> Bool {
  name = input.name
  match input.event {
    :count(value, rate) => (@counters.has(name) or @counters.size < @quotas.names)
      and fits(@counters.get(name) else 0, value, rate)
    :set_gauge(_) => @gauges.has(name) or @gauges.size < @quotas.names
    :move_gauge(change) => (@gauges.has(name) or @gauges.size < @quotas.names)
      and -max_amount <= (@gauges.get(name)?.level else 0) + change <= max_amount
    :time(_, rate) => (@timers.has(name) or @timers.size < @quotas.names)
      and @timing_count < @quotas.timings
      and fits(@timers.get(name)?.count else 0, amount.one, rate)
    :member(member) => @has_member(name, member)
      or (@sets.has(name) or @sets.size < @quotas.names) and @member_count < @quotas.members
  }
}

// Whether the line would pass the limit that this reason names.
pub spec fn Interval.would_exceed(self, input: Line, reason: Rejection) -> Bool {
  name = input.name
  match (reason, input.event) {
    (:too_many_names, :count(_, _)) => not @counters.has(name) and @counters.size == @quotas.names
    (:too_many_names, :set_gauge(_) | :move_gauge(_)) =>
      not @gauges.has(name) and @gauges.size == @quotas.names
    (:too_many_names, :time(_, _)) => not @timers.has(name) and @timers.size == @quotas.names
    (:too_many_names, :member(_)) => not @sets.has(name) and @sets.size == @quotas.names
    (:too_many_timings, :time(_, _)) => @timing_count == @quotas.timings
    (:too_many_members, :member(member)) =>
      not @has_member(name, member) and @member_count == @quotas.members
    (:overflow, :count(value, rate)) => not fits(@counters.get(name) else 0, value, rate)
    (:overflow, :move_gauge(change)) =>
      not -max_amount <= (@gauges.get(name)?.level else 0) + change <= max_amount
    (:overflow, :time(_, rate)) => not fits(@timers.get(name)?.count else 0, amount.one, rate)
    else => false
  }
}

pub spec fn Interval.has_metrics_of(self, other: Interval) -> Bool {
  identical(
    (@counters, @gauges, @timers, @sets),
    (other.counters, other.gauges, other.timers, other.sets),
  )
}
