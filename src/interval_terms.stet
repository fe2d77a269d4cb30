// The terms that Interval's claims are written in. None of this runs.
part of interval

spec fn Interval.samples_of(self, name: Str, tags: Str) -> [Sample] {
  if @timers.get(name, tags) is some(entry) { entry.samples } else { [] }
}

spec fn Interval.has_member(self, name: Str, tags: Str, member: [u8]) -> Bool {
  @sets.get(name, tags) is some(members) and members.has(member)
}

// Whether the line's own series has changed just as the line says.
pub spec fn takes_effect(input: Line, before: Interval, after: Interval) -> Bool {
  name = input.name
  tags = input.tags
  match input.event {
    :count(value, rate) => after.counters.get(name, tags) is some(total)
      and amount.is_scaled(total - (before.counters.get(name, tags) else 0), value, rate)
    :set_gauge(level) => after.gauges.get(name, tags) == Gauge { level, quiet: 0 }
    :move_gauge(change) => after.gauges.get(name, tags) is some(gauge)
      and gauge.level == (before.gauges.get(name, tags)?.level else 0) + change
      and gauge.quiet == 0
    :time(timing, rate) => after.timers.get(name, tags) is some(entry)
      and entry.samples == before.samples_of(name, tags) + [Sample { timing, rate }]
      and amount.is_scaled(
        entry.count - (before.timers.get(name, tags)?.count else 0),
        amount.one,
        rate,
      )
    :member(member) => every other: List<u8> {
      after.has_member(name, tags, other)
        == (other == member or before.has_member(name, tags, other))
    }
  }
}

// Whether every series but the line's own is as it was.
pub spec fn spares_others(input: Line, before: Interval, after: Interval) -> Bool {
  every name: Text, tags: Text {
    own = if name == input.name and tags == input.tags { some(input.event) } else { none }
    (own is :count(_, _) or after.counters.get(name, tags) == before.counters.get(name, tags))
      and (own is :set_gauge(_) | :move_gauge(_)
        or after.gauges.get(name, tags) == before.gauges.get(name, tags))
      and (own is :time(_, _) or after.timers.get(name, tags) == before.timers.get(name, tags))
      and (own is :member(_) or identical(after.sets.get(name, tags), before.sets.get(name, tags)))
  }
}

// Whether `after` has the levels of `before`, each one interval quieter, except for the gauges that
// have now been reported in `forget_after` quiet intervals.
pub spec fn carries_gauges(before: Interval, after: Interval, forget_after: QuietLimit?) -> Bool {
  every name: Text, tags: Text {
    if before.gauges.get(name, tags) is some(gauge)
        and not (forget_after is some(limit) and gauge.quiet >= limit) {
      after.gauges.get(name, tags) is some(kept)
        and kept.level == gauge.level
        and kept.quiet == gauge.quiet + 1
    } else {
      not after.gauges.has(name, tags)
    }
  }
}

// Whether the scaled value, and the total with it, are both in range.
spec fn fits(total: Int, value: Int, rate: Int) -> Bool {
  -max_amount * rate <= value * full_rate <= max_amount * rate
    and -max_amount * rate <= total * rate + value * full_rate <= max_amount * rate
}

// A weight is rounded, but never up past the limit.
proof fn fitting_weight_is_in_range(count: Int, sample: Sample) {
  claim if fits(count, amount.one, sample.rate) { count + sample.weight() <= max_amount }
}

spec fn Quotas.hold_for<T: Copy + Owned>(self, metrics: Metrics<T>) -> Bool {
  metrics.size <= @series and every _, family in metrics.families { family.tagged.size <= @tagged }
}

// Whether the line would make a tagged series of a name that has all that it may.
spec fn Quotas.is_runaway<T: Copy + Owned>(self, input: Line, metrics: Metrics<T>) -> Bool {
  input.tags != "" and (metrics.families.get(input.name)?.tagged.size else 0) == @tagged
}

// Whether the line's series has a place already, or there's one for it.
spec fn Quotas.have_place<T: Copy + Owned>(self, input: Line, metrics: Metrics<T>) -> Bool {
  metrics.has(input.name, input.tags) or metrics.size < @series and not @is_runaway(input, metrics)
}

// Whether the line's series is new, and this is the reason that there's no place for it.
spec fn Quotas.deny<T: Copy + Owned>(
  self,
  input: Line,
  metrics: Metrics<T>,
  reason: Rejection,
) -> Bool {
  not metrics.has(input.name, input.tags)
    and if @is_runaway(input, metrics) {
      reason == :too_many_series
    } else {
      reason == :too_many_names and metrics.size == @series
    }
}

// Whether the line is within the quotas, and overflows nothing.
pub spec fn Interval.has_room_for(self, input: Line) -> Bool {
  name = input.name
  tags = input.tags
  match input.event {
    :count(value, rate) =>
      @quotas.have_place(input, @counters) and fits(@counters.get(name, tags) else 0, value, rate)
    :set_gauge(_) => @quotas.have_place(input, @gauges)
    :move_gauge(change) => @quotas.have_place(input, @gauges)
      and -max_amount <= (@gauges.get(name, tags)?.level else 0) + change <= max_amount
    :time(_, rate) => @quotas.have_place(input, @timers)
      and @timing_count < @quotas.timings
      and fits(@timers.get(name, tags)?.count else 0, amount.one, rate)
    :member(member) => @has_member(name, tags, member)
      or @quotas.have_place(input, @sets) and @member_count < @quotas.members
  }
}

// Whether the line would pass the limit that this reason names.
pub spec fn Interval.would_exceed(self, input: Line, reason: Rejection) -> Bool {
  name = input.name
  tags = input.tags
  match (reason, input.event) {
    (:too_many_names | :too_many_series, :count(_, _)) => @quotas.deny(input, @counters, reason)
    (:too_many_names | :too_many_series, :set_gauge(_) | :move_gauge(_)) =>
      @quotas.deny(input, @gauges, reason)
    (:too_many_names | :too_many_series, :time(_, _)) => @quotas.deny(input, @timers, reason)
    (:too_many_names | :too_many_series, :member(_)) => @quotas.deny(input, @sets, reason)
    (:too_many_timings, :time(_, _)) => @timing_count == @quotas.timings
    (:too_many_members, :member(member)) =>
      not @has_member(name, tags, member) and @member_count == @quotas.members
    (:overflow, :count(value, rate)) => not fits(@counters.get(name, tags) else 0, value, rate)
    (:overflow, :move_gauge(change)) =>
      not -max_amount <= (@gauges.get(name, tags)?.level else 0) + change <= max_amount
    (:overflow, :time(_, rate)) => not fits(@timers.get(name, tags)?.count else 0, amount.one, rate)
    else => false
  }
}

spec fn applies(input: Line, before: Interval, after: Interval) -> Bool {
  takes_effect(input, before, after) and spares_others(input, before, after)
}

spec fn refuses(input: Line, reason: Rejection, before: Interval, after: Interval) -> Bool {
  identical(after, before) and before.would_exceed(input, reason) and not before.has_room_for(input)
}

pub spec fn Interval.has_metrics_of(self, other: Interval) -> Bool {
  identical(
    (@counters, @gauges, @timers, @sets),
    (other.counters, other.gauges, other.timers, other.sets),
  )
}
