// What has been gathered in one interval, and how each line changes it.
part interval_terms

import ./amount { Amount, Rate, full_rate, max_amount }
import ./line { Line, Rejection }
import ./series { Metrics }
import ./timer { Sample, SeriesTimer, Timer, Timing }

// The most that one interval holds. Each kind of metric has its own `series`, so gauges, which
// outlast it, can't crowd out the rest.
pub data Quotas {
  series: Size = 50_000,      // of one kind, tagged or not
  timings: Size = 5_000_000,  // over all series
  members: Size = 500_000,    // over all series
  tagged: Size = 10_000,      // tagged series of one kind and name
}

// How many quiet intervals in a row a gauge is reported in, before it's forgotten.
pub type QuietLimit = Int where 1 <= it <= 100_000

// `quiet` is how many intervals in a row have accepted no line for it, including the one it's in.
pub data Gauge { level: Amount, quiet: Int = 0 }

fn Gauge.carried_over(take self, forget_after: QuietLimit?) -> Gauge? {
  if forget_after is some(limit) and @quiet >= limit { return none }
  @quiet += 1
  self
}

pub type Interval {
  pub readonly quotas: Quotas = Quotas {},
  pub readonly number: Int = 0,
  pub readonly accepted: Int = 0,
  pub readonly rejected: Int = 0,
  pub readonly counters: Metrics<Amount> = Metrics.new(),
  pub readonly gauges: Metrics<Gauge> = Metrics.new(),
  pub readonly timers: Metrics<SeriesTimer> = Metrics.new(),
  pub readonly sets: Metrics<Set<List<u8>>> = Metrics.new(),
  timing_count: Size = 0,
  member_count: Size = 0,
}
  claim @quotas.hold_for(@counters) and @quotas.hold_for(@gauges)
  claim @quotas.hold_for(@timers) and @quotas.hold_for(@sets)
  claim @timing_count == @timers.sum(entry => entry.samples.size) <= @quotas.timings
  claim @member_count == @sets.sum(members => members.size) <= @quotas.members

pub fn Interval.new(quotas: Quotas = Quotas {}) -> Interval { Interval { quotas } }

// Returns the interval that follows this one, before any line has reached it.
pub fn Interval.successor(self, number: Int, forget_after: QuietLimit?) -> Interval {
  claim result.number == number and result.accepted == 0 and result.rejected == 0
  claim result.quotas == @quotas
  claim result.counters.families.is_empty() and result.timers.families.is_empty()
  claim result.sets.families.is_empty()
  claim carries_gauges(self, result, forget_after)

  // Whatever the option, a gauge that's in use never loses its level, and no dead one outstays it.
  claim every name: Text, tags: Text {
    if @gauges.get(name, tags) is some(gauge) and (gauge.quiet == 0 or forget_after is none) {
      result.gauges.get(name, tags)?.level == gauge.level
    }
  }

  claim every name: Text, tags: Text {
    if result.gauges.get(name, tags) is some(gauge) and forget_after is some(limit) {
      gauge.quiet <= limit
    }
  }

  gauges = @gauges.filter_map(gauge => gauge.carried_over(forget_after))
  Interval { quotas: @quotas, number, gauges }
}

pub fn Interval.renumber(edit self, number: Int) { @number = number }

// Fails unless the series has a place, or can be given one. Readers know the limit on a kind's
// series as `too_many_names`.
fn Quotas.admit<T: Copy + Owned>(self, name: Str, tags: Str, metrics: Metrics<T>) fails Rejection {
  is_name_full = not tags.is_empty() and metrics.tagged_count(name) >= @tagged
  if (is_name_full or metrics.size >= @series) and not metrics.has(name, tags) {
    fail if is_name_full { :too_many_series } else { :too_many_names }
  }
}

fn add_sampled(total: Amount, value: Amount, rate: Rate) -> Amount? {
  claim if result is some(sum) {
    amount.is_scaled(sum - total, value, rate)
  } else {
    not fits(total, value, rate)
  }

  Amount.of(total + (try amount.scale(value, rate)))
}

fn Interval.count(edit self, name: Str, tags: Str, value: Amount, rate: Rate) fails Rejection {
  spec input = Line { name, tags, event: :count(value, rate) }
  claim if fails reason {
    refuses(input, reason, old self, self)
  } else {
    applies(input, old self, self)
  }

  @quotas.admit(name, tags, @counters)
  if edit @counters.get(name, tags) is some(total) {
    total = add_sampled(total, value, rate) else fail :overflow
  } else {
    @counters.put(name, tags, add_sampled(0, value, rate) else fail :overflow)
  }
}

fn Interval.set_gauge(edit self, name: Str, tags: Str, level: Amount) fails Rejection {
  spec input = Line { name, tags, event: :set_gauge(level) }
  claim if fails reason {
    refuses(input, reason, old self, self)
  } else {
    applies(input, old self, self)
  }

  @quotas.admit(name, tags, @gauges)
  @gauges.put(name, tags, Gauge { level })
}

fn Interval.move_gauge(edit self, name: Str, tags: Str, change: Amount) fails Rejection {
  spec input = Line { name, tags, event: :move_gauge(change) }
  claim if fails reason {
    refuses(input, reason, old self, self)
  } else {
    applies(input, old self, self)
  }

  level = Amount.of((@gauges.get(name, tags)?.level else 0) + change) else fail :overflow
  @set_gauge(name, tags, level)
}

fn Interval.time(edit self, name: Str, tags: Str, timing: Timing, rate: Rate) fails Rejection {
  spec input = Line { name, tags, event: :time(timing, rate) }
  claim if fails reason {
    refuses(input, reason, old self, self)
  } else {
    applies(input, old self, self)
  }

  @quotas.admit(name, tags, @timers)
  if @timing_count >= @quotas.timings { fail :too_many_timings }
  sample = Sample { timing, rate }
  if edit @timers.get(name, tags) is some(entry) {
    proof fitting_weight_is_in_range(entry.count, sample)
    entry.add(sample)
    prove @timers.sum(each => each.samples.size) == @timing_count + 1 by { cases tags.is_empty() }
  } else {
    @timers.put(name, tags, Timer.new(sample))
    prove @timers.sum(each => each.samples.size) == @timing_count + 1 by { cases tags.is_empty() }
  }

  @timing_count += 1
}

fn Interval.add_member(edit self, name: Str, tags: Str, member: [u8]) fails Rejection {
  spec input = Line { name, tags, event: :member(member) }
  claim if fails reason {
    refuses(input, reason, old self, self)
  } else {
    applies(input, old self, self)
  }

  if @sets.get(name, tags) is some(members) and members.has(member) { return }
  @quotas.admit(name, tags, @sets)
  if @member_count >= @quotas.members { fail :too_many_members }
  if edit @sets.get(name, tags) is some(members) {
    members.add(member)
    prove @sets.sum(each => each.size) == @member_count + 1 by { cases tags.is_empty() }
  } else {
    @sets.put(name, tags, Set.of([copy member]))
    prove @sets.sum(each => each.size) == @member_count + 1 by { cases tags.is_empty() }
  }

  @member_count += 1
}

pub fn Interval.add(edit self, input: Line) fails Rejection {
  claim if (old self).has_room_for(input) { succeeds }
  claim if fails { identical(self, old self) }
  claim if fails reason { (old self).would_exceed(input, reason) }
  claim if succeeds {
    takes_effect(input, old self, self) and @accepted == old @accepted + 1
  }

  claim spares_others(input, old self, self)
  claim @number == old @number and @rejected == old @rejected and @quotas == old @quotas

  match input.event {
    :count(value, rate) => @count(input.name, input.tags, value, rate)
    :set_gauge(level) => @set_gauge(input.name, input.tags, level)
    :move_gauge(change) => @move_gauge(input.name, input.tags, change)
    :time(timing, rate) => @time(input.name, input.tags, timing, rate)
    :member(member) => @add_member(input.name, input.tags, member)
  }

  @accepted += 1
}

pub fn Interval.note_rejection(edit self) { @rejected += 1 }
