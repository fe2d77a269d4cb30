// Sorts each datagram's lines into the open interval, keeps their tally, and closes the interval
// when its time is up. Nothing here waits or reads a clock: a time is how long the server has run.
part aggregator_terms

import ./interval { Interval, QuietLimit }
import ./line { Line, Rejection }

pub shared port Intake = Aggregator {
  open_until,
  span_of,
  advance,
  skip_to,
  add_datagram,
  count_drops,
  current_tally,
}

pub type Length = Duration where 1s <= it <= 1h, "must be from 1s to 1h"

// How many lines have been accepted and rejected since the server started, and how many datagrams
// the system dropped in the intervals that have closed.
pub data Tally {
  accepted: Int = 0,
  rejected: Int = 0,
  reasons: Map<Rejection, Int> = Map(),
  dropped: Int = 0,
  are_drops_known: Bool = true,
}

pub type Aggregator {
  length: Length,
  forget_after: QuietLimit? = none,
  open: Interval = Interval.new(),
  tally: Tally = Tally {},

  // How many lines each closed interval had accepted and rejected.
  closed: ProofOnly<List<(Int, Int)>> = proof_only([]),
}
  // Every line counts in exactly one interval, and every rejected one has one reason.
  claim @tally.accepted == @closed.sum(counts => counts.0) + @open.accepted
  claim @tally.rejected == @closed.sum(counts => counts.1) + @open.rejected
  claim @tally.rejected == @tally.reasons.values().sum()
  claim @open.number >= 0

pub fn Aggregator.new(
  length: Length,
  forget_after: QuietLimit? = none,
  are_drops_known: Bool = true,
) -> Aggregator {
  claim result.length == length
    and result.forget_after == forget_after
    and identical(result.open, Interval.new())
    and result.tally == Tally { are_drops_known }
  claim result.open.quotas
    == interval.Quotas { series: 50_000, timings: 5_000_000, members: 500_000, tagged: 10_000 }

  Aggregator { length, forget_after, tally: Tally { are_drops_known } }
}

// Returns when the interval with this number starts and ends.
pub fn Aggregator.span_of(self, number: Int) -> (Duration, Duration) {
  (@length * number, @length * number + @length)
}

pub fn Aggregator.open_until(self) -> Duration { @span_of(@open.number).1 }

// Closes and returns the open interval, if its time is up. If the process was suspended for whole
// intervals, their numbers are skipped, since it can't say that they were quiet.
pub fn Aggregator.advance(edit self, now: Duration) -> Interval? {
  // The interval that `now` falls in is left open, and no interval is opened twice.
  claim @open.number == max(old @open.number, now / @length)
  claim (result is none) == (@open.number == old @open.number)
  claim if now < forever { (result is none) == (now < (old self).open_until()) }
  claim if result is none { identical(self, old self) }
  claim identical(@tally, old @tally) and @has_options_of(old self)
  claim if result is some(ended) {
    identical(ended, old @open)
      and @closed == old @closed + [(ended.accepted, ended.rejected)]
      and identical(@open, ended.successor(@open.number, @forget_after))
  }

  number = now / @length
  if number <= @open.number { return none }
  next = @open.successor(number, @forget_after)
  @closed = proof_only(@closed + [(@open.accepted, @open.rejected)])
  replace(edit @open, next)
}

// Moves on to the interval that `now` falls in without closing the open one, for a caller that
// hasn't been reading since that was opened.
pub fn Aggregator.skip_to(edit self, now: Duration) {
  // An interval that has a line is never skipped, and skipping changes no gauge and no count.
  spec is_unused = old @open.accepted == 0 and old @open.rejected == 0
  claim @open.number
    == if is_unused { max(old @open.number, now / @length) } else { old @open.number }
  claim @open.has_metrics_of(old @open) and @open.quotas == old @open.quotas
  claim identical(@tally, old @tally) and @closed == old @closed and @has_options_of(old self)

  if @open.accepted == 0 and @open.rejected == 0 {
    @open.renumber(max(@open.number, now / @length))
  }
}

fn Aggregator.add_line(edit self, bytes: [u8]) {
  claim is_step(bytes, old self, self)

  @open.add(line.parse(bytes)) catch reason {
    @open.note_rejection()
    @tally.rejected += 1
    @tally.reasons.get_or_insert(reason, 0) += 1
    return
  }

  @tally.accepted += 1
}

// Each line stands or falls by itself. An empty line is only padding, and isn't counted.
pub fn Aggregator.add_datagram(edit self, datagram: [u8]) {
  spec parts = datagram.parts('\n')
  claim @tally.lines() == old @tally.lines() + line_count(datagram)
  claim @open.number == old @open.number and @closed == old @closed
  claim @tally.dropped == old @tally.dropped
    and @tally.are_drops_known == old @tally.are_drops_known

  // The lines take their turns in order, and nothing else happens.
  claim any run: Run { run.follows(parts, old self, self) }
  claim @has_options_of(old self)

  // A good line is never lost, whatever is beside it, unless it's tallied as over a limit.
  claim @tally.good_lines() == old @tally.good_lines() + good_count(parts)

  spec var states: List<Aggregator> = [self]
  for part in datagram.split('\n') {
    invariant _rest.remaining() == parts[states.size - 1..]
    invariant Run { states }.follows(parts[..states.size - 1], old self, self)
    invariant @tally.good_lines() == old @tally.good_lines() + good_count(parts[..states.size - 1])

    bytes = part.strip_suffix("\r") else part
    if not bytes.is_empty() { @add_line(bytes) }
    spec states += [self]
  }
}

// Takes the system's count of all the datagrams that it has dropped, or none if it can't tell, and
// returns how many of those are new. That count wraps round.
pub fn Aggregator.count_drops(edit self, system_count: u32?) -> u32 {
  // The tally catches up with the true number, so no drop is missed or counted twice.
  claim every total: Int {
    if system_count == total % (1 << 32)
        and 0 <= old @tally.dropped <= total < old @tally.dropped + (1 << 32) {
      @tally.dropped == total
    }
  }

  claim @tally.dropped == old @tally.dropped + result
  claim @tally.are_drops_known == (system_count is not none)
  claim if system_count is some(count) {
    @tally.dropped.floor_mod(1 << 32) == count
  } else {
    result == 0
  }

  // No drop is counted as a line.
  claim identical(@open, old @open) and @closed == old @closed and @has_options_of(old self)
  claim identical(@tally.reasons, old @tally.reasons) and @tally.accepted == old @tally.accepted

  @tally.are_drops_known = system_count is not none
  count = system_count else return 0

  // The socket's count and the tally both start at 0, and each call brings the tally level with the
  // count. So the tally's low 32 bits are the last count that the system gave.
  previous_count = u32.wrap(@tally.dropped)
  fresh = count -% previous_count
  @tally.dropped = @tally.dropped.checked_add(fresh) else panic("2^63 drops would take millennia")
  fresh
}

pub fn Aggregator.current_tally(self) -> Tally {
  claim identical(result, @tally)

  @tally
}
