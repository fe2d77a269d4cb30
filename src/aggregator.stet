// Sorts each datagram's lines into the open interval, keeps their tally, and closes the interval
// when its time is up. Nothing here waits or reads a clock: a time is how long the server has run.
import ./interval { Interval }
import ./line { Rejection }

pub shared port Intake = Aggregator { open_until, span_of, advance, add_datagram, current_tally }

pub type Length = Duration where 1s <= it <= 1h, "must be from 1s to 1h"

// How many lines have been accepted and rejected since the server started.
pub data Tally { accepted: Int = 0, rejected: Int = 0, reasons: Map<Rejection, Int> = Map() }

spec fn Tally.lines(self) -> Int { @accepted + @rejected }

pub type Aggregator {
  length: Length,
  open: Interval = Interval.new(),
  tally: Tally = Tally {},

  // How many lines each closed interval had accepted.
  closed: ProofOnly<List<Int>> = proof_only([]),
}
  // Every accepted line counts in exactly one interval, and every rejected one has one reason.
  claim @tally.accepted == @closed.sum() + @open.accepted
  claim @tally.rejected == @tally.reasons.values().sum()

pub fn Aggregator.new(length: Length) -> Aggregator { Aggregator { length } }

// Returns when the interval with this number starts and ends.
pub fn Aggregator.span_of(self, number: Int) -> (Duration, Duration) {
  (@length * number, @length * number + @length)
}

pub fn Aggregator.open_until(self) -> Duration { @span_of(@open.number).1 }

// Closes and returns the open interval, if its time is up. If the process was suspended for whole
// intervals, their numbers are skipped, since it can't say that they were quiet.
pub fn Aggregator.advance(edit self, now: Duration) -> Interval? {
  // The interval that `now` falls in is left open, and no interval is opened twice.
  claim @open.number == max(old @open.number, now / @length)
  claim (result is none) == (@open.number == old @open.number)
  claim if result is none { identical(self, old self) }
  claim if result is some(ended) {
    identical(ended, old @open)
      and @closed == old @closed + [ended.accepted]
      and identical(@open, ended.successor(@open.number))
  }

  number = now / @length
  if number <= @open.number { return none }
  next = @open.successor(number)
  @closed = proof_only(@closed + [@open.accepted])
  replace(edit @open, next)
}

fn Aggregator.add_line(edit self, bytes: [u8]) {
  claim @tally.lines() == old @tally.lines() + 1

  // A rejected line changes no metric.
  claim if @tally.accepted == old @tally.accepted { @open.has_metrics_of(old @open) }

  @open.add(line.parse(bytes)) catch reason {
    @open.note_rejection()
    @tally.rejected += 1
    @tally.reasons.get_or_insert(reason, 0) += 1
    return
  }

  @tally.accepted += 1
}

spec fn line_count(datagram: [u8]) -> Int {
  datagram.split('\n').list().count(part => part != "" and part != "\r")
}

// Each line stands or falls by itself. An empty line is only padding, and isn't counted.
pub fn Aggregator.add_datagram(edit self, datagram: [u8]) {
  claim @tally.lines() == old @tally.lines() + line_count(datagram)
  claim @open.number == old @open.number and @closed == old @closed

  for part in datagram.split('\n') {
    bytes = part.strip_suffix("\r") else part
    if not bytes.is_empty() { @add_line(bytes) }
  }
}

pub fn Aggregator.current_tally(self) -> Tally { @tally }
