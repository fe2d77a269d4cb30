// The timings that one timer got in one interval, and their ranking. Each weighs as much as the
// events that it stands for.
part timer_terms

import big
import ./amount { Amount, Rate, Sum, max_amount }
import ./line { Rejection }

// In millionths of a millisecond, up to 10^12 ms.
pub type Timing = Int where 0 <= it <= max_timing
const max_timing = 1_000_000_000_000_000_000

pub type Percent = Int where 1 <= it <= 100

// It keeps the rate and not the weight, which needs twice the room.
pub data Sample { timing: Timing, rate: Rate }

// How many events it stands for.
pub fn Sample.weight(self) -> Amount {
  claim amount.is_scaled(result, amount.one, @rate) and result >= amount.one

  if @rate == amount.full_rate { return amount.one }  // Dividing is slow, and most have no rate.
  amount.scale(amount.one, @rate) else never
}

// The samples of one series, or of a name's total. `count` estimates how many events there were,
// including those that weren't sampled.
pub type Timer { pub readonly count: Sum, pub readonly samples: List<Sample> }
  claim not @samples.is_empty() and @count == weight_of(@samples)

// Only a total's count may pass the limit on an Amount.
pub type SeriesTimer = Timer where -max_amount <= it.count <= max_amount

pub fn Timer.new(first: Sample) -> SeriesTimer { Timer { count: first.weight(), samples: [first] } }

// Weighing the samples again would be slow, so the caller gives their count.
pub fn Timer.from_samples(take samples: List<Sample>, count: Sum) -> Timer {
  proved require not samples.is_empty() and count == weight_of(samples)

  Timer { count, samples }
}

pub fn Timer.add(edit self, sample: Sample) fails Rejection {
  claim fails == (old @count + sample.weight() > max_amount)
  claim if fails reason { reason == :overflow and identical(self, old self) }

  @count = Amount.of(@count + sample.weight()) else fail :overflow
  @samples.push(sample)
}

pub data Summary {
  min: Timing,
  p50: Timing,
  p90: Timing,
  p95: Timing,
  p99: Timing,
  max: Timing,
  mean: Timing,
}

fn Timer.percentile(self, percent: Percent) -> Timing {
  proved require is_ranked(@samples)
  claim is_percentile(result, @samples, percent)

  needed = @count.mul_div(percent, 100, :ceiling) else never
  var below = @count

  // The percentiles are nearer to the top.
  for at, sample in reverse @samples {
    invariant below == weight_of(@samples[..at]) and below >= needed

    below -= sample.weight()
    proof weight_at_rank(@samples, at)
    if below < needed { return sample.timing }
  }

  never
}

// A weight times a timing can pass an i128. Big integers are slow, so they get only what does.
fn weighted_sum(samples: [Sample]) -> big.Integer {
  claim result.value() == time_of(samples)

  var small: i128 = 0, large = big.Integer.from_int(0)
  for sample in samples {
    weight = sample.weight()
    if weight.checked_mul(sample.timing) is some(time) and small.checked_add(time) is some(sum) {
      small = sum
    } else {
      large = large.add(big.Integer.from_i128(weight).mul_int(sample.timing))
    }
  }

  large.add(big.Integer.from_i128(small))
}

fn Timer.mean(self) -> Timing {
  claim is_mean(result, @samples)

  quotient =
    weighted_sum(@samples).div_rounded(big.Integer.from_i128(@count), :half_even) else never
  proof mean_is_between(quotient.value(), @samples, 0, max_timing)
  quotient.to_int() else never
}

pub fn Timer.summarize(self) -> Summary {
  claim is_percentile(result.p50, @samples, 50) and is_percentile(result.p90, @samples, 90)
  claim is_percentile(result.p95, @samples, 95) and is_percentile(result.p99, @samples, 99)
  claim was_sent(result.min, @samples) and was_sent(result.max, @samples)
  claim every sample in @samples { result.min <= sample.timing <= result.max }
  claim is_mean(result.mean, @samples)
  claim result.min <= result.mean <= result.max by {
    mean_is_between(result.mean, @samples, result.min, result.max)
  }

  var ranked = copy self
  ranked.samples.sort_by_int(sample => sample.timing)

  // Sorting changes no weight, so the ranked samples have the same percentiles.
  prove every top: Int {
    weight_up_to(top, ranked.samples) == weight_up_to(top, @samples)
  }

  Summary {
    min: ranked.samples[0].timing,
    p50: ranked.percentile(50),
    p90: ranked.percentile(90),
    p95: ranked.percentile(95),
    p99: ranked.percentile(99),
    max: ranked.samples[@samples.size - 1].timing,
    mean: @mean(),
  }
}
