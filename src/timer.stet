// The timings that one timer got in one interval, and their ranking. Each weighs as much as the
// events that it stands for.
part timer_terms

import big
import ./amount { Amount, Rate, Sum }

// In millionths of a millisecond, up to 10^12 ms.
pub type Timing = Int where 0 <= it <= max_timing
const max_timing = 1_000_000_000_000_000_000

pub type Percent = Int where 1 <= it <= 100

// It keeps the rate and not the weight, which needs twice the room.
pub data Sample { timing: Timing, rate: Rate }

// How many events it stands for.
pub fn Sample.weight(self) -> Amount {
  claim amount.is_scaled(result, amount.one, @rate) and result >= amount.one

  if @rate == amount.full_rate { return amount.one }  // Dividing is slow, and most have no rate.
  amount.scale(amount.one, @rate) else never
}

// `count` estimates how many events there were, including those that weren't sampled.
pub type Timer { pub readonly count: Amount, pub readonly samples: List<Sample> }
  claim not @samples.is_empty() and @count == weight_of(@samples)

pub fn Timer.new(first: Sample) -> Timer { Timer { count: first.weight(), samples: [first] } }

// Returns false, and changes nothing, if the count would overflow.
pub fn Timer.add(edit self, sample: Sample) -> Bool {
  @count = Amount.of(@count + sample.weight()) else return false
  @samples.push(sample)
  true
}

pub data Summary {
  min: Timing,
  p50: Timing,
  p90: Timing,
  p95: Timing,
  p99: Timing,
  max: Timing,
  mean: Timing,
}

fn percentile(ranked: [Sample], count: Sum, percent: Percent) -> Timing {
  proved require not ranked.is_empty() and count == weight_of(ranked) and is_ranked(ranked)
  claim is_percentile(result, ranked, percent)

  needed = count.mul_div(percent, 100, :ceiling) else never
  var below = count

  // The percentiles are nearer to the top.
  for at, sample in reverse ranked {
    invariant below == weight_of(ranked[..at]) and below >= needed

    below -= sample.weight()
    if below < needed { return sample.timing }
  }

  never
}

// A weight times a timing can pass an i128. Big integers are slow, so they get only what does.
fn weighted_sum(samples: [Sample]) -> big.Integer {
  claim result.value() == time_of(samples)

  var small: i128 = 0, large = big.Integer.from_int(0)
  for sample in samples {
    weight = sample.weight()
    if weight.checked_mul(sample.timing) is some(time) and small.checked_add(time) is some(sum) {
      small = sum
    } else {
      large = large.add(big.Integer.from_i128(weight).mul_int(sample.timing))
    }
  }

  large.add(big.Integer.from_i128(small))
}

fn mean(samples: [Sample], count: Sum) -> Timing {
  proved require not samples.is_empty() and count == weight_of(samples)
  claim is_mean(result, samples)

  quotient = weighted_sum(samples).div_rounded(big.Integer.from_i128(count), :half_even) else never
  proof mean_is_between(quotient.value(), samples, 0, max_timing)
  quotient.to_int() else never
}

pub fn summarize(samples: [Sample], count: Sum) -> Summary {
  proved require not samples.is_empty() and count == weight_of(samples)
  claim is_percentile(result.p50, samples, 50) and is_percentile(result.p90, samples, 90)
  claim is_percentile(result.p95, samples, 95) and is_percentile(result.p99, samples, 99)
  claim was_sent(result.min, samples) and was_sent(result.max, samples)
  claim every sample in samples { result.min <= sample.timing <= result.max }
  claim is_mean(result.mean, samples)
  claim result.min <= result.mean <= result.max by {
    mean_is_between(result.mean, samples, result.min, result.max)
  }

  var ranked = copy samples
  ranked.sort_by_int(sample => sample.timing)
  Summary {
    min: ranked[0].timing,
    p50: percentile(ranked, count, 50),
    p90: percentile(ranked, count, 90),
    p95: percentile(ranked, count, 95),
    p99: percentile(ranked, count, 99),
    max: ranked[ranked.size - 1].timing,
    mean: mean(samples, count),
  }
}
