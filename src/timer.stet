// The timings that one timer got in one interval, and their ranking.
import ./amount { Amount }

// In millionths of a millisecond, up to 10^12 ms.
pub type Timing = Int where 0 <= it <= 1_000_000_000_000_000_000

pub type Percent = Int where 1 <= it <= 100

// `count` estimates how many events there were, including those that weren't sampled.
pub data Timer { count: Amount, timings: List<Timing> } where not timings.is_empty()

pub data Summary {
  min: Timing,
  p50: Timing,
  p90: Timing,
  p95: Timing,
  p99: Timing,
  max: Timing,
  mean: Timing,
}

// Whether this is the smallest timing that at least `percent` of them are at or below.
spec fn is_percentile(chosen: Timing, timings: [Timing], percent: Int) -> Bool {
  timings.has(chosen)
    and 100 * timings.count(timing => timing <= chosen) >= percent * timings.size
    and 100 * timings.count(timing => timing < chosen) < percent * timings.size
}

fn percentile(ranked: [Timing], percent: Percent) -> Timing {
  require not ranked.is_empty()
  proved require ranked.is_sorted()
  claim is_percentile(result, ranked, percent)

  ranked[(ranked.size * percent).ceil_div(100) - 1]
}

// Whether this is the average to the nearest millionth, where a tie goes to the even one.
spec fn is_mean(chosen: Timing, timings: [Timing]) -> Bool {
  twice_error = 2 * (chosen * timings.size - timings.sum())
  -timings.size < twice_error < timings.size
    or (twice_error == timings.size or twice_error == -timings.size) and chosen % 2 == 0
}

fn mean(timings: [Timing]) -> Timing {
  require not timings.is_empty()
  claim is_mean(result, timings)

  var total: i128 = 0
  for timing in timings { total += timing }
  Int(total.div_round(timings.size, :half_even) else never)
}

proof fn mean_is_between(chosen: Timing, timings: [Timing], low: Timing, high: Timing) {
  require not timings.is_empty() and is_mean(chosen, timings)
  require every timing in timings { low <= timing <= high }
  claim low <= chosen <= high

  sum_bounds(timings, timing => timing, low, high)
}

pub fn summarize(timings: [Timing]) -> Summary {
  require not timings.is_empty()
  claim is_percentile(result.p50, timings, 50) and is_percentile(result.p90, timings, 90)
  claim is_percentile(result.p95, timings, 95) and is_percentile(result.p99, timings, 99)
  claim timings.has(result.min) and timings.has(result.max)
  claim every timing in timings { result.min <= timing <= result.max }
  claim is_mean(result.mean, timings)
  claim result.min <= result.mean <= result.max by {
    mean_is_between(result.mean, timings, result.min, result.max)
  }

  ranked = timings.sorted()
  Summary {
    min: ranked[0],
    p50: percentile(ranked, 50),
    p90: percentile(ranked, 90),
    p95: percentile(ranked, 95),
    p99: percentile(ranked, 99),
    max: percentile(ranked, 100),
    mean: mean(timings),
  }
}
