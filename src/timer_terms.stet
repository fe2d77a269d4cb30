// The terms that a timer's claims are written in, and their lemmas. None of this runs.
part of timer

pub spec fn weight_of(samples: [Sample]) -> Int { samples.sum(sample => sample.weight()) }

// How long all the events that they stand for took together.
spec fn time_of(samples: [Sample]) -> Int { samples.sum(sample => sample.weight() * sample.timing) }

spec fn weight_up_to(top: Int, samples: [Sample]) -> Int {
  samples.sum(sample => if sample.timing <= top { sample.weight() } else { 0 })
}

spec fn was_sent(timing: Timing, samples: [Sample]) -> Bool {
  any sample in samples { sample.timing == timing }
}

spec fn is_ranked(samples: [Sample]) -> Bool { samples.sorted((a, b) => a.timing < b.timing) }

// Whether this is the smallest timing that at least `percent` of the weight is at or below.
spec fn is_percentile(chosen: Timing, samples: [Sample], percent: Int) -> Bool {
  was_sent(chosen, samples)
    and 100 * weight_up_to(chosen, samples) >= percent * weight_of(samples)
    and 100 * weight_up_to(chosen - 1, samples) < percent * weight_of(samples)
}

// Whether this is the weighted average to the nearest millionth, where a tie goes to the even one.
spec fn is_mean(chosen: Int, samples: [Sample]) -> Bool {
  weight = weight_of(samples)
  twice_error = 2 * (chosen * weight - time_of(samples))
  -weight < twice_error < weight
    or (twice_error == weight or twice_error == -weight) and chosen % 2 == 0
}

// The samples up to this one are all at or below its timing, and only earlier ones can be below it.
proof fn weight_at_rank(ranked: [Sample], at: Int) {
  require is_ranked(ranked) and 0 <= at < ranked.size

  spec top = ranked[at].timing
  claim weight_up_to(top, ranked) >= weight_of(ranked[..at + 1])
  claim weight_up_to(top - 1, ranked) <= weight_of(ranked[..at])
}

proof fn time_is_between(samples: [Sample], low: Timing, high: Timing) {
  require every sample in samples { low <= sample.timing <= high }
  decreases samples.size
  claim low * weight_of(samples) <= time_of(samples) <= high * weight_of(samples)

  if samples.size > 0 { time_is_between(samples[..samples.size - 1], low, high) }
}

proof fn mean_is_between(chosen: Int, samples: [Sample], low: Timing, high: Timing) {
  require not samples.is_empty() and is_mean(chosen, samples)
  require every sample in samples { low <= sample.timing <= high }
  claim low <= chosen <= high

  time_is_between(samples, low, high)
}
