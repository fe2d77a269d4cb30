import ./amount { full_rate }

fn summary_at(samples: [Sample]) -> Summary {
  var count: Sum = 0
  for sample in samples { count += sample.weight() }
  Timer.from_samples(samples, count).summarize()
}

fn summary_of(timings: [Timing], rate: Rate = full_rate) -> Summary {
  summary_at(timings.map(timing => Sample { timing, rate }))
}

expect summary_of([7]) == Summary { min: 7, p50: 7, p90: 7, p95: 7, p99: 7, max: 7, mean: 7 }

expect summary_of([40, 10, 10, 1000])
  == Summary { min: 10, p50: 10, p90: 1000, p95: 1000, p99: 1000, max: 1000, mean: 265 }

test "of the timings 1 to 100, each percentile is its own number" {
  timings = List<Timing>.filled_by(100, i => 1 + i * 37 % 100)
  expect summary_of(timings)
    == Summary { min: 1, p50: 50, p90: 90, p95: 95, p99: 99, max: 100, mean: 50 }
}

test "a mean is rounded to the nearest millionth, and a tie to the even one" {
  expect summary_of([0, 0, 1]).mean == 0
  expect summary_of([0, 1, 1]).mean == 1
  expect summary_of([1, 2]).mean == 2
  expect summary_of([2, 3]).mean == 2
}

test "the longest timings don't overflow the mean" {
  longest: Timing = 10.pow(18)
  expect summary_of(List.filled(1000, longest)).mean == longest
}

test "the heaviest timings don't overflow the mean" {
  heaviest = [10.pow(18), 10.pow(18) - 1, 10.pow(14)].map(timing => Sample { timing, rate: 1 })
  samples = List.filled(1000, heaviest).flatten() + [Sample { timing: 0, rate: full_rate }]
  expect summary_at(samples).mean == 666_700_000_000_000_000
}

type Timings = List<Timing> where not it.is_empty()

test "a rate that every sample shares changes nothing" (timings: Timings, rate: Rate) {
  expect summary_of(timings, rate) == summary_of(timings)
}
