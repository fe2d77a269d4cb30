expect summarize([7]) == Summary { min: 7, p50: 7, p90: 7, p95: 7, p99: 7, max: 7, mean: 7 }

expect summarize([40, 10, 10, 1000])
  == Summary { min: 10, p50: 10, p90: 1000, p95: 1000, p99: 1000, max: 1000, mean: 265 }

test "of the timings 1 to 100, each percentile is its own number" {
  timings = List<Timing>.filled_by(100, i => 1 + i * 37 % 100)
  expect summarize(timings)
    == Summary { min: 1, p50: 50, p90: 90, p95: 95, p99: 99, max: 100, mean: 50 }
}

test "a mean is rounded to the nearest millionth, and a tie to the even one" {
  expect summarize([0, 0, 1]).mean == 0
  expect summarize([0, 1, 1]).mean == 1
  expect summarize([1, 2]).mean == 2
  expect summarize([2, 3]).mean == 2
}

test "the longest timings don't overflow the mean" {
  longest: Timing = 10.pow(18)
  expect summarize(List.filled(1000, longest)).mean == longest
}
