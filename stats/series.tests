import random

test "a short series has the summary that was worked out by hand" {
  summary = summarize([1.0, 3.0, 2.0, 6.0])
  expect summary.mean == 3.0
  expect summary.standard_error.is_near((14.0 / 3.0 / 4.0).sqrt(), 1e-12)
  expect summary.correlation.is_near(1.0 - 21.0 / 28.0, 1e-12)
  expect summary.trend.is_near(7.0 / (14.0 * 5.0 / 3.0).sqrt(), 1e-12)
}

test "a constant series has no spread, correlation or trend" {
  mean = each(0.0, 0.1, -7.3, 5e-324, F64.max_value())
  expected = Summary { mean, standard_error: 0.0, correlation: 0.0, trend: 0.0 }
  expect summarize(List.filled(each(1, 2, 77), mean)) == expected
}

test "huge and tiny values have the same summary as ordinary ones, in proportion" {
  factor = F64(1).ldexp(each(-1000, 1021))
  values = [-5.0, 3.0, 2.0, 7.0]
  plain = summarize(values)
  expect summarize(values.map(value => value * factor))
    == Summary { ..plain, mean: plain.mean * factor, standard_error: plain.standard_error * factor }
}

test "on independent values, correlation and trend vary as much as they're said to" {
  var rng = random.new(1), correlations = 0.0, trends = 0.0
  for _ in 0..4000 {
    summary = summarize(List.filled_by(20, _ => rng.normal()))
    correlations += (summary.correlation / chance_correlation(20)).powi(2) / 4000.0
    trends += summary.trend.powi(2) / 4000.0
  }

  expect 0.93 < correlations < 1.07
  expect 0.93 < trends < 1.07
}

test "the majority is the value that over half have" (numbers: [u8]) {
  values = numbers.map(n => F64(n % 3))
  expect majority(values)
    == [0.0, 1.0, 2.0].filter(one => 2 * values.count(value => value == one) > values.size).first()
}
