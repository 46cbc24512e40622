// Summarizes a series of finite numbers whose order matters.
import math

pub data Summary {
  mean: F64,
  // The standard error that the mean would have if the values were independent.
  standard_error: F64,
  // How much each value resembles the one before, from -1 to 1. It's von Neumann's statistic, which
  // averages 0 on independent values however few they are, unlike the usual autocorrelation.
  correlation: F64,
  // How far the values rise or fall with their position, in standard deviations of what chance
  // would give. It's negative if they fall.
  trend: F64,
}

// The values of a series, each as (value - first value) / unit. Their squares can be added up
// without overflow, and a constant series becomes exact zeros, with no rounding noise to test.
pub data Scaled { unit: F64, offsets: List<F64> }

pub fn scale(values: [F64]) -> Scaled {
  require not values.is_empty()

  claim result.offsets.size == values.size

  var largest = 0.0
  for value in values { largest = max(largest, value.abs()) }

  // Dividing by a power of two doesn't round.
  (_, exponent) = largest.frexp()
  unit = F64(1).ldexp(exponent - 1)
  origin = values[0] / unit
  Scaled { unit, offsets: values.map(value => value / unit - origin) }
}

pub fn summarize(values: [F64]) -> Summary {
  require not values.is_empty()

  Scaled { unit, offsets } = scale(values)
  count = F64(offsets.size)
  center = math.sum(offsets) / count
  mean = (values[0] / unit + center) * unit

  var squares = 0.0, step_squares = 0.0, moment = 0.0, previous = offsets[0]
  for at, offset in offsets {
    squares += (offset - center) * (offset - center)
    step_squares += (offset - previous) * (offset - previous)
    moment += (offset - center) * (F64(at) - (count - 1.0) / 2.0)
    previous = offset
  }

  if squares == 0.0 {
    return Summary { mean, standard_error: 0.0, correlation: 0.0, trend: 0.0 }
  }

  Summary {
    mean,
    standard_error: (squares / (count - 1.0) / count).sqrt() * unit,
    correlation: 1.0 - step_squares / (2.0 * squares),
    trend: moment / (squares * count * (count + 1.0) / 12.0).sqrt(),
  }
}

// The value that over half of the series has, if there is one. This is Boyer and Moore's vote.
pub fn majority(values: [F64]) -> F64? {
  var leader = 0.0, lead = 0
  for value in values {
    if lead == 0 { leader = value }
    lead += if value == leader { 1 } else { -1 }
  }

  if values.count(value => value == leader) > values.size / 2 { leader } else { none }
}

// The standard deviation of `Summary.correlation` among series of `count` independent values.
pub fn chance_correlation(count: Int) -> F64 {
  require count >= 2

  n = F64(count)
  ((n - 2.0) / (n * n - 1.0)).sqrt()
}
