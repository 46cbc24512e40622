// Finds how many values at the start of a series are unrepresentative.
import ./series

pub data WarmUp {
  size: Size,
  // False if the warm-up would take more than half of the series, and `size` was cut to that half.
  is_over: Bool,
}

pub fn find(values: [F64]) -> WarmUp {
  require not values.is_empty()

  claim result.size <= values.size / 2

  // The best cut leaves in the tail of a gradual warm-up, once that's smaller than the noise. The
  // tail is all on one side, so it would bias the mean, and half as much again is trimmed.
  cut = best_cut(values)
  wanted = cut + cut / 2
  WarmUp { size: min(wanted, values.size / 2), is_over: wanted <= values.size / 2 }
}

// White's marginal standard error rule (MSER): the cut that leaves the most precise mean, and the
// earliest one in a tie. Only the first half is searched, since a short tail is often precise by
// chance.
fn best_cut(values: [F64]) -> Size {
  require not values.is_empty()

  claim result <= values.size / 2

  // This is Welford's running variance, from the end. The series is reversed before it's scaled so
  // that its origin is the last value, since a huge first one would round the rest away.
  newest_first = series.scale(values.reversed()).offsets
  var mean = 0.0, squares = 0.0, best: Size = 0, least_error = F64.infinity()
  for at, value in newest_first {
    count = F64(at + 1)
    step = value - mean
    mean += step / count
    squares += step * (value - mean)

    cut = values.size - 1 - at
    error = squares / (count * count)
    if cut <= values.size / 2 and error <= least_error { (best, least_error) = (cut, error) }
  }

  best
}
