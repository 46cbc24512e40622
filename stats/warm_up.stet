// Finds how many values at the start of a series are unrepresentative.
import ./series

// A spike stands out from both of its neighbors by this many ordinary steps. Normal noise almost
// never does.
const spike_steps = 5.0

// A spike or a burst only starts a warm-up in the first twentieth of the series. If they come at
// random, there's about one chance in 20 that the second is so much later than the first.
const spike_wait = 20

pub data WarmUp {
  size: Size,
  // False if the warm-up would take more than half of the series, and `size` was cut to that half.
  is_over: Bool,
}

pub fn find(values: [F64]) -> WarmUp {
  require not values.is_empty()

  claim result.size <= values.size / 2

  leveled = without_late_spikes(values)
  clear = best_cut(leveled)
  cut = clear + faint_cut(leveled[clear..])

  // The cuts still leave in the last of a gradual warm-up's tail. It's all on one side, so it would
  // bias the mean, and half as much again is trimmed.
  wanted = cut + cut / 2
  WarmUp { size: min(wanted, values.size / 2), is_over: wanted <= values.size / 2 }
}

// Cutting off a spike always leaves a more precise mean, but if it's a rare event, it belongs in
// the mean, and its variance would hide a slow start. So each one that a cut could reach is leveled
// with its nearer neighbor, unless it came at the very start.
fn without_late_spikes(values: [F64]) -> List<F64> {
  claim result.size == values.size

  half = values.size / 2
  var steps = 0.0
  for at in half + 1..values.size { steps += (values[at] - values[at - 1]).abs() }
  limit = spike_steps * steps / F64(values.size - half - 1)

  var leveled = copy values
  for at in max(values.size / spike_wait, 1)..half {
    (before, after) = (values[at - 1], values[at + 1])
    middle = max(min(before, after), min(max(before, after), values[at]))
    if (values[at] - middle).abs() > limit { leveled[at] = middle }
  }

  leveled
}

// The best cut leaves in any warm-up that's smaller than the noise, however long it lasts. That
// shows in the means of groups, which are less noisy. The first group is no longer than a spike's
// wait.
fn faint_cut(values: [F64]) -> Size {
  require not values.is_empty()

  size = max(min(values.size.isqrt(), values.size / spike_wait), 1)
  means = List.filled_by(
    values.size / size,
    at => series.summarize(values[at * size..(at + 1) * size]).mean,
  )
  size * best_cut(means)
}

// White's marginal standard error rule (MSER): the cut that leaves the most precise mean, and the
// earliest one in a tie. Only the first half is searched, since a short tail is often precise by
// chance.
fn best_cut(values: [F64]) -> Size {
  require not values.is_empty()

  claim result <= values.size / 2

  variances = variances_after_cuts(values)
  var best: Size = 0, calmest: Size = 0, least_error = F64.infinity()
  for cut in 0..=values.size / 2 {
    // Cutting into a warm-up keeps lowering the variance. Once that has stopped for as long as it
    // went on, the values are steady, and a burst that comes later belongs in the mean.
    if cut > max(values.size / spike_wait, max(2 * calmest, 1)) { break }
    if variances[cut] < variances[calmest] { calmest = cut }

    error = variances[cut] / F64(values.size - cut)
    if error < least_error { (best, least_error) = (cut, error) }
  }

  best
}

// The variance of the values from each position on, in a unit that's only good for comparing them.
fn variances_after_cuts(values: [F64]) -> List<F64> {
  require not values.is_empty()

  claim result.size == values.size

  // This is Welford's running variance, from the end. The series is reversed before it's scaled so
  // that its origin is the last value, since a huge first one would round the rest away.
  newest_first = series.scale(values.reversed()).offsets
  var mean = 0.0, squares = 0.0, variances = List.filled(values.size, 0.0)
  for at, value in newest_first {
    count = F64(at + 1)
    step = value - mean
    mean += step / count
    squares += step * (value - mean)
    variances[values.size - 1 - at] = squares / count
  }

  variances
}
