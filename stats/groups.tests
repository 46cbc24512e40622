import random

fn noise(seed: Int, size: Size) -> List<F64> {
  var rng = random.new(seed)
  List.filled_by(size, _ => rng.normal())
}

fn merged(values: [F64]) -> Groups { merge(values, 20, 0.95) else panic("too few values") }

test "groups need the minimum number of values, and four times that to be tested" {
  expect merge(List.filled(19, 1.0), 20, 0.95) is none
  expect merged(List.filled(each(20, 79), 1.0)).finding == :too_few
  expect merged(List.filled(80, 1.0))
    == Groups { size: 1, count: 80, mean: 1.0, finding: :independent(0.0) }
}

// The width from 25 groups varies by about 15% from one sample to the next, so it's the average
// that's compared with the true value.
test "independent values are often left unmerged, and get a little over the textbook interval" {
  var unmerged = 0, widths = List<F64>()
  for seed in 0..100 {
    values = noise(seed, 400)
    groups = merged(values)
    :independent(half_width) = groups.finding else continue
    widths.push(half_width)
    if groups.size == 1 {
      unmerged += 1
      expect half_width >= 1.9659 * series.summarize(values).standard_error
    }
  }

  expect unmerged > 40
  expect 1.0 < series.summarize(widths).mean / (1.96 / 20.0) < 1.25
}

test "values that come in runs of 16 are merged into groups at least that large" {
  var independent = 0
  for seed in 0..20 {
    groups = merged(noise(seed, 400).flat_map(value => List.filled(16, value)))
    expect groups.size >= 16
    if groups.finding is :independent(_) { independent += 1 }
  }

  expect independent >= 12
}

test "values that alternate are merged into pairs, and an odd one is left out" {
  expect merged(List.filled_by(101, at => F64(at % 2)))
    == Groups { size: 2, count: 50, mean: 0.5, finding: :independent(0.0) }
}

test "a drift or a step is a shift" {
  expect merged(List.filled_by(80, at => F64(at))).finding
    == :shifting(Spread { lowest: 1.5, highest: 77.5 })

  step_at = each(8, 40, 72)
  expect merged(List.filled_by(80, at => if at < step_at { 5.0 } else { 3.0 })).finding
    == :shifting(Spread { lowest: 3.0, highest: 5.0 })
}

test "large groups that look independent aren't trusted if their quarters are very correlated" {
  expect merged(List.filled_by(80, at => F64(at / 4 % 2))).finding == :correlated
}

test "the mean is that of the values in the groups" (numbers: [i16]) {
  values = numbers.map(n => F64(n))
  groups = merge(values, 2, 0.95) else return
  kept = groups.size * groups.count
  expect (groups.mean - F64(numbers[..kept].sum(n => Int(n))) / F64(kept)).abs() < 1e-9
}
