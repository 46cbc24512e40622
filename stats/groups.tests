import math { tau }
import random

fn noise(seed: Int, size: Size) -> List<F64> {
  var rng = random.new(seed)
  List.filled_by(size, _ => rng.normal())
}

fn merged(values: [F64]) -> Groups { merge(values, 20, 0.95) else panic("too few values") }

fn shift_of(groups: Groups) -> Spread? {
  if groups.finding is :shifting { groups.spread } else { none }
}

table kind(finding: Finding) -> Str {
  :independent(_) => "independent"
  :too_few        => "too_few"
  :correlated     => "correlated"
  :shifting       => "shifting"
}

test "groups need the minimum number of values, and four times that to be tested" {
  expect merge(List.filled(19, 1.0), 20, 0.95) is none
  expect merged(List.filled(each(20, 79), 1.0)).finding == :too_few
  expect merged(List.filled(80, 1.0)) == Groups {
    size: 1,
    count: 80,
    mean: 1.0,
    spread: Spread { lowest: 1.0, highest: 1.0 },
    finding: :independent(0.0),
  }
}

// The width from 25 groups varies by about 15% from one sample to the next, so it's the average
// that's compared with the true value.
test "independent values are often left unmerged, and get a little over the textbook interval" {
  var unmerged = 0, widths = List<F64>()
  for seed in 0..100 {
    values = noise(seed, 400)
    groups = merged(values)
    :independent(half_width) = groups.finding else continue
    widths.push(half_width)
    if groups.size == 1 {
      unmerged += 1
      expect half_width >= 1.9659 * series.summarize(values).standard_error
    }
  }

  expect unmerged > 40
  expect 1.0 < series.summarize(widths).mean / (1.96 / 20.0) < 1.25
}

test "values that come in runs of 16 are merged into groups at least that large" {
  var independent = 0
  for seed in 0..20 {
    groups = merged(noise(seed, 400).flat_map(value => List.filled(16, value)))
    expect groups.size >= 16
    if groups.finding is :independent(_) { independent += 1 }
  }

  expect independent >= 12
}

test "values that alternate are merged into pairs, and an odd one is left out" {
  expect merged(List.filled_by(101, at => F64(at % 2))) == Groups {
    size: 2,
    count: 50,
    mean: 0.5,
    spread: Spread { lowest: 0.5, highest: 0.5 },
    finding: :independent(0.0),
  }
}

test "a shift's spread is that of the groups that were asked for" {
  groups = merge(List.filled_by(160, at => F64(at)), 80, 0.95) else panic("too few values")
  expect shift_of(groups) == Spread { lowest: 0.5, highest: 158.5 }
}

test "a drift or a step is a shift" {
  expect shift_of(merged(List.filled_by(80, at => F64(at))))
    == Spread { lowest: 1.5, highest: 77.5 }

  step_at = each(8, 40, 72)
  expect shift_of(merged(List.filled_by(80, at => if at < step_at { 5.0 } else { 3.0 })))
    == Spread { lowest: 3.0, highest: 5.0 }
}

// 80 values whose groups of four have these 20 means. The values in a group zigzag so widely that
// single ones show no positive correlation.
fn in_groups_of_four(means: [F64]) -> List<F64> {
  means.flat_map(mean => List.filled_by(4, at => mean + if at % 2 == 0 { 10.0 } else { -10.0 }))
}

test "a mild trend casts doubt, and a strong one is a shift, whether it rises or falls" {
  direction = each(1.0, -1.0)
  (slope, trend, finding) = each(
    (0.071, 1.95, "independent"),
    (0.077, 2.05, "correlated"),
    (0.144, 2.95, "correlated"),
    (0.154, 3.05, "shifting"),
  )

  // The means zigzag too, so that only their trend can be held against them.
  means = List.filled_by(20, at => direction * (slope * F64(at) + F64(2 * (at % 2))))
  summary = series.summarize(means)
  expect (summary.trend - direction * trend).abs() < 0.02 and summary.correlation < 0.2
  expect kind(merged(in_groups_of_four(means)).finding) == finding
}

test "a mild wave casts doubt, and a strong one is a shift" {
  (height, correlation, finding) = each(
    (0.93, 0.18, "independent"),
    (0.98, 0.22, "correlated"),
    (1.6, 0.53, "correlated"),
    (1.75, 0.57, "shifting"),
  )

  means = List.filled_by(20, at => height * (tau * (F64(at) - 9.5) / 10.0).cos() + F64(at % 2))
  summary = series.summarize(means)
  expect (summary.correlation - correlation).abs() < 0.01 and summary.trend.abs() < 1.0
  expect kind(merged(in_groups_of_four(means)).finding) == finding
}

test "large groups that look independent aren't trusted if their quarters are very correlated" {
  expect merged(List.filled_by(80, at => F64(at / 4 % 2))).finding == :correlated
}

test "quarters may be correlated by up to 0.4" {
  (height, correlation, finding) = each((2.8, 0.37, "independent"), (3.5, 0.42, "correlated"))
  values = List.filled_by(80, at => height * F64(at / 4 % 2) + F64(at % 2))
  expect (series.summarize(values).correlation - correlation).abs() < 0.02
  expect kind(merged(values).finding) == finding
}

fn level_with(count: Size, correlation: F64) -> Level {
  summary = Summary { mean: 0.0, standard_error: 1.0, correlation, trend: 0.0 }
  Level { size: 1, means: List.filled(count, 0.0), summary }
}

test "smaller groups are only used if their correlation is under 0.2, and could be chance" {
  sign = each(1.0, -1.0)
  (count, limit) = each((40, 0.2), (400, 0.1))
  expect level_with(count, sign * (limit - 0.005)).looks_independent()
  expect not level_with(count, sign * (limit + 0.005)).looks_independent()
}

test "among many groups, a correlation under 0.2 casts doubt if it's beyond chance" {
  levels = List.filled(3, level_with(each(400, 100), 0.15))
  expect (doubt(levels) is some(:correlated)) == (levels[0].means.size == 400)
}

test "correlation that's left widens an interval, and never narrows it" {
  (correlation, widening) = each((0.2, F64(1.5).sqrt()), (0.0, 1.0), (-0.2, 1.0))
  expect (level_with(20, correlation).half_width(0.95) - 2.0930 * widening).abs() < 0.0001
}

test "the mean is that of the values in the groups" (numbers: [i16]) {
  values = numbers.map(n => F64(n))
  groups = merge(values, 2, 0.95) else return
  kept = groups.size * groups.count
  expect (groups.mean - F64(numbers[..kept].sum(n => Int(n))) / F64(kept)).abs() < 1e-9
}

test "the spread is that of the groups' means, whatever the finding" (numbers: [i16]) {
  groups = merge(numbers.map(n => F64(n)), 2, 0.95) else return
  means = List.filled_by(groups.count, at => {
    F64(numbers[at * groups.size..(at + 1) * groups.size].sum(n => Int(n))) / F64(groups.size)
  })

  expect means.min() == groups.spread.lowest and means.max() == groups.spread.highest
}

test "falling values are judged as rising ones are" (numbers: [i8]) {
  rising = merge(numbers.map(n => F64(n)), 2, 0.95) else return
  falling = merge(numbers.map(n => -F64(n)), 2, 0.95) else panic("too few values")
  expect (falling.size, falling.count, -falling.mean) == (rising.size, rising.count, rising.mean)
  expect falling.finding == rising.finding
  expect falling.spread == Spread { lowest: -rising.spread.highest, highest: -rising.spread.lowest }
}

// Noise over a wobble, whose height and persistence are drawn.
test "more groups never make values shift, or pass for independent" (
  seed: Int,
  height: u8,
  memory: u8,
  extra: u8,
) {
  var rng = random.new(seed), wobble = 0.0
  values = List.filled_by(1200, _ => {
    wobble = (1.0 - 1.0 / (1.0 + F64(memory))) * wobble + rng.normal()
    wobble * F64(height) / 1000.0 + rng.normal()
  })

  usual = merged(values).finding
  strict = (merge(values, 21 + Int(extra), 0.95) else panic("too few values")).finding
  expect (strict is :shifting) == (usual is :shifting)
  expect usual is :independent(_) or strict is not :independent(_)
}
