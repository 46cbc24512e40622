// How a comparison runs and settles, as a user sees it.
import random
import settle { Budget, ComparisonReport, Estimate, Options, PerVersion }
import ./helpers { PairedRun, compare, is_about, simulation, timer, without_events }

test "the order alternates, and a faster candidate settles at its ratio" {
  PairedRun { requests, report } = compare(timer, _ => 0.010, _ => 0.008)
  expect requests[..6].map(request => request.0.name).join(" ")
    == "baseline candidate candidate baseline baseline candidate"

  expect report.outcome is :settled(estimate) and is_about(estimate, 0.8, 0.00018, 1e-7)
  expect report.is_ratio and report.verdict() == :lower
  expect (report.pairs.kept, report.readings(), report.repetitions) == (125, 250, 250)
}

test "an absolute goal gives a difference" {
  report = compare(Options { ..timer, goal: :absolute(1e-4) }, _ => 0.010, _ => 0.008).report
  expect report.outcome is :settled(estimate) and is_about(estimate, -0.002, 2e-6, 1e-12)
  expect not report.is_ratio and report.verdict() == :lower
}

test "a warm-up in one version is trimmed from both" {
  goal = each(settle.Goal.relative(0.01), :absolute(1e-4))
  report = compare(
    Options { ..timer, goal },
    _ => 0.010,
    pair => if pair < 30 { 0.024 } else { 0.008 },
  ).report

  for reading in 0..60 { expect report.role(reading) == :warm_up }
  expect report.kept_means == PerVersion { baseline: 0.010, candidate: 0.008 }
  expect report.outcome is :settled(estimate)
    and estimate.mean.is_near(if report.is_ratio { 0.8 } else { -0.002 }, 1e-12)
}

test "a candidate's slow start is trimmed from a ratio, with half as much again" {
  (slow, pairs, warm_up) = each((31, 197, 48), (90, 387, 135))
  report = compare(timer, _ => 0.010, pair => if pair < slow { 0.009 } else { 0.004 }).report
  expect report.outcome is :settled(estimate) and estimate.mean.is_near(0.4, 1e-12)
  expect (report.pairs.readings, report.pairs.warm_up) == (pairs, warm_up)
}

test "a warm-up that takes more than half of the pairs holds a ratio back" {
  options = Options { ..timer, budget: Budget { readings: 400 } }
  report = compare(options, _ => 0.010, pair => if pair < 90 { 0.009 } else { 0.004 }).report
  expect report.outcome == :out_of_budget(:readings, :long_warm_up)
}

test "a ratio's interval is at the confidence that was asked for" {
  (confidence, half_width) = each((0.5, 0.0394), (0.95, 0.1200), (0.99, 0.1641))
  options = Options { ..without_events(Budget { readings: 160 }), min_readings: 80, confidence }
  values = [12.0, 6.0, 12.0, 6.0, 14.0, 8.0, 14.0, 8.0]
  report = compare(options, _ => 4.0, pair => values[pair % 8]).report
  expect (report.pairs.groups, report.pairs.group_size) == (20, 4)
  expect report.outcome is :out_of_budget(:readings, :too_wide(estimate))
    and estimate.mean == 2.5
    and estimate.half_width.is_near(half_width, 0.00005)
}

test "an interval that touches a tie shows no difference" {
  is_ratio = each(true, false)
  (offset, verdict) = each(
    (-0.5, settle.Verdict.lower),
    (-0.25, :no_difference_shows),
    (0.25, :no_difference_shows),
    (0.5, :higher),
  )

  estimate = Estimate { mean: offset + if is_ratio { 1.0 } else { 0.0 }, half_width: 0.25 }
  report = compare(timer, _ => 0.010, _ => 0.008).report
  expect ComparisonReport { ..report, is_ratio, outcome: :settled(estimate) }.verdict() == verdict
}

test "one call does what the loop does" {
  report = settle.compare(timer, count => F64(count) * 2e-3, count => F64(count) * 3e-6)
  expect report == compare(timer, _ => 2e-3, _ => 3e-6).report
}

test "shared random numbers cancel the noise that they share" {
  var one = random.new(1), other = random.new(1)
  options = Options { ..simulation(:absolute(0.01), 10_000), event_size: 0.0 }
  report = settle.compare(options, _ => 100.0 + one.normal(), _ => 90.0 + 1.01 * other.normal())
  expect report.verdict() == :lower and report.pairs.readings <= 200
}
