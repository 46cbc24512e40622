// How a comparison runs and settles, as a user sees it.
import random
import settle { ComparisonReport, Estimate, Options, PerVersion }
import ./helpers { PairedRun, compare, is_about, simulation, timer }

test "the order alternates, and a faster candidate settles at its ratio" {
  PairedRun { requests, report } = compare(timer, _ => 0.010, _ => 0.008)
  expect requests[..6].map(request => request.0.name).join(" ")
    == "baseline candidate candidate baseline baseline candidate"

  expect report.outcome is :settled(estimate) and is_about(estimate, 0.8, 0.00018, 1e-7)
  expect report.is_ratio and report.verdict() == :lower
  expect (report.pairs.kept, report.readings(), report.repetitions) == (125, 250, 250)
}

test "an absolute goal gives a difference" {
  report = compare(Options { ..timer, goal: :absolute(1e-4) }, _ => 0.010, _ => 0.008).report
  expect report.outcome is :settled(estimate) and is_about(estimate, -0.002, 2e-6, 1e-12)
  expect not report.is_ratio and report.verdict() == :lower
}

test "a warm-up in one version is trimmed from both" {
  goal = each(settle.Goal.relative(0.01), :absolute(1e-4))
  report = compare(
    Options { ..timer, goal },
    _ => 0.010,
    pair => if pair < 30 { 0.024 } else { 0.008 },
  ).report

  for reading in 0..60 { expect report.role(reading) == :warm_up }
  expect report.kept_means == PerVersion { baseline: 0.010, candidate: 0.008 }
  expect report.outcome is :settled(estimate)
    and estimate.mean.is_near(if report.is_ratio { 0.8 } else { -0.002 }, 1e-12)
}

test "an interval that touches a tie shows no difference" {
  is_ratio = each(true, false)
  (offset, verdict) = each(
    (-0.5, settle.Verdict.lower),
    (-0.25, :no_difference_shows),
    (0.25, :no_difference_shows),
    (0.5, :higher),
  )

  estimate = Estimate { mean: offset + if is_ratio { 1.0 } else { 0.0 }, half_width: 0.25 }
  report = compare(timer, _ => 0.010, _ => 0.008).report
  expect ComparisonReport { ..report, is_ratio, outcome: :settled(estimate) }.verdict() == verdict
}

test "one call does what the loop does" {
  report = settle.compare(timer, count => F64(count) * 2e-3, count => F64(count) * 3e-6)
  expect report == compare(timer, _ => 2e-3, _ => 3e-6).report
}

test "shared random numbers cancel the noise that they share" {
  var one = random.new(1), other = random.new(1)
  options = Options { ..simulation(:absolute(0.01), 10_000), event_size: 0.0 }
  report = settle.compare(options, _ => 100.0 + one.normal(), _ => 90.0 + 1.01 * other.normal())
  expect report.verdict() == :lower and report.pairs.readings <= 200
}
