// How a comparison runs and ends, as a user sees it.
import math { tau }
import random
import settle { Budget, Comparison, ComparisonReport, Estimate, Options, PerVersion }
import ./helpers { Jammed, PairedRun, compare, headline, is_about, jam, simulation, timer, weekly }

test "the order alternates, and a faster candidate settles at its ratio" {
  PairedRun { requests, report } = compare(timer, _ => 0.010, _ => 0.008)
  expect requests[..6].map(request => request.0.name).join(" ")
    == "baseline candidate candidate baseline baseline candidate"

  expect report.outcome is :settled(estimate) and is_about(estimate, 0.8, 0.00018, 1e-7)
  expect report.is_ratio and report.verdict() == :lower
  expect (report.pairs.kept, report.readings(), report.repetitions) == (125, 250, 250)
}

test "an absolute goal gives a difference" {
  report = compare(Options { ..timer, goal: :absolute(1e-4) }, _ => 0.010, _ => 0.008).report
  expect report.outcome is :settled(estimate) and is_about(estimate, -0.002, 2e-6, 1e-12)
  expect not report.is_ratio and report.verdict() == :lower
}

test "a warm-up in one version is trimmed from both" {
  goal = each(settle.Goal.relative(0.01), :absolute(1e-4))
  report = compare(
    Options { ..timer, goal },
    _ => 0.010,
    pair => if pair < 30 { 0.024 } else { 0.008 },
  ).report

  for reading in 0..60 { expect report.role(reading) == :warm_up }
  expect report.kept_means == PerVersion { baseline: 0.010, candidate: 0.008 }
  expect report.outcome is :settled(estimate)
    and estimate.mean.is_near(if report.is_ratio { 0.8 } else { -0.002 }, 1e-12)
}

test "a pair only starts if both batches fit, and it only settles with room for another" {
  (budget, limit) = each(
    (Budget { readings: 251 }, settle.Limit.readings),
    (Budget { repetitions: 251 }, settle.Limit.repetitions),
  )

  PairedRun { requests, report } = compare(Options { ..timer, budget }, _ => 0.010, _ => 0.008)
  expect requests.size == 250 and report.verdict() is none
  expect report.outcome is :out_of_budget(named, :unconfirmed(estimate))
    and named == limit
    and is_about(estimate, 0.8, 0.00018, 1e-7)

  roomy = Options { ..timer, budget: Budget { readings: 252, repetitions: 252 } }
  expect compare(roomy, _ => 0.010, _ => 0.008).report.verdict() == :lower
}

test "if the seconds run out in mid-pair, the lone reading is left over, even if it's too short" {
  (seconds, last) = each((0.185, 0.010), (0.18005, 0.0001))
  options = Options { ..timer, budget: Budget { seconds } }
  PairedRun { requests, report } =
    compare(options, pair => if pair < 10 { 0.010 } else { last }, _ => 0.008)
  expect requests.size == 21 and report.outcome == :out_of_budget(:seconds, :too_few_readings)
  expect report.has_lone_reading and report.pairs.left_over == 10
  expect (report.role(20), report.role(21), report.role(-1)) == (some(:left_over), none, none)
  expect report.kept_means is none
    and report.rough_result is some(ratio)
    and ratio.is_near(0.8, 1e-12)
}

fn raised_wave(pair: Int) -> F64 { weekly(pair) + 10.0 + (tau * F64(pair) / 1000.0).sin() }

test "versions that vary alike never varied, unless an event's size is given" {
  options = simulation(:absolute(0.5), 4000)
  expect compare(options, weekly, weekly).report.outcome == :out_of_budget(:readings, :never_varied)

  report = compare(Options { ..options, event_size: 100.0 }, weekly, weekly).report
  expect report.pairs.readings == 757 and report.verdict() == :no_difference_shows
  expect report.outcome is :settled(estimate) and is_about(estimate, 0.0, 0.3957, 0.00005)
}

test "a ratio needs means above 0" {
  options = simulation(:relative(0.01), 4000)
  report = compare(options, pair => weekly(pair) - 10.0, pair => weekly(pair) - 10.0).report
  expect report.outcome == :out_of_budget(:readings, :mean_not_positive)
  expect report.rough_result is none
  expect headline(report).ends_with("out. A ratio needs means above 0, so use an absolute goal.")
}

test "a difference settles through a drift, once half of the budget's batches are spent" {
  report = compare(simulation(:absolute(5.0), 8000), weekly, raised_wave).report
  expect report.pairs.readings == 2892 and report.verdict() == :higher
  expect report.outcome is :settled(estimate)
    and estimate.covers_drift
    and is_about(estimate, 10.0339, 1.0071, 0.00005)
}

test "an interval that touches a tie shows no difference" {
  is_ratio = each(true, false)
  (offset, verdict) = each(
    (-0.5, settle.Verdict.lower),
    (-0.25, :no_difference_shows),
    (0.25, :no_difference_shows),
    (0.5, :higher),
  )

  estimate = Estimate { mean: offset + if is_ratio { 1.0 } else { 0.0 }, half_width: 0.25 }
  report = compare(timer, _ => 0.010, _ => 0.008).report
  expect ComparisonReport { ..report, is_ratio, outcome: :settled(estimate) }.verdict() == verdict
}

test "a comparison refuses what a single run does, and is charged for extra time" {
  var comparison = Comparison.new(timer)
  expect comparison.record(F64.nan()) fails :not_finite
  expect comparison.record(-1.0) fails :negative_time
  comparison.record(1.0, extra_seconds: 29.0)
  expect comparison.record(1.0) fails :already_done
  expect comparison.readings().size == 1
}

test "a timed comparison prints its ratio or difference, and its verdict" {
  expect "{compare(timer, _ => 0.010, _ => 0.008).report}" == """
    Settled at a ratio of 0.8 ± 0.00018. The candidate is faster.
    125 pairs: 0 warm-up, 125 kept in 125 groups of 1, 0 left over. Batch sizes 1 and 1.
    """

  expect "{compare(timer, _ => 3e-6, _ => 2e-3).report}" == """
    Settled at a ratio of 666.67 ± 0.65. The candidate is slower.
    128 pairs: 3 warm-up, 125 kept in 125 groups of 1, 0 left over. Batch sizes 700 and 1.
    """

  absolute = Options { ..timer, goal: :absolute(1e-4) }
  expect headline(compare(absolute, _ => 0.010, _ => 0.008).report)
    == "Settled at a difference of -2 ± 0.002 ms. The candidate is faster."

  expect headline(compare(absolute, _ => 0.010, _ => 0.010).report)
    == "Settled at a difference of 0 ± 2 µs. No difference shows."
}

test "a simulated comparison says lower and higher, and whether it covers a drift" {
  sized = Options { ..simulation(:absolute(0.5), 4000), event_size: 100.0 }
  expect headline(compare(sized, weekly, weekly).report)
    == "Settled at a difference of 0 ± 0.4. No difference shows."

  expect headline(compare(sized, weekly, pair => weekly(pair) - 1.0).report)
    == "Settled at a difference of -1 ± 0.4. The candidate is lower."

  expect headline(compare(simulation(:absolute(5.0), 8000), weekly, raised_wave).report)
    == "Settled at a difference of 10 ± 1, which covers a drift. The candidate is higher."
}

test "a lone reading is in the printed report" {
  options = Options { ..timer, budget: Budget { seconds: 0.185 } }
  expect "{compare(options, _ => 0.010, _ => 0.008).report}" == """
    Not settled: the budget of seconds ran out. There were too few readings to judge. Their rough ratio is 0.8.
    10 pairs: 0 warm-up, 0 kept, 10 left over. The last reading has no pair, and is left over by itself. Batch sizes 1 and 1.
    """
}

test "an unsettled comparison says whether its figures are ratios or differences" {
  ratios = Options { ..timer, budget: Budget { readings: 251 } }
  differences = Options { ..ratios, goal: :absolute(1e-4) }
  expect headline(compare(ratios, _ => 0.010, _ => 0.008).report)
    == "Not settled: the budget of readings ran out. "
      + "A ratio of 0.8 ± 0.00018 is within the goal, but unconfirmed."

  spiked = compare(differences, _ => 0.010, pair => if pair == 80 { 0.02 } else { 0.008 }).report
  expect headline(spiked)
    == "Not settled: the budget of readings ran out. "
      + "A difference of -1.9 ± 0.49 ms is wider than the goal."

  expect headline(compare(ratios, _ => 0.010, pair => 0.004 + F64(pair) * 1e-5).report)
    == "Not settled: the readings kept shifting, between ratios of 0.463 and 0.523, "
      + "until the budget of readings ran out. Their rough ratio is 0.493."

  expect headline(compare(differences, _ => 0.010, pair => 0.004 + F64(pair) * 1e-5).report)
    == "Not settled: the readings kept shifting, between differences of -5.38 ms and -4.78 ms, "
      + "until the budget of readings ran out. Their rough difference is -5.07 ms."
}

test "one call does what the loop does" {
  report = settle.compare(timer, count => F64(count) * 2e-3, count => F64(count) * 3e-6)
  expect report == compare(timer, _ => 2e-3, _ => 3e-6).report
}

test "shared random numbers cancel the noise that they share" {
  var one = random.new(1), other = random.new(1)
  options = Options { ..simulation(:absolute(0.01), 10_000), event_size: 0.0 }
  report = settle.compare(options, _ => 100.0 + one.normal(), _ => 90.0 + 1.01 * other.normal())
  expect report.verdict() == :lower and report.pairs.readings <= 200
}

test "either version's own failure ends the comparison" {
  expect settle.compare(timer, _ => jam(), _ => 1.0) fails Jammed {}
  expect settle.compare(timer, _ => 1.0, _ => jam()) fails Jammed {}
  expect settle.compare(timer, _ => 1.0, _ => -1.0) fails settle.Refusal.negative_time
}
