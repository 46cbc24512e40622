// Ratios of simulations whose readings can be below 0, as a user sees them. The seeds of the counts
// are fixed, so they never vary.
import random
import settle { Budget, ComparisonReport, Options }
import ./helpers { compare, compare_draws, headline, run, simulation, weekly }

fn needs_means_above_0(report: ComparisonReport) -> Bool {
  report.outcome is :out_of_budget(_, :mean_not_positive)
}

test "a ratio needs means above 0" {
  options = simulation(:relative(0.01), 4000)
  report = compare(options, pair => weekly(pair) - 10.0, pair => weekly(pair) - 10.0).report
  expect report.outcome == :out_of_budget(:readings, :mean_not_positive)
  expect report.rough_result is none
  expect headline(report).ends_with("out. A ratio needs means above 0, so use an absolute goal.")
}

// The versions share a noisy profit, and the candidate makes 1.5 times as much of it.
fn compare_profits(mean: F64, seed: Int) -> ComparisonReport {
  var rng = random.new(seed)
  compare_draws(simulation(:relative(0.05), 20_000), _ => {
    profit = mean + 100.0 * rng.normal()
    (profit, 1.5 * profit + 0.1 * rng.normal())
  })
}

test "a candidate that loses more isn't called higher" {
  set_time_limit(300s)
  reports = List.filled_by(1000, seed => compare_profits(-5.0, seed))
  expect reports.count(report => report.verdict() == :higher) <= 25
  expect reports.count(report => needs_means_above_0(report)) >= 950
}

test "a candidate that clearly gains more is called higher, though many readings are below 0" {
  reports = List.filled_by(200, seed => compare_profits(50.0, seed))
  expect reports.count(report => report.verdict() == :higher) >= 190
}

// `stickiness` is the correlation of each profit with the one before.
test "a mean that's really below 0 seldom gets a verdict, in either version or both" {
  set_time_limit(120s)
  (baseline, candidate) = each((-5.0, -5.0), (-5.0, 500.0), (500.0, -5.0))
  stickiness = each(0.0, 0.5, 0.9)
  options = simulation(:relative(2.0), 2000)
  verdicts = List.filled_by(200, seed => {
    var rng = random.new(seed), shared = rng.normal()
    compare_draws(options, _ => {
      shared = stickiness * shared + (1.0 - stickiness * stickiness).sqrt() * rng.normal()
      (baseline + 100.0 * shared, 1.5 * (candidate + 100.0 * shared) + 0.1 * rng.normal())
    }).verdict()
  })

  expect verdicts.count(verdict => verdict is not none) <= 10
}

// Whether a single run of these readings shows a mean above 0. It's none if that run doesn't put
// an ordinary interval around them all.
fn is_shown_above_0(values: [F64], options: Options) -> Bool? {
  count = settle.Count(values.size)
  report = run(Options { ..options, budget: Budget { readings: count } }, at => values[at])
  :out_of_budget(_, :too_wide(own) | :unconfirmed(own)) = report.outcome else return none
  if own.covers_drift or report.tally.kept < count { return none }
  values.all(value => value >= 0.0) or own.low() > 0.0
}

test "a ratio is refused just when a version's own run would leave its sign in doubt" (
  baseline: u8,
  candidate: u8,
  event_size: u8,
  seed: Int,
) {
  confidence = each(0.5, 0.95, 0.999)
  options = Options {
    ..simulation(:relative(0.05), 256),
    min_readings: 128,
    confidence,
    event_size: F64(event_size),
  }

  var rng = random.new(seed)
  pairs = List.filled_by(128, _ => {
    shared = 100.0 * rng.normal()
    (F64(baseline) + shared, F64(candidate) + shared + rng.normal())
  })

  report = compare_draws(options, pair => pairs[pair])
  if report.pairs.kept == 128
      and is_shown_above_0(pairs.map(pair => pair.0), options) is some(one)
      and is_shown_above_0(pairs.map(pair => pair.1), options) is some(other) {
    expect needs_means_above_0(report) == not (one and other)
  }
}

// These are judged once, when the budget ends.
const at_400_pairs = Options {
  ..simulation(:relative(0.05), 800),
  min_readings: 400,
  event_size: 0.0,
}

test "a steep change of speed in both versions hides the sign, if a kept reading is below 0" {
  (climb, lowest, is_refused) =
    each((0.01, -0.001, true), (0.01, -0.0, false), (0.001, -0.001, false))

  report = compare_draws(at_400_pairs, pair => {
    cost = if pair == 200 { lowest } else { (climb * F64(pair)).exp() }
    (cost, 2.0 * cost)
  })

  expect if is_refused {
    needs_means_above_0(report)
  } else {
    report.outcome is :out_of_budget(_, :unconfirmed(estimate)) and estimate.mean == 2.0
  }
}

test "a reading below 0 in the warm-up casts no doubt on the sign" {
  report = compare_draws(at_400_pairs, pair => {
    cost = (0.01 * F64(pair)).exp()
    (if pair == 0 { -1e6 } else { cost }, 2.0 * cost)
  })

  expect report.outcome is :out_of_budget(_, :unconfirmed(estimate)) and estimate.mean == 2.0
}
