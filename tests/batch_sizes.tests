// When a comparison's two batch sizes may differ, as a user sees it.
import settle { Budget, ComparisonReport, Options, PerVersion }
import ./helpers { Batch, compare, drive_pairs, timer }

// Each repetition always takes the same time.
fn compare_steady(options: Options, baseline: F64, candidate: F64) -> ComparisonReport {
  compare(options, _ => baseline, _ => candidate).report
}

test "a function with a fixed cost for each batch isn't slower than itself" {
  (tick, cold) = each((1e-9, 200.0), (1e-6, 300.0))
  report = drive_pairs(Options { source: :timer(tick) }, (_, at, count) => {
    Batch { total: tick * (30.0 + 10.0 * count + if at == 0 { cold } else { 0.0 }) }
  }).report

  expect report.verdict() == :no_difference_shows
  expect report.batches.baseline == report.batches.candidate
  expect report.outcome is :settled(estimate) and estimate.mean == 1.0
}

test "versions within a factor of two settle with the larger batch size" {
  report = compare_steady(timer, 1.2e-3, 0.9e-3)
  expect report.batches == PerVersion { baseline: 3, candidate: 3 }
  expect report.outcome is :settled(estimate) and estimate.mean.is_near(0.75, 1e-12)
}

test "versions that are further apart keep their own batch sizes" {
  (baseline, candidate, pairs, batch) = each((1.9e-3, 0.9e-3, 126, 3), (2e-3, 3e-6, 128, 700))
  report = compare_steady(timer, baseline, candidate)
  expect report.verdict() == :lower and report.pairs.readings == pairs
  expect (report.batches.baseline, report.batches.candidate) == (1, batch)
}

test "sizes are matched at the first look, even for means exactly twice apart, and it starts over" {
  goal = each(settle.Goal.relative(0.01), :absolute(1e-4))
  (short, long) = (F64(1).ldexp(-10), F64(1).ldexp(-9))
  (baseline, candidate) = each((short, long), (long, short))
  report = compare_steady(Options { ..timer, goal }, baseline, candidate)
  expect report.batches == PerVersion { baseline: 3, candidate: 3 }
  expect (report.pairs.warm_up, report.pairs.kept) == (101, 125) and report.outcome is :settled(_)
}

test "a look that keeps no pairs matches no sizes" {
  report = compare_steady(Options { ..timer, min_readings: 1 }, 2e-3, 3e-6)
  expect report.batches == PerVersion { baseline: 1, candidate: 700 }
}

test "a matched pair has to fit the budget, like any that has grown" {
  // The first look comes after 402 repetitions and 0.3921 s. A matched pair takes 6 and 0.0063 s.
  (budget, limit, pairs) = each<(Budget, settle.Limit, Int)>(
    (Budget { repetitions: 407 }, :repetitions, 101),
    (Budget { repetitions: 408 }, :repetitions, 102),
    (Budget { seconds: 0.3983 }, :seconds, 101),
    (Budget { seconds: 0.3985 }, :seconds, 102),
  )

  report = compare_steady(Options { ..timer, budget }, 1.2e-3, 0.9e-3)
  expect (report.pairs.readings, report.pairs.warm_up) == (pairs, 101)
  expect report.outcome
    == :out_of_budget(limit, if pairs == 101 { :too_short } else { :too_few_readings })
}

// Times are in ticks. Each of the first readings may be cold, by its own amount.
test "no fixed cost or cold start makes a function differ from itself" (
  fixed: u8,
  cost: u8,
  cold: [u8; 6],
  is_ratio: Bool,
) {
  goal: settle.Goal = if is_ratio { :relative(0.01) } else { :absolute(1e-6) }
  report = drive_pairs(Options { ..timer, goal }, (_, at, count) => {
    ticks = F64(fixed) + (1.0 + F64(cost)) * count + 4.0 * F64(cold.get(at) else 0)
    Batch { total: 1e-6 * ticks }
  }).report

  expect report.verdict() == :no_difference_shows
}
