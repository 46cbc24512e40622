// When a run stops, and what it says, as a user sees it.
import random
import settle { Budget, Estimate, Options }
import ./helpers { run, run_rounded, timer, without_events }

test "steady readings settle at the second look" {
  report = run(Options { ..without_events(Budget {}), first_batch: 4 }, _ => -2.5)
  expect report.outcome == :settled(Estimate { mean: -2.5, half_width: 0.0 })
  expect (report.tally.readings, report.tally.kept) == (125, 125)
  expect (report.batch, report.repetitions) == (4, 500)
}

test "nothing settles before the minimum readings, which can outlast a steady warm-up" {
  options = Options { ..without_events(Budget {}), min_readings: 1000 }
  report = run(options, at => if at < 200 { 9.0 } else { 4.0 })
  expect report.outcome == :settled(Estimate { mean: 4.0, half_width: 0.0 })
  expect (report.tally.readings, report.tally.warm_up) == (1250, 300)
}

test "a run that ends before the minimum readings gives no interval" {
  options = Options { ..without_events(Budget { readings: 150 }), min_readings: 1000 }
  report = run(options, at => if at < 200 { 9.0 } else { 4.0 })
  expect report.outcome == :out_of_budget(:readings, :too_few_readings)
}

test "a run waits for the minimum number of groups that was asked for" {
  // Testing groups takes four times as many readings. The first looks with enough are at 48, 94 and
  // 232, and the next one settles.
  (min_groups, readings) = each((10, 60), (20, 118), (50, 290))
  report = run(Options { ..without_events(Budget {}), min_groups, min_readings: 1 }, _ => 4.0)
  expect report.outcome is :settled(_)
  expect (report.tally.readings, report.tally.groups) == (readings, readings)
}

test "a look that's off target undoes the one before it" {
  report = run(without_events(Budget {}), at => if at < 110 { 9.0 } else { 4.0 })
  expect report.outcome == :settled(Estimate { mean: 4.0, half_width: 0.0 })
  expect (report.tally.readings, report.tally.warm_up) == (484, 165)
}

test "a long warm-up is trimmed, even if it's smaller than the noise" {
  var rng = random.new(1)
  options = Options { ..without_events(Budget { readings: 20_000 }), min_readings: 2000 }
  report = run(options, at => (if at < 500 { 103.0 } else { 100.0 }) + 5.0 * rng.normal())
  expect report.tally.warm_up >= 500
  expect report.outcome is :settled(estimate) and estimate.low() <= 100.0 <= estimate.high()
}

test "a drift is reported as shifting, once the budget is spent" {
  report = run(without_events(Budget { readings: 160 }), at => F64(at))
  expect report.outcome == :kept_shifting(:readings, settle.Spread { lowest: 81.5, highest: 157.5 })
}

test "steady readings that are too correlated for so many groups aren't called shifting" {
  var rng = random.new(1), state = 0.0
  options = Options { ..without_events(Budget { readings: 3000 }), min_groups: 500 }
  report = run(options, _ => {
    state = 0.5 * state + rng.normal()
    100.0 + state
  })

  expect report.outcome == :out_of_budget(:readings, :still_correlated)
}

test "the rough mean has the left-over readings, and none of the warm-up" {
  options = without_events(Budget { readings: 10 })
  report = run(Options { ..options, first_batch: 4 }, at => if at < 2 { 90.0 } else { F64(at % 2) })
  expect (report.tally.warm_up, report.tally.left_over) == (3, 7)
  expect report.rough_mean is some(mean) and mean.is_near(4.0 / 7.0, 1e-12)
}

test "a goal that's out of reach still gives the interval that was reached" {
  var rng = random.new(1)
  report = run(without_events(Budget { readings: 1000 }), _ => 10.0 + 5.0 * rng.normal())
  expect report.outcome is :out_of_budget(:readings, :too_wide(estimate))
    and estimate.low() < 10.0 < estimate.high()
    and 0.25 < estimate.half_width < 0.5
}

test "the interval is Student's, at the confidence that was asked for" {
  // These are from a printed table, for 19 degrees of freedom.
  (confidence, critical_value) =
    each((0.5, 0.6876), (0.9, 1.7291), (0.95, 2.0930), (0.99, 2.8609), (0.999, 3.8834))

  // The means of groups of four are 9 and 11 in turn, so their standard error is 1 / sqrt(19).
  options = Options { ..without_events(Budget { readings: 80 }), min_readings: 80, confidence }
  report = run(options, at => [12.0, 6.0, 12.0, 6.0, 14.0, 8.0, 14.0, 8.0][at % 8])
  expect (report.tally.groups, report.tally.group_size) == (20, 4)
  expect report.outcome is :out_of_budget(:readings, :too_wide(estimate))
    and estimate.mean == 10.0
    and (estimate.half_width * F64(19).sqrt() - critical_value).abs() < 0.0001
}

test "the interval allows for a timer that rounds every reading the same way" {
  expect run_rounded(timer, _ => 0.0020009).report.outcome is :settled(estimate)
    and estimate.mean == 0.002
    and estimate.half_width == 1e-6
}
