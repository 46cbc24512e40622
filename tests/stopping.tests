// When a run stops, and what it says, as a user sees it.
import random
import settle { Budget, Estimate, Options, Sampler }
import ./helpers { Jammed, jam, run, simulation }

// These simulations have no rare events, so a constant can settle.
fn with_budget(budget: Budget) -> Options {
  Options { source: :simulation, event_size: 0.0, budget }
}

// The options of a simulation that may have rare events of an unknown size.
fn unsized(readings: settle.Count) -> Options { simulation(:absolute(0.5), readings) }

test "steady readings settle at the second look" {
  report = run(Options { ..with_budget(Budget {}), first_batch: 4 }, _ => -2.5)
  expect report.outcome == :settled(Estimate { mean: -2.5, half_width: 0.0 })
  expect (report.tally.readings, report.tally.kept) == (125, 125)
  expect (report.batch, report.repetitions) == (4, 500)
}

test "nothing settles before the minimum readings, which can outlast a steady warm-up" {
  options = Options { ..with_budget(Budget {}), min_readings: 1000 }
  report = run(options, at => if at < 200 { 9.0 } else { 4.0 })
  expect report.outcome == :settled(Estimate { mean: 4.0, half_width: 0.0 })
  expect (report.tally.readings, report.tally.warm_up) == (1250, 300)
}

test "a run that ends before the minimum readings gives no interval" {
  options = Options { ..with_budget(Budget { readings: 150 }), min_readings: 1000 }
  report = run(options, at => if at < 200 { 9.0 } else { 4.0 })
  expect report.outcome == :out_of_budget(:readings, :too_few_readings)
}

test "a run waits for the minimum number of groups that was asked for" {
  // Testing groups takes four times as many readings. The first looks with enough are at 48, 94 and
  // 232, and the next one settles.
  (min_groups, readings) = each((10, 60), (20, 118), (50, 290))
  report = run(Options { ..with_budget(Budget {}), min_groups, min_readings: 1 }, _ => 4.0)
  expect report.outcome is :settled(_)
  expect (report.tally.readings, report.tally.groups) == (readings, readings)
}

test "a look that's off target undoes the one before it" {
  report = run(with_budget(Budget {}), at => if at < 110 { 9.0 } else { 4.0 })
  expect report.outcome == :settled(Estimate { mean: 4.0, half_width: 0.0 })
  expect (report.tally.readings, report.tally.warm_up) == (484, 165)
}

test "a long warm-up is trimmed, even if it's smaller than the noise" {
  var rng = random.new(1)
  options = Options { ..with_budget(Budget { readings: 20_000 }), min_readings: 2000 }
  report = run(options, at => (if at < 500 { 103.0 } else { 100.0 }) + 5.0 * rng.normal())
  expect report.tally.warm_up >= 500
  expect report.outcome is :settled(estimate) and estimate.low() <= 100.0 <= estimate.high()
}

test "a lone event among zeros is kept, and isn't taken for warm-up" {
  options = Options { ..with_budget(Budget { readings: 200 }), goal: :absolute(0.005) }
  report = run(options, at => if at == 30 { 1.0 } else { 0.0 })
  expect report.tally.role(30) == :kept
  expect report.outcome is :out_of_budget(:readings, :too_wide(estimate))
    and estimate.low() < 0.01 < estimate.high()
}

test "a burst after steady readings is kept, and isn't taken for warm-up" {
  second = each(31, 32)
  report = run(with_budget(Budget { readings: 200 }), at => {
    if at == 30 or at == second { 1000.0 } else { 4.0 }
  })

  expect report.tally.warm_up == 0 and report.outcome is not :settled(_)
}

test "zeros only settle once three missed events would be within the goal" {
  (first_batch, confidence, readings, missed) =
    each((1, 0.95, 757, 2.9957), (1, 0.99, 1184, 4.6052), (10, 0.95, 125, 2.9957))

  options = Options {
    source: :simulation,
    goal: :absolute(0.005),
    confidence,
    event_size: 1.0,
    first_batch,
  }

  report = run(options, _ => 0.0)
  expect report.tally.readings == readings
  expect report.outcome is :settled(estimate)
    and estimate.mean == 0.0
    and (estimate.half_width * F64(report.repetitions) - missed).abs() < 0.0001
}

test "a run of successes doesn't settle at a rate of exactly 1" {
  report = run(Options { source: :simulation, goal: :absolute(0.005), event_size: 1.0 }, _ => 1.0)
  expect report.outcome is :settled(estimate) and estimate.mean == 1.0 and estimate.low() < 0.997
}

// Its mean is 2.
fn rare_loss(at: Int) -> F64 {
  if at % 500 == 499 { 1000.0 } else { 0.0 }
}

test "a simulation doesn't settle before its rare loss has come" {
  expect run(unsized(400), rare_loss).outcome == :out_of_budget(:readings, :never_varied)

  report = run(unsized(16_000), rare_loss)
  expect report.tally.readings == 13_794
  expect report.outcome is :settled(estimate)
    and not estimate.covers_drift
    and estimate.mean == 1.953125
    and (estimate.half_width - 0.2250).abs() < 0.00005
}

test "a trial that's counted as 100 or 0 doesn't settle before it has failed" {
  expect run(unsized(2000), _ => 100.0).outcome == :out_of_budget(:readings, :never_varied)
}

test "with an event's size, a constant settles once three missed events would be within the goal" {
  (value, event_size, readings, half_width) =
    each((100.0, 100.0, 757, 0.3957), (7.0, 0.0, 125, 0.0))
  report = run(Options { ..unsized(2000), event_size }, _ => value)
  expect report.tally.readings == readings
  expect report.outcome is :settled(estimate)
    and estimate.mean == value
    and (estimate.half_width - half_width).abs() <= 0.0001 * half_width
}

test "an event's size is allowed for even if no value has a majority" {
  options = Options { source: :simulation, goal: :absolute(0.5) }
  report = run(Options { ..options, event_size: 100.0 }, at => F64(99 + at % 4))
  expect (report.tally.readings, report.tally.kept) == (757, 756)
  expect report.outcome is :settled(estimate)
    and estimate.mean == 100.5
    and (estimate.half_width - 0.3963).abs() < 0.00005

  eventless = run(each(options, Options { ..options, event_size: 0.0 }), at => F64(99 + at % 4))
  expect eventless.outcome is :settled(_) and eventless.tally.readings == 125
}

test "readings that only varied in the warm-up, or in what's left over, never varied" {
  odd_one = each(0, 160)
  report = run(unsized(161), at => if at == odd_one { 5.0 } else { 4.0 })
  expect report.tally.role(odd_one) != :kept
  expect report.outcome == :out_of_budget(:readings, :never_varied)
}

test "every other obstacle comes before readings that never varied" {
  expect run(unsized(99), _ => 4.0).outcome == :out_of_budget(:readings, :too_few_readings)
  expect run(Options { ..unsized(200), goal: :relative(0.01) }, _ => 0.0).outcome
    == :out_of_budget(:readings, :zero_mean)

  expect run(unsized(200), at => if at < 90 { 9.0 } else { 4.0 }).outcome
    == :out_of_budget(:readings, :long_warm_up)

  // The jump is in the left-over readings, which are only seen when smaller groups are tested.
  report = run(unsized(103), at => if at < 100 { 4.0 } else { 5.0 })
  expect report.tally.kept == 100 and report.outcome == :out_of_budget(:readings, :still_correlated)
}

test "the reading that uses up the budget can't settle the run" {
  estimate = Estimate { mean: 3.0, half_width: 0.0 }
  expect run(with_budget(Budget { readings: 125 }), _ => 3.0).outcome
    == :out_of_budget(:readings, :unconfirmed(estimate))

  expect run(with_budget(Budget { repetitions: 125 }), _ => 3.0).outcome
    == :out_of_budget(:repetitions, :unconfirmed(estimate))

  expect run(with_budget(Budget { readings: 126 }), _ => 3.0).outcome == :settled(estimate)
}

test "of limits that are reached together, readings are named first, and then repetitions" {
  (readings, repetitions, limit) =
    each((3, 3, settle.Limit.readings), (3, 9, :readings), (9, 3, :repetitions), (9, 9, :seconds))

  var sampler = Sampler.new(with_budget(Budget { readings, repetitions, seconds: 3.0 }))
  for _ in 0..3 { sampler.record(50.0, extra_seconds: 1.0) }
  expect sampler.next is :done(report)
    and report.outcome == :out_of_budget(limit, :too_few_readings)
}

test "a drift is reported as shifting, once the budget is spent" {
  report = run(with_budget(Budget { readings: 160 }), at => F64(at))
  expect report.outcome == :kept_shifting(:readings, settle.Spread { lowest: 81.5, highest: 157.5 })
}

test "steady readings that are too correlated for so many groups aren't called shifting" {
  var rng = random.new(1), state = 0.0
  options = Options { ..with_budget(Budget { readings: 3000 }), min_groups: 500 }
  report = run(options, _ => {
    state = 0.5 * state + rng.normal()
    100.0 + state
  })

  expect report.outcome == :out_of_budget(:readings, :still_correlated)
}

test "the rough mean has the left-over readings, and none of the warm-up" {
  options = with_budget(Budget { readings: 10 })
  report = run(Options { ..options, first_batch: 4 }, at => if at < 2 { 90.0 } else { F64(at % 2) })
  expect (report.tally.warm_up, report.tally.left_over) == (3, 7)
  expect report.rough_mean is some(mean) and mean.is_near(4.0 / 7.0, 1e-12)
}

test "a goal that's out of reach still gives the interval that was reached" {
  var rng = random.new(1)
  report = run(with_budget(Budget { readings: 1000 }), _ => 10.0 + 5.0 * rng.normal())
  expect report.outcome is :out_of_budget(:readings, :too_wide(estimate))
    and estimate.low() < 10.0 < estimate.high()
    and 0.25 < estimate.half_width < 0.5
}

test "the interval is Student's, at the confidence that was asked for" {
  // These are from a printed table, for 19 degrees of freedom.
  (confidence, critical_value) =
    each((0.5, 0.6876), (0.9, 1.7291), (0.95, 2.0930), (0.99, 2.8609), (0.999, 3.8834))

  // The means of groups of four are 9 and 11 in turn, so their standard error is 1 / sqrt(19).
  options = Options { ..with_budget(Budget { readings: 80 }), min_readings: 80, confidence }
  report = run(options, at => [12.0, 6.0, 12.0, 6.0, 14.0, 8.0, 14.0, 8.0][at % 8])
  expect (report.tally.groups, report.tally.group_size) == (20, 4)
  expect report.outcome is :out_of_budget(:readings, :too_wide(estimate))
    and estimate.mean == 10.0
    and (estimate.half_width * F64(19).sqrt() - critical_value).abs() < 0.0001
}

test "a batch that doesn't fit the budget is never asked for" {
  first_batch = each(7, 11)
  report = run(Options { ..with_budget(Budget { repetitions: 10 }), first_batch }, _ => 1.0)
  expect report.outcome == :out_of_budget(:repetitions, :too_few_readings)
  expect report.repetitions == if first_batch == 7 { 7 } else { 0 }
}

test "extra time is charged to the budget, and a finished run takes no more readings" {
  var sampler = Sampler.new(with_budget(Budget { seconds: 3.0 }))
  for _ in 0..3 { sampler.record(50.0, extra_seconds: 1.0) }
  expect sampler.next is :done(report)
    and report.outcome == :out_of_budget(:seconds, :too_few_readings)
    and report.seconds == 3.0

  expect sampler.record(50.0) fails :already_done
}

test "a bad reading is refused, and the run can go on" {
  var sampler = Sampler.new(with_budget(Budget {}))
  bad = each(F64.nan(), F64.infinity(), -F64.infinity())
  expect sampler.record(bad) fails :not_finite
  expect sampler.record(1.0, bad) fails :not_finite
  expect sampler.record(1.0, -1.0) fails :negative_time
  sampler.record(2.0)
  expect sampler.readings() == [settle.Reading { repetitions: 1, total: 2.0 }]
}

test "refusals say what was wrong" {
  expect settle.Refusal.all.map(refusal => "{refusal}") == [
    "the run has already ended",
    "a reading has to be a finite number",
    "a time can't be negative",
  ]
}

test "the default budget ends a drift after a million readings" {
  set_time_limit(120s)
  report = run(with_budget(Budget {}), at => F64(at))
  expect report.outcome is :kept_shifting(:readings, _)
  expect (report.tally.readings, report.tally.warm_up) == (1_000_000, 500_000)
}

test "a batch's own failure ends the run" {
  expect settle.measure(with_budget(Budget {}), _ => jam()) fails Jammed {}
}
