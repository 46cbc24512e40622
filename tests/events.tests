// Rare events, and readings that never varied, as a user sees them.
import settle { Budget, Options }
import ./helpers {
  compare, compare_draws, is_about, run, run_rounded, simulation, timer, weekly, without_events,
}

// The options of a simulation that may have rare events of an unknown size.
fn unsized(readings: settle.Count) -> Options { simulation(:absolute(0.5), readings) }

test "a lone event among zeros is kept, and isn't taken for warm-up" {
  options = Options { ..without_events(Budget { readings: 200 }), goal: :absolute(0.005) }
  report = run(options, at => if at == 30 { 1.0 } else { 0.0 })
  expect report.tally.role(30) == :kept
  expect report.outcome is :out_of_budget(:readings, :too_wide(estimate))
    and estimate.low() < 0.01 < estimate.high()
}

test "a burst after steady readings is kept, and isn't taken for warm-up" {
  second = each(31, 32)
  report = run(without_events(Budget { readings: 200 }), at => {
    if at == 30 or at == second { 1000.0 } else { 4.0 }
  })

  expect report.tally.warm_up == 0 and report.outcome is not :settled(_)
}

test "zeros only settle once three missed events would be within the goal" {
  (first_batch, confidence, readings, missed) =
    each((1, 0.95, 757, 2.9957), (1, 0.99, 1184, 4.6052), (10, 0.95, 125, 2.9957))

  options = Options {
    source: :simulation,
    goal: :absolute(0.005),
    confidence,
    event_size: 1.0,
    first_batch,
  }

  report = run(options, _ => 0.0)
  expect report.tally.readings == readings
  expect report.outcome is :settled(estimate)
    and estimate.mean == 0.0
    and (estimate.half_width * F64(report.repetitions) - missed).abs() < 0.0001
}

test "a run of successes doesn't settle at a rate of exactly 1" {
  report = run(Options { source: :simulation, goal: :absolute(0.005), event_size: 1.0 }, _ => 1.0)
  expect report.outcome is :settled(estimate) and estimate.mean == 1.0 and estimate.low() < 0.997
}

// Its mean is 2.
fn rare_loss(at: Int) -> F64 {
  if at % 500 == 499 { 1000.0 } else { 0.0 }
}

test "a simulation doesn't settle before its rare loss has come" {
  expect run(unsized(400), rare_loss).outcome == :out_of_budget(:readings, :never_varied)

  report = run(unsized(16_000), rare_loss)
  expect report.tally.readings == 13_794
  expect report.outcome is :settled(estimate)
    and not estimate.covers_drift
    and estimate.mean == 1.953125
    and (estimate.half_width - 0.2250).abs() < 0.00005
}

test "a trial that's counted as 100 or 0 doesn't settle before it has failed" {
  expect run(unsized(2000), _ => 100.0).outcome == :out_of_budget(:readings, :never_varied)
}

test "with an event's size, a constant settles once three missed events would be within the goal" {
  (value, event_size, readings, half_width) =
    each((100.0, 100.0, 757, 0.3957), (7.0, 0.0, 125, 0.0))
  report = run(Options { ..unsized(2000), event_size }, _ => value)
  expect report.tally.readings == readings
  expect report.outcome is :settled(estimate)
    and estimate.mean == value
    and (estimate.half_width - half_width).abs() <= 0.0001 * half_width
}

test "an event's size is allowed for even if no value has a majority" {
  options = Options { source: :simulation, goal: :absolute(0.5) }
  report = run(Options { ..options, event_size: 100.0 }, at => F64(99 + at % 4))
  expect (report.tally.readings, report.tally.kept) == (757, 756)
  expect report.outcome is :settled(estimate)
    and estimate.mean == 100.5
    and (estimate.half_width - 0.3963).abs() < 0.00005

  eventless = run(each(options, Options { ..options, event_size: 0.0 }), at => F64(99 + at % 4))
  expect eventless.outcome is :settled(_) and eventless.tally.readings == 125
}

test "readings that only varied in the warm-up, or in what's left over, never varied" {
  odd_one = each(0, 160)
  report = run(unsized(161), at => if at == odd_one { 5.0 } else { 4.0 })
  expect report.tally.role(odd_one) != :kept
  expect report.outcome == :out_of_budget(:readings, :never_varied)
}

test "every other obstacle comes before readings that never varied" {
  expect run(unsized(99), _ => 4.0).outcome == :out_of_budget(:readings, :too_few_readings)
  expect run(Options { ..unsized(200), goal: :relative(0.01) }, _ => 0.0).outcome
    == :out_of_budget(:readings, :zero_mean)

  expect run(unsized(200), at => if at < 90 { 9.0 } else { 4.0 }).outcome
    == :out_of_budget(:readings, :long_warm_up)

  // The jump is in the left-over readings, which are only seen when smaller groups are tested.
  report = run(unsized(103), at => if at < 100 { 4.0 } else { 5.0 })
  expect report.tally.kept == 100 and report.outcome == :out_of_budget(:readings, :still_correlated)
}

test "a timer needs no event size, and ignores one" {
  report = run_rounded(each(timer, Options { ..timer, event_size: 1.0 }), _ => 0.002).report
  expect report.tally.readings == 125
  expect report.outcome == :settled(settle.Estimate { mean: 0.002, half_width: 1e-6 })
}

const batches_of_ten = Options { source: :simulation, first_batch: 10, event_size: 100.0 }

test "a difference allows for an event's size divided by the batch" {
  report = compare(Options { ..batches_of_ten, goal: :absolute(0.5) }, weekly, weekly).report
  expect report.pairs.readings == 125
  expect report.outcome is :settled(estimate) and is_about(estimate, 0.0, 0.2397, 0.00005)
}

test "a ratio allows for an event's size divided by the batch, and so does each version's sign" {
  report = compare_draws(Options { ..batches_of_ten, goal: :relative(0.5) }, pair => {
    if pair % 2 == 0 { (-1.0, -2.0) } else { (3.0, 6.0) }
  })

  expect report.pairs.readings == 125 and report.verdict() == :higher
  expect report.outcome is :settled(estimate) and is_about(estimate, 2.0, 0.4871, 0.00005)
}
