// Simulations whose versions differ only by a fixed amount or factor, as a user sees them.
import random
import settle { Goal, Options, Outcome }
import ./helpers { compare, compare_draws, is_about, simulation, weekly }

const never_varied = Outcome.out_of_budget(:readings, :never_varied)

fn daily_cost(pair: Int) -> F64 { 1.0 + weekly(pair) }
fn scaled(pair: Int) -> (F64, F64) { (daily_cost(pair), 1.1 * daily_cost(pair)) }

test "versions that vary alike never varied, unless an event's size is given" {
  options = simulation(:absolute(0.5), 4000)
  expect compare(options, weekly, weekly).report.outcome == never_varied

  report = compare(Options { ..options, event_size: 100.0 }, weekly, weekly).report
  expect report.pairs.readings == 757 and report.verdict() == :no_difference_shows
  expect report.outcome is :settled(estimate) and is_about(estimate, 0.0, 0.3957, 0.00005)
}

test "versions that differ by a fixed factor never varied, unless an event's size is given" {
  expect compare_draws(simulation(:relative(0.01), 4000), scaled).outcome == never_varied

  // These differences really move, and every other obstacle comes first.
  expect compare_draws(simulation(:absolute(0.5), 4000), scaled).outcome
    == :out_of_budget(:readings, :still_correlated)

  report = compare_draws(Options { ..simulation(:relative(0.01), 4000), event_size: 0.0 }, scaled)
  expect report.pairs.readings == 125
  expect report.outcome is :settled(estimate) and estimate.mean.is_near(1.1, 1e-12)
}

test "versions that differ by a fixed amount never varied, however the sums round" {
  report = compare_draws(
    simulation(:absolute(0.5), 4000),
    pair => (daily_cost(pair) / 10.0, daily_cost(pair) / 10.0 + 0.3),
  )
  expect report.outcome == never_varied
}

test "a fixed amount or factor counts with either goal" {
  (factor, amount) = each((1.0, 0.3), (1.1, 0.0))
  report = compare_draws(simulation(each(Goal.absolute(0.5), :relative(0.5)), 4000), pair => {
    cost = F64(1 + pair % 2) / 10.0
    (cost, cost * factor + amount)
  })

  expect report.outcome == never_varied
}

test "a candidate isn't called higher before the baseline's rare loss has come" {
  set_time_limit(120s)
  for seed in 0..200 {
    var rng = random.new(seed)
    report = compare_draws(simulation(:absolute(0.5), 8000), _ => {
      cost = 5.0 + 10.0 * rng.float()
      (cost + if rng.chance(0.002) { 1000.0 } else { 0.0 }, cost + 0.3)
    })

    expect report.verdict() != :higher
  }
}

test "a fixed amount or factor holds to within a part in 10^12 of the largest kept reading" {
  (factor, amount) = each((1.0, 3.0), (2.0, 0.0), (0.5, 0.0), (-2.0, 0.0))
  (share, has_varied) = each((0.9e-12, false), (1.1e-12, true))
  unit = each(1.0, 1e-200, 1e200)

  // Each baseline comes twice, with an error to either side.
  largest = max(6.0, (6.0 * factor + amount).abs())
  report = compare_draws(simulation(:absolute(10.0 * unit), 400), pair => {
    baseline = F64(pair / 2 % 2 * 6)
    error = share * largest * if pair % 2 == 0 { 1.0 } else { -1.0 }
    (baseline * unit, (baseline * factor + amount + error) * unit)
  })

  expect if has_varied { report.outcome is :settled(_) } else { report.outcome == never_varied }
}

test "versions that only parted in the warm-up never varied" {
  options = simulation(:relative(0.01), 4000)
  report = compare_draws(options, pair => if pair < 4 { (1.0, 900.0) } else { scaled(pair) })
  expect report.outcome == never_varied
}

test "rounding isn't reported as a shift, a correlation or a long warm-up" {
  (goal, factor, amount) = each((Goal.absolute(0.5), 1.0, 0.3), (:relative(0.01), 1.1, 0.0))
  start = each(0.0, 1e5)  // Readings that fall from this are rounded less and less.
  for seed in 0..50 {
    var rng = random.new(seed)
    report = compare_draws(simulation(goal, 1000), pair => {
      cost = 5.0 + 10.0 * rng.normal() + start / F64(pair + 1)
      (cost, cost * factor + amount)
    })

    expect report.outcome == never_varied
  }
}

fn falling(pair: Int) -> (F64, F64) {
  cost = 1e5 / F64(pair + 1)
  (cost, cost + 0.3)
}

test "rounding only counts as never varying if there's no event size" {
  options = simulation(:absolute(0.5), 1000)
  expect compare_draws(options, falling).outcome == never_varied
  expect compare_draws(Options { ..options, event_size: 1.0 }, falling).outcome
    == :out_of_budget(:readings, :long_warm_up)
}

test "a real shift or a long warm-up, and too few pairs, still come before never varied" {
  options = simulation(:absolute(0.5), 400)
  expect compare_draws(options, pair => (F64(pair), 1.1 * F64(pair))).outcome
    is :kept_shifting(_, _)
  expect compare_draws(
    options,
    pair => (daily_cost(pair), daily_cost(pair) + if pair < 90 { 9.0 } else { 4.0 }),
  ).outcome == :out_of_budget(:readings, :long_warm_up)

  expect compare_draws(Options { ..options, min_readings: 1000 }, falling).outcome
    == :out_of_budget(:readings, :too_few_readings)
}

test "no fixed amount or factor gives an interval" (
  costs: [i16],
  change: i16,
  power: i8,
  is_factor: Bool,
  is_ratio: Bool,
  seed: Int,
) {
  var rng = random.new(seed)
  unit = F64(10).powi(power)
  goal: Goal = if is_ratio { :relative(1e6) } else { :absolute(1e9 * unit) }
  report = compare_draws(simulation(goal, 400), _ => {
    cost = F64(rng.choice(costs) else 1) / 7.0 * unit
    (cost, if is_factor { cost * (F64(change) / 30.0) } else { cost + F64(change) / 30.0 * unit })
  })

  expect report.outcome is not :settled(_) | :out_of_budget(_, :too_wide(_) | :unconfirmed(_))
}
