const exact = Options { source: :simulation, event_size: 0.0 }

// Only the second of these allows a drift interval.
const early = Spending {
  readings_each: 1,
  repetitions_each: 1,
  seconds: [],
  readings_left: 1_000_000,
  repetitions_left: 1_000_000,
  seconds_left: 30.0,
}

const late = Spending { ..early, readings_left: 0 }

test "a tally gives each reading one role" {
  tally = tally_of(8, 2, 2, 2)
  expect List.filled_by(8, at => tally.role(at)?.name else "none").join(" ")
    == "warm_up warm_up kept kept kept kept left_over left_over"

  expect tally.role(each(-1, 8)) is none
}

test "a cold start is left out of the estimate" {
  found = assess(List.filled_by(200, at => if at < 20 { 9.0 } else { 4.0 }), exact, 1, early)
  expect found.status == :on_target(Estimate { mean: 4.0, half_width: 0.0 })
  expect found.tally == tally_of(200, 30, 170, 1)
}

test "readings that are too few to group are left over" {
  found = assess(List.filled(19, 4.0), exact, 1, early)
  expect found == Assessment { tally: tally_of(19, 0), status: :held_back(:too_few_readings) }
  expect found.tally.left_over == 19
}

test "a warm-up that takes most of the readings holds the estimate back" {
  found = assess(List.filled_by(200, at => if at < 90 { 9.0 } else { 4.0 }), exact, 1, early)
  expect found.status == :held_back(:long_warm_up)
}

test "zeros meet an absolute goal, but not a relative one" {
  zeros = List.filled(100, 0.0)
  expect assess(zeros, exact, 1, early).status == :held_back(:zero_mean)
  expect assess(zeros, Options { ..exact, goal: :absolute(0.1) }, 1, early).status is :on_target(_)
}

test "values that are mostly 0 allow for three missed events of the largest size" {
  unit = each(1.0, -1.0, 1e-9)
  mostly_zero = [0.0, 8.0, 0.0, 2.0, 0.0].map(value => value * unit)
  expect (rare_event_error(mostly_zero, 7, exact) / unit.abs() - 2.9957 * 8.0 / 5.0).abs() < 0.001
  expect rare_event_error(mostly_zero[..4], 7, exact) == 0.0
}

test "an event is the size that was given over the batch, or the largest departure if that's more" {
  usual = each(0.0, 1.0, -1.0, 0.5, 100.0)
  (event_size, departure, event) =
    each((0.0, 0.0, 0.0), (21.0, 0.0, 3.0), (21.0, -2.0, 3.0), (21.0, -4.0, 4.0), (0.0, 4.0, 4.0))

  values = List.filled(4, usual) + [usual + departure]
  error = rare_event_error(values, 7, Options { ..exact, event_size })
  expect error.is_near(2.995732 * event / 5.0, 1e-6)
}

test "a timer's values take no notice of an event's size" {
  timed = Options { source: :timer(1e-3), event_size: 5.0 }
  expect rare_event_error(each(List.filled(3, 1.0), [1.0, 2.0, 3.0]), 1, timed) == 0.0
}

test "values with no usual value allow for the size that was given, and not for departures" {
  error = rare_event_error([1.0, 2.0, 300.0], 2, Options { ..exact, event_size: 5.0 })
  expect error.is_near(2.995732 * 2.5 / 3.0, 1e-6)
}

test "a warm-up isn't taken for the size of a rare event" {
  values = List.filled_by(130, at => if at < 20 { 9.0 } else { 0.0 })
  options = Options { ..exact, goal: :absolute(0.1), event_size: 1.0 }
  expect assess(values, options, 1, early).status is :on_target(estimate)
    and (estimate.half_width - 0.03).abs() < 0.0001
}

test "the defaults are those that the README gives" {
  expect Options { source: :simulation } == Options {
    source: :simulation,
    goal: :relative(0.01),
    confidence: 0.95,
    min_groups: 20,
    min_readings: 100,
    event_size: none,
    first_batch: 1,
    min_ticks: 1000,
    budget: Budget { seconds: 30.0, readings: 1_000_000, repetitions: 1_000_000_000_000 },
  }
}

test "an interval may reach the goal, on either side of zero, but not pass it" {
  mean = each(8.0, -8.0)
  goal = each(Goal.relative(0.25), Goal.absolute(2.0))
  expect against_goal(Estimate { mean, half_width: 2.0 }, goal) is :on_target(_)
  expect against_goal(Estimate { mean, half_width: 2.001 }, goal) is :held_back(:too_wide(_))
}

test "a drift interval reaches the farthest group, however that distance rounds" (
  mean: F64,
  one: F64,
  other: F64,
) {
  if not [mean, one, other].all(number => number.is_finite()) { return }
  estimate = drift_estimate(mean, Spread { lowest: min(one, other), highest: max(one, other) })
  expect [one, other].all(group => estimate.low() <= group <= estimate.high())

  farthest = max((one - mean).abs(), (other - mean).abs())
  expect farthest <= estimate.half_width <= farthest.nextafter(F64.infinity())
}

test "a drift interval is only rounded up if it has to be" {
  expect drift_estimate(100.0, Spread { lowest: 99.5, highest: 101.0 }).half_width == 1.0

  // In floats, 1 - (1 - 0.3) is more than 0.3.
  sign = each(1.0, -1.0)
  spread = Spread { lowest: min(sign * 0.3, sign), highest: max(sign * 0.3, sign) }
  expect drift_estimate(sign, spread).half_width == F64(0.7).nextafter(1.0)
}

test "an interval reaches as far below its mean as above" {
  estimate = Estimate { mean: -8.0, half_width: 2.0 }
  expect (estimate.low(), estimate.high()) == (-10.0, -6.0)
}

const ones = PerVersion<Count> { baseline: 1, candidate: 1 }

fn pairs_of(count: Size, pair: fn(Int) -> (F64, F64)) -> List<Pair> {
  List.filled_by(count, at => {
    (baseline, candidate) = pair(at)
    PerVersion { baseline, candidate }
  })
}

test "differences are judged as one run's readings are" (
  steps: [i8],
  cold: u8,
  event_size: u8,
  is_late: Bool,
) {
  spending = if is_late { late } else { early }
  values = List.filled_by(400, at => {
    F64(steps.get(at % 50) else 0) + if at < cold { 300.0 } else { 0.0 }
  })

  pairs = pairs_of(400, at => (F64(at * at), F64(at * at) + values[at]))
  options = Options { source: :simulation, goal: :absolute(5.0), event_size: F64(event_size) }
  expect assess_difference(pairs, options, ones, spending) == assess(values, options, 1, spending)
}

test "a difference allows for each version's rounding, at its own batch size" {
  options = Options { source: :timer(0.25), goal: :absolute(1.0) }
  batches = PerVersion<Count> { baseline: 2, candidate: 8 }
  expect assess_difference(pairs_of(100, _ => (5.0, 3.0)), options, batches, early).status
    == :on_target(Estimate { mean: -2.0, half_width: 0.125 + 0.03125 })
}

test "pairs never varied if either version didn't, or their differences didn't" {
  (baseline_step, candidate_step, has_varied) =
    each((0.0, 1.0, false), (1.0, 0.0, false), (1.0, 1.0, false), (1.0, 2.0, true))

  pairs =
    pairs_of(100, at => (9.0 + baseline_step * F64(at % 2), 9.0 + candidate_step * F64(at % 2)))
  options = Options { source: :simulation, goal: :absolute(1.0) }
  status = assess_difference(pairs, options, ones, early).status
  expect if has_varied { status is :on_target(_) } else { status == :held_back(:never_varied) }
  expect assess_difference(pairs, Options { ..options, event_size: 0.0 }, ones, early).status
    is :on_target(_)
}

test "a difference that's too large for a float meets no goal" {
  pairs = pairs_of(100, _ => (-F64.max_value(), F64.max_value()))
  options = Options { ..exact, goal: :absolute(F64.max_value()) }
  expect assess_difference(pairs, options, ones, early).status is :held_back(:too_wide(_))
}

fn ratio_status(pairs: [Pair], options: Options = exact) -> Status {
  assess_ratio(pairs, options, ones, late).status
}

test "a ratio is that of the means, and not the mean of the pairs' ratios" {
  pairs = pairs_of(128, at => if at % 2 == 0 { (0.0, 5.0) } else { (4.0, 1.0) })
  expect ratio_status(pairs) == :on_target(Estimate { mean: 1.5, half_width: 0.0 })
}

test "over a constant baseline, a ratio's interval is the candidate's own, scaled" {
  values = List.filled_by(80, at => [12.0, 6.0, 12.0, 6.0, 14.0, 8.0, 14.0, 8.0][at % 8])
  options = Options { ..exact, min_readings: 80 }
  expect assess(values, options, 1, early).status is :held_back(:too_wide(alone))
    and ratio_status(pairs_of(80, at => (4.0, values[at])), options) is :held_back(:too_wide(ratio))
    and ratio.mean == 2.5
    and ratio.half_width.is_near(alone.half_width / 4.0, 1e-12)
}

test "a left-over pair has no part in a ratio or its interval" {
  pairs = pairs_of(80, at => ([12.0, 6.0, 12.0, 6.0, 14.0, 8.0, 14.0, 8.0][at % 8], 5.0))
  options = Options { ..exact, min_readings: 80 }
  expect ratio_status(pairs + pairs_of(1, _ => (12.0, 30.0)), options)
    == ratio_status(pairs, options)
}

test "a warm-up in either version is trimmed from a ratio, even if readings are sometimes 0" {
  (cold_baseline, cold_candidate) = each((9.0, 0.0), (0.0, 9.0))
  least = each(0.0, 1.0)
  pairs = pairs_of(200, at => {
    (value, cold) = (least + F64(at % 7), if at < 20 { 1.0 } else { 0.0 })
    (value + cold * cold_baseline, 2.0 * value + cold * cold_candidate)
  })

  found = assess_ratio(pairs, exact, ones, early)
  expect found.tally.warm_up == 30
  expect found.status == :on_target(Estimate { mean: 2.0, half_width: 0.0 })
}

test "a ratio needs both means above 0, once there are enough pairs to say so" {
  (baseline, candidate) = each((0.0, 1.0), (1.0, 0.0), (0.0, 0.0), (-1.0, 1.0), (-1.0, -1.0))
  slope = each(0.0, 1.0)
  pairs = pairs_of(100, at => (baseline, candidate * (1.0 + slope * F64(at))))
  expect ratio_status(pairs + pairs + pairs) == :held_back(:mean_not_positive)
  expect ratio_status(pairs[..99]) == :held_back(:too_few_readings)
}

test "a ratio allows for the worst that each version's rounding could do" {
  options = Options { source: :timer(0.25), goal: :relative(0.1) }
  batches = PerVersion<Count> { baseline: 2, candidate: 8 }
  expect assess_ratio(pairs_of(100, _ => (4.0, 3.0)), options, batches, early).status
      is :on_target(estimate)
    and estimate.high().is_near((3.0 + 0.03125) / (4.0 - 0.125), 1e-12)
}

test "a ratio allows once for missed events, in the version where they'd move it more" {
  (candidate, event) = each((5.0, 0.1), (30.0, 0.3))
  options = Options { ..exact, event_size: 1.0 }
  expect ratio_status(pairs_of(100, _ => (10.0, candidate)), options) is :on_target(estimate)
    and estimate.half_width.is_near(2.995732 * event / 100.0, 1e-8)
}

test "a departure widens a ratio if most pairs have the same difference, or the same ratio" {
  (factor, noise, event) = each((1.0, 0.0, 5.0), (2.0, 0.0, 5.0), (2.0, 1e-6, 0.0))
  pairs = pairs_of(100, at => {
    value = 97.0 + F64(at % 7)
    (value, factor * value + noise * F64(at) + if at == 50 { 5.0 } else { 0.0 })
  })

  margin = ratio_margin(pairs, means_of(pairs), ones, exact)
  expect margin.is_near(2.995732 * event / 100.0 / 100.0, 1e-5)
}

test "pairs that all have the same difference have no departures, though their ratios vary" {
  pairs = pairs_of(100, at => (F64(at % 7), F64(at % 7) + 10.0))
  expect ratio_margin(pairs, means_of(pairs), ones, exact) == 0.0
}

test "readings that are sometimes 0 have no warm-up to wait for while both versions shrink alike" {
  pairs = pairs_of(400, at => {
    value = F64(at % 7) / (1.0 + F64(at) / 20.0)
    (value, value * if at % 2 == 0 { 1.9 } else { 2.1 })
  })

  expect ratio_warm_up(pairs, ones, exact).is_over
}

test "a ratio's drift interval reaches the farthest group, and needs every group to have a ratio" {
  // The ratio is 1 and 3 in turn, four pairs at a time.
  pairs = pairs_of(80, at => if at / 4 % 2 == 0 { (3.0, 3.0) } else { (1.0, 3.0) })
  options = Options { ..exact, goal: :relative(100.0), min_readings: 80 }
  expect ratio_status(pairs, options)
    == :on_target(Estimate { mean: 1.5, half_width: 1.5, covers_drift: true })

  baseline = each(0.0, -1.0)
  gapped = pairs_of(80, at => if at / 4 % 2 == 0 { (3.0, 3.0) } else { (baseline, 1.0) })
  expect ratio_status(gapped, options) == :held_back(:still_correlated)
}
