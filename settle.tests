const exact = Options { source: :simulation, event_size: 0.0 }

test "a tally gives each reading one role" {
  tally = tally_of(8, 2, 2, 2)
  expect List.filled_by(8, at => tally.role(at)?.name else "none").join(" ")
    == "warm_up warm_up kept kept kept kept left_over left_over"

  expect tally.role(each(-1, 8)) is none
}

test "a cold start is left out of the estimate" {
  found = assess(List.filled_by(200, at => if at < 20 { 9.0 } else { 4.0 }), exact)
  expect found.status == :on_target(Estimate { mean: 4.0, half_width: 0.0 })
  expect found.tally == tally_of(200, 30, 170, 1)
}

test "readings that are too few to group are left over" {
  found = assess(List.filled(19, 4.0), exact)
  expect found == Assessment { tally: tally_of(19, 0), status: :held_back(:too_few_readings) }
  expect found.tally.left_over == 19
}

test "a warm-up that takes most of the readings holds the estimate back" {
  found = assess(List.filled_by(200, at => if at < 90 { 9.0 } else { 4.0 }), exact)
  expect found.status == :held_back(:long_warm_up)
}

test "zeros meet an absolute goal, but not a relative one" {
  zeros = List.filled(100, 0.0)
  expect assess(zeros, exact).status == :held_back(:zero_mean)
  expect assess(zeros, Options { ..exact, goal: :absolute(0.1) }).status is :on_target(_)
}

test "values that are mostly 0 allow for three missed events of the largest size" {
  unit = each(1.0, -1.0, 1e-9)
  mostly_zero = [0.0, 8.0, 0.0, 2.0, 0.0].map(value => value * unit)
  expect (rare_event_error(mostly_zero, 7, exact) / unit.abs() - 2.9957 * 8.0 / 5.0).abs() < 0.001
  expect rare_event_error(mostly_zero[..4], 7, exact) == 0.0
}

test "an event is the size that was given over the batch, or the largest departure if that's more" {
  usual = each(0.0, 1.0, -1.0, 0.5, 100.0)
  (event_size, departure, event) =
    each((0.0, 0.0, 0.0), (21.0, 0.0, 3.0), (21.0, -2.0, 3.0), (21.0, -4.0, 4.0), (0.0, 4.0, 4.0))

  values = List.filled(4, usual) + [usual + departure]
  error = rare_event_error(values, 7, Options { ..exact, event_size })
  expect error.is_near(2.995732 * event / 5.0, 1e-6)
}

test "a timer's values take no notice of an event's size" {
  timed = Options { source: :timer(1e-3), event_size: 5.0 }
  expect rare_event_error(each(List.filled(3, 1.0), [1.0, 2.0, 3.0]), 1, timed) == 0.0
}

test "values with no usual value allow for the size that was given, and not for departures" {
  error = rare_event_error([1.0, 2.0, 300.0], 2, Options { ..exact, event_size: 5.0 })
  expect error.is_near(2.995732 * 2.5 / 3.0, 1e-6)
}

test "a warm-up isn't taken for the size of a rare event" {
  values = List.filled_by(130, at => if at < 20 { 9.0 } else { 0.0 })
  options = Options { ..exact, goal: :absolute(0.1), event_size: 1.0 }
  expect assess(values, options).status is :on_target(estimate)
    and (estimate.half_width - 0.03).abs() < 0.0001
}

test "the defaults are those that the README gives" {
  expect Options { source: :simulation } == Options {
    source: :simulation,
    goal: :relative(0.01),
    confidence: 0.95,
    min_groups: 20,
    min_readings: 100,
    event_size: none,
    first_batch: 1,
    min_ticks: 1000,
    budget: Budget { seconds: 30.0, readings: 1_000_000, repetitions: 1_000_000_000_000 },
  }
}

test "an interval may reach the goal, on either side of zero, but not pass it" {
  mean = each(8.0, -8.0)
  goal = each(Goal.relative(0.25), Goal.absolute(2.0))
  expect against_goal(Estimate { mean, half_width: 2.0 }, goal) is :on_target(_)
  expect against_goal(Estimate { mean, half_width: 2.001 }, goal) is :held_back(:too_wide(_))
}

test "a drift interval reaches the farthest group, however that distance rounds" (
  mean: F64,
  one: F64,
  other: F64,
) {
  if not [mean, one, other].all(number => number.is_finite()) { return }
  estimate = drift_estimate(mean, Spread { lowest: min(one, other), highest: max(one, other) })
  expect [one, other].all(group => estimate.low() <= group <= estimate.high())

  farthest = max((one - mean).abs(), (other - mean).abs())
  expect farthest <= estimate.half_width <= farthest.nextafter(F64.infinity())
}

test "a drift interval is only rounded up if it has to be" {
  expect drift_estimate(100.0, Spread { lowest: 99.5, highest: 101.0 }).half_width == 1.0

  // In floats, 1 - (1 - 0.3) is more than 0.3.
  sign = each(1.0, -1.0)
  spread = Spread { lowest: min(sign * 0.3, sign), highest: max(sign * 0.3, sign) }
  expect drift_estimate(sign, spread).half_width == F64(0.7).nextafter(1.0)
}

test "an interval reaches as far below its mean as above" {
  estimate = Estimate { mean: -8.0, half_width: 2.0 }
  expect (estimate.low(), estimate.high()) == (-10.0, -6.0)
}

const ones = PerVersion<Count> { baseline: 1, candidate: 1 }

fn pairs_of(count: Size, pair: fn(Int) -> (F64, F64)) -> List<Pair> {
  List.filled_by(count, at => {
    (baseline, candidate) = pair(at)
    PerVersion { baseline, candidate }
  })
}

test "differences are judged as one run's readings are" (
  steps: [i8],
  cold: u8,
  event_size: u8,
  is_half_spent: Bool,
) {
  values = List.filled_by(400, at => {
    F64(steps.get(at % 50) else 0) + if at < cold { 300.0 } else { 0.0 }
  })

  pairs = pairs_of(400, at => (F64(at * at), F64(at * at) + values[at]))
  options = Options { source: :simulation, goal: :absolute(5.0), event_size: F64(event_size) }
  expect assess_difference(pairs, options, ones, is_half_spent)
    == assess(values, options, 1, is_half_spent)
}

test "a difference allows for each version's rounding, at its own batch size" {
  options = Options { source: :timer(0.25), goal: :absolute(1.0) }
  batches = PerVersion<Count> { baseline: 2, candidate: 8 }
  expect assess_difference(pairs_of(100, _ => (5.0, 3.0)), options, batches, false).status
    == :on_target(Estimate { mean: -2.0, half_width: 0.125 + 0.03125 })
}

test "pairs never varied if either version didn't, or their differences didn't" {
  (baseline_step, candidate_step, has_varied) =
    each((0.0, 1.0, false), (1.0, 0.0, false), (1.0, 1.0, false), (1.0, 2.0, true))

  pairs =
    pairs_of(100, at => (9.0 + baseline_step * F64(at % 2), 9.0 + candidate_step * F64(at % 2)))
  options = Options { source: :simulation, goal: :absolute(1.0) }
  status = assess_difference(pairs, options, ones, false).status
  expect if has_varied { status is :on_target(_) } else { status == :held_back(:never_varied) }
  expect assess_difference(pairs, Options { ..options, event_size: 0.0 }, ones, false).status
    is :on_target(_)
}

test "a difference that's too large for a float meets no goal" {
  pairs = pairs_of(100, _ => (-F64.max_value(), F64.max_value()))
  options = Options { ..exact, goal: :absolute(F64.max_value()) }
  expect assess_difference(pairs, options, ones, false).status is :held_back(:too_wide(_))
}
