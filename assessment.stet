// Judges the readings so far.
part of settle

// The mean result of one repetition, and an interval around it.
pub data Estimate {
  mean: F64,
  half_width: F64,
  // If this is false, it's a confidence interval. If it's true, the readings moved, and the
  // interval holds the mean of every kept group. It promises nothing about a trend that goes on.
  covers_drift: Bool = false,
}

pub fn Estimate.low(self) -> F64 { @mean - @half_width }
pub fn Estimate.high(self) -> F64 { @mean + @half_width }

// The lowest and highest mean of any group.
pub type Spread = groups.Spread

// What stood between the readings and a settled estimate.
pub type Obstacle =
  | too_short              // A batch still had to grow, for the timer or to match the other's size.
  | too_few_readings       // There were fewer than the minimum, or too few to make and test groups.
  | long_warm_up           // The warm-up took more than half of the readings.
  | still_correlated       // Even the largest groups didn't look independent.
  | zero_mean              // The mean is exactly 0, so a relative goal allows no interval.
  | mean_not_positive      // A comparison's goal is relative, and a mean isn't surely above 0.
  | never_varied           // With no `event_size`, the kept readings were all the same, or a
                           // comparison's versions differed only by a fixed amount or factor.
  | too_wide(Estimate)     // The interval is sound, but wider than the goal.
  | unconfirmed(Estimate)  // The interval is within the goal, but had yet to be confirmed.

type Status = on_target(Estimate) | shifting(Spread) | held_back(Obstacle)

data Assessment { tally: Tally, status: Status }

fn held_back_by(obstacle: Obstacle, tally: Tally) -> Assessment {
  Assessment { tally, status: :held_back(obstacle) }
}

// The assessment of a run with no usable readings. The last of the `discarded` ones made a batch
// grow, and the rest of its `readings` were left out for marks.
fn nothing_to_assess(discarded: Size, readings: Size) -> Assessment {
  has_just_grown = discarded > 0 and discarded == readings
  held_back_by(if has_just_grown { :too_short } else { :too_few_readings }, tally_of(0, 0))
}

// The rule that a settled run has to meet. It's written apart from the code that decides.
spec fn is_success(estimate: Estimate, tally: Tally, options: Options) -> Bool {
  is_success_with(0, estimate, tally, options)
}

// The same, where some of the left-over readings or pairs were `left_out` for marks.
spec fn is_success_with(left_out: Int, estimate: Estimate, tally: Tally, options: Options) -> Bool {
  is_within_goal = match options.goal {
    :relative(share) => estimate.mean != 0.0 and estimate.half_width <= share * estimate.mean.abs()
    :absolute(amount) => estimate.half_width <= amount
  }

  is_within_goal
    and estimate.half_width.is_finite()
    and tally.groups >= options.min_groups
    and tally.group_size >= 1
    and tally.left_over - left_out < tally.group_size
}

// The rule that a drift interval has to meet. `values` are those that follow the warm-up.
spec fn holds_every_group(estimate: Estimate, tally: Tally, values: [F64]) -> Bool {
  tally.group_size >= 4
    and groups.are_within(values, tally.group_size, tally.groups, estimate.low(), estimate.high())
}

// `values` has the result per repetition of each reading, and `batch` is the repetitions in each.
fn assess(values: [F64], options: Options, batch: Count, spending: Spending) -> Assessment {
  require not values.is_empty()

  claim result.tally.readings == values.size
  claim result.tally.warm_up <= values.size / 2
  claim if result.status is :on_target(estimate) { is_success(estimate, result.tally, options) }
  claim if result.status is :on_target(_) | :held_back(:too_wide(_) | :unconfirmed(_)) {
    values.size >= options.min_readings and result.tally.groups >= options.min_groups
  }

  claim if result.status is :on_target(_) | :held_back(:too_wide(_) | :unconfirmed(_))
      and options.source is :simulation
      and options.event_size is none {
    first = result.tally.warm_up
    any at in first..first + result.tally.kept { values[at] != values[first] }
  }

  claim result.status is not :held_back(:unconfirmed(_))
  claim if result.status is :held_back(:too_wide(estimate)) { not estimate.covers_drift }
  claim if result.status is :on_target(estimate) and estimate.covers_drift {
    spending.allows_drift(values.size - result.tally.warm_up)
      and holds_every_group(estimate, result.tally, values[result.tally.warm_up..])
  }

  found = examine(values, options)
  kept = values[found.tally.warm_up..][..found.tally.kept]
  status = found.status(options, spending, estimate => judge(estimate, kept, batch, options))
  Assessment { tally: found.tally, status }
}

// Widens an estimate of the `kept` values for what they can't show, and compares it with the goal.
fn judge(estimate: Estimate, kept: [F64], batch: Count, options: Options) -> Status {
  // A count of rare events is exactly 0 until the first has happened.
  if options.goal is :relative(_) and estimate.mean == 0.0 { return :held_back(:zero_mean) }

  // Such values may be waiting for an event of any size, so no interval would be wide enough.
  if options.needs_variety() and is_constant(kept) { return :held_back(:never_varied) }

  margin = rounding_error(batch, options) + rare_event_error(kept, batch, options)
  against_goal(estimate.widened(margin), options.goal)
}

// Whether only a difference between readings can say how far out their mean may be.
fn Options.needs_variety(self) -> Bool { @source is :simulation and @event_size is none }

fn is_constant(values: [F64]) -> Bool { values.all(value => value == values[0]) }

fn Estimate.widened(self, margin: F64) -> Estimate {
  Estimate { ..self, half_width: @half_width + margin }
}

// Student's interval is too narrow for a run that has seen few rare events, or none. An event is
// taken to be the largest departure so far, or one of the size that was given, if that's larger.
fn rare_event_error(values: [F64], batch: Count, options: Options) -> F64 {
  event = max(largest_departure(values, values), given_event(batch, options))
  missed_events(event, values.size, options)
}

// How far any value is from that of a usual reading, which is one whose key over half of them
// share. Only readings that are mostly the same look like a count of rare events, so others have
// none.
fn largest_departure(values: [F64], keys: [F64]) -> F64 {
  require values.size == keys.size

  usual_key = series.majority(keys) else return 0.0
  usual = values[keys.find(usual_key) else panic("a majority is among the keys")]
  var largest = 0.0
  for at, value in values {
    if keys[at] != usual_key { largest = max(largest, (value - usual).abs()) }
  }

  largest
}

// What an event of the size that was given would add to a batch's mean.
fn given_event(batch: Count, options: Options) -> F64 {
  if options.source is :simulation and options.event_size is some(size) {
    size / F64(batch)
  } else {
    0.0
  }
}

// How far missed events may have put a mean of `count` values out. This is the "rule of three": at
// 95% confidence, a run may have missed three by chance.
fn missed_events(event: F64, count: Size, options: Options) -> F64 {
  missed = -(1.0 - options.confidence).ln()
  event / F64(count) * missed
}

fn against_goal(estimate: Estimate, goal: Goal) -> Status {
  if estimate.half_width.is_finite() and estimate.half_width <= goal.allowance(estimate.mean) {
    :on_target(estimate)
  } else {
    :held_back(:too_wide(estimate))
  }
}
