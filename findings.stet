// What a look finds in the usable readings, and the status that comes to. A run, a difference and a
// ratio each have their own way to the findings, and share the rest.
part of settle

// Smaller groups can't be tested for independence, and can't stand for a drift either.
const smallest_drift_group = 4

// `is_warm` is false if the warm-up wanted more than the half of the readings that it may have.
data Findings { tally: Tally, is_warm: Bool, pattern: Pattern }

// How the mean, difference or ratio behaves from one kept group to the next.
type Pattern =
  | untested          // There are too few readings to make groups, or to test them.
  | steady(Estimate)  // It holds Student's interval, before any allowances.
  | moving(Movement)

data Movement {
  // If this is false, the groups only depend on each other.
  is_shift: Bool,
  mean: F64,
  spread: Spread,
  // A group may have no ratio, and then the spread leaves it out.
  has_every_group: Bool = true,
}

// Trims the warm-up from `values`, and groups the rest.
fn examine(values: [F64], options: Options) -> Findings {
  require not values.is_empty()

  start = warm_up.find(values)
  merged = groups.merge(values[start.size..], options.min_groups, options.confidence) else {
    tally = tally_of(values.size, start.size)
    return Findings { tally, is_warm: start.is_over, pattern: :untested }
  }

  groups.Groups { mean, spread, finding, count, size } = merged
  pattern: Pattern = match finding {
    :too_few => :untested
    :independent(half_width) => :steady(Estimate { mean, half_width })
    :shifting | :correlated => :moving(Movement { is_shift: finding is :shifting, mean, spread })
  }

  Findings {
    tally: tally_of(values.size, start.size, count, size),
    is_warm: start.is_over,
    pattern,
  }
}

// `judge_estimate` widens an estimate for what the groups can't show, and compares it with the
// goal.
fn Findings.status(
  self,
  options: Options,
  spending: Spending,
  judge_estimate: pure fn(Estimate) -> Status,
) -> Status {
  match @pattern {
    :untested => :held_back(:too_few_readings)
    :steady(_) if @tally.readings < options.min_readings => :held_back(:too_few_readings)
    :steady(_) if not @is_warm => :held_back(:long_warm_up)
    :steady(estimate) => judge_estimate(estimate)
    :moving(movement) => {
      if @may_cover_drift(options, spending)
          and movement.drift_interval(judge_estimate) is some(estimate) {
        return :on_target(estimate)
      }

      if movement.is_shift { :shifting(movement.spread) } else { :held_back(:still_correlated) }
    }
  }
}

fn Findings.may_cover_drift(self, options: Options, spending: Spending) -> Bool {
  @is_warm
    and @tally.readings >= options.min_readings
    and @tally.group_size >= smallest_drift_group
    and spending.allows_drift(@tally.readings - @tally.warm_up)
}

// Returns the interval that holds every group, if it's on target.
fn Movement.drift_interval(self, judge_estimate: pure fn(Estimate) -> Status) -> Estimate? {
  if not @has_every_group { return none }
  :on_target(estimate) = judge_estimate(drift_estimate(@mean, @spread)) else return none

  // This should always be true, but the prover can't follow the rounding.
  if estimate.low() <= @spread.lowest and @spread.highest <= estimate.high() {
    estimate
  } else {
    none
  }
}

// The interval around `mean` that reaches the farthest group's mean.
fn drift_estimate(mean: F64, spread: Spread) -> Estimate {
  reach = max(mean - spread.lowest, spread.highest - mean)

  // A distance that was rounded down can leave that group just outside.
  is_short = mean - reach > spread.lowest or mean + reach < spread.highest
  half_width = if is_short { reach.nextafter(F64.infinity()) } else { reach }
  Estimate { mean, half_width, covers_drift: true }
}
