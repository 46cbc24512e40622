// How a run ended.
part of settle

// The part of the budget that ran out.
pub type Limit = seconds | readings | repetitions

pub type Outcome =
  | settled(Estimate)
  | kept_shifting(Limit, Spread)  // The budget ran out while the readings were clearly moving.
  | out_of_budget(Limit, Obstacle)

// How a run ends if it has this status when `limit` runs out.
fn Status.outcome_at(self, limit: Limit) -> Outcome {
  match self {
    :on_target(estimate) => :out_of_budget(limit, :unconfirmed(estimate))
    :shifting(spread) => :kept_shifting(limit, spread)
    :held_back(obstacle) => :out_of_budget(limit, obstacle)
  }
}

pub data Report {
  outcome: Outcome,
  tally: Tally,
  // The readings that were marked as disturbed, in order, counting from 0.
  disturbed: List<Size>,
  source: Source,
  // The mean of whatever usable readings came after the warm-up, for a run that ended with no
  // estimate. Nothing is known about how far out it is.
  rough_mean: F64?,
  // The repetitions in each kept reading.
  batch: Count,
  // These are for the whole run, including its warm-up.
  repetitions: Int,
  seconds: F64,
}

// `usable_tally` counts the usable readings since the run last started over.
fn Progress.report(self, outcome: Outcome, usable_tally: Tally) -> Report {
  proved require usable_tally.readings == @attempt.usable

  claim @is_counted_in(result) and identical(result.outcome, outcome)
  claim result.tally.groups == usable_tally.groups
    and result.tally.group_size == usable_tally.group_size
  claim identical(
    usable_values(@ledger.readings[result.tally.warm_up..]),
    usable_values(@ledger.readings[@attempt.discarded..])[usable_tally.warm_up..],
  )

  tally =
    usable_tally.in_run(@attempt.discarded, @ledger.readings.map(reading => reading.is_disturbed))
  spec trimmed = @ledger.readings[@attempt.discarded..tally.warm_up]
  proof usable_values_count(trimmed)
  values = @ledger.values_from(tally.warm_up)
  rough_mean = if values.is_empty() { none } else { some(series.summarize(values).mean) }
  Report {
    outcome,
    tally,
    disturbed: disturbed_positions(@ledger.readings),
    source: @ledger.options.source,
    rough_mean,
    batch: @batch,
    repetitions: @ledger.repetitions,
    seconds: @ledger.seconds,
  }
}
