// Decides when a real trend has had time to show, so that a drift interval may be given.
part of settle

data Spending {
  // What each usable reading, or pair, has spent.
  readings_each: u8,
  repetitions_each: u64,
  seconds: List<F64>,
  // What's left of each limit.
  readings_left: Int,
  repetitions_left: Int,
  seconds_left: F64,
}

spec fn Spending.is_left_of(
  self,
  budget: Budget,
  readings: Int,
  repetitions: Int,
  seconds: F64,
) -> Bool {
  @readings_left == budget.readings - readings
    and @repetitions_left == budget.repetitions - repetitions
    and identical(@seconds_left, budget.seconds - seconds)
}

// `seconds` has the charge for each usable reading, or pair.
fn Ledger.spending(
  self,
  readings_each: u8,
  repetitions_each: u64,
  take seconds: List<F64>,
) -> Spending {
  claim identical(result.seconds, seconds)
  claim result.readings_each == readings_each and result.repetitions_each == repetitions_each
  claim result.is_left_of(@options.budget, @readings.size, @repetitions, @seconds)

  budget = @options.budget
  Spending {
    readings_each,
    repetitions_each,
    seconds,
    readings_left: budget.readings - @readings.size,
    repetitions_left: budget.repetitions - @repetitions,
    seconds_left: budget.seconds - @seconds,
  }
}

// `count` is how many usable readings, or pairs, follow the warm-up. A stall or a cold start spends
// the budget, but shows nothing of a trend.
fn Spending.allows_drift(self, count: Size) -> Bool {
  i128(count) * @readings_each >= @readings_left
    or i128(count) * @repetitions_each >= @repetitions_left
    or add_up(@seconds.last_items(count)) >= @seconds_left
}

// Claims call this too, since the prover doesn't match their own float `sum` with the code's.
fn add_up(seconds: [F64]) -> F64 { seconds.sum() }
