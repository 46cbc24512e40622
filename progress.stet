// Takes a run from one reading to the next, and decides when to stop.
part of settle

type Progress { ledger: Ledger, batch: Count, attempt: Attempt }
  claim @attempt.discarded <= @ledger.readings.size
  claim @attempt.usable == usable_values(@ledger.readings[@attempt.discarded..]).size
  claim @attempt.waits_for(@ledger.options.min_readings)
  claim every at in @attempt.discarded..@ledger.readings.size {
    @ledger.readings[at].repetitions == @batch
      and (@ledger.readings[at].is_disturbed
        or dwarfs_resolution(@ledger.readings[at], @ledger.options))
  }

fn Progress.add(edit self, entry: Entry) -> Step {
  proved require entry.reading.repetitions == @batch and @can_afford(@batch)

  claim @allows(result)

  reading = entry.reading
  proof usable_values_join(@ledger.readings[@attempt.discarded..], [reading])
  @ledger.add(entry)
  factor = growth(reading, @ledger.options) else {
    if not reading.is_disturbed { @attempt.usable += 1 }
    return @decide()
  }

  // Even after many long readings, a short one means that the work has sped up, so start over.
  @attempt.start_over(@ledger.readings.size, @ledger.options)
  cost = @ledger.cost_of_grown_batch(factor)
  if @ledger.limit_against(cost) is some(limit) { return :done(@give_up(limit)) }
  @batch *= factor
  :run(@batch)
}

fn Progress.decide(edit self) -> Step {
  proved require if @ledger.readings.last() is some(last) {
    last.is_disturbed or dwarfs_resolution(last, @ledger.options)
  }

  claim identical(self, Progress { ..old self, attempt: @attempt })
  claim @attempt.discarded == old @attempt.discarded and @attempt.usable == old @attempt.usable
  claim @allows(result)

  // The budget is tested first, so a run that has used it up can't settle.
  cost = Cost { readings: 1, repetitions: @batch }
  if @ledger.limit_against(cost) is some(limit) { return :done(@give_up(limit)) }
  if not @attempt.is_look_due() { return :run(@batch) }

  Assessment { tally, status } = @assessment()
  estimate = @attempt.confirm(status) else return :run(@batch)
  :done(@report(:settled(estimate), tally))
}

fn Progress.give_up(self, limit: Limit) -> Report {
  claim @is_counted_in(result)
  claim @supports_interval(
    result.outcome,
    result.tally,
    usable_values(@ledger.readings[result.tally.warm_up..]),
  )
  claim result.outcome is :kept_shifting(named, _) | :out_of_budget(named, _) and named == limit
  claim (result.outcome is :out_of_budget(_, :too_short))
    == (0 < @attempt.discarded and @attempt.discarded == @ledger.readings.size)

  Assessment { tally, status } = @assessment()
  @report(status.outcome_at(limit), tally)
}

// Judges the usable readings, and counts only those.
fn Progress.assessment(self) -> Assessment {
  claim result.tally.readings == @attempt.usable and result.tally.warm_up <= @attempt.usable / 2
  claim if result.status is :on_target(estimate) {
    is_success(estimate, result.tally, @ledger.options)
  }

  claim if result.status is :on_target(estimate)
      | :held_back(:too_wide(estimate) | :unconfirmed(estimate)) {
    @supports(
      estimate,
      result.tally,
      usable_values(@ledger.readings[@attempt.discarded..])[result.tally.warm_up..],
    )
  }

  claim (result.status is :held_back(:too_short))
    == (0 < @attempt.discarded and @attempt.discarded == @ledger.readings.size)

  values = @ledger.values_from(@attempt.discarded)
  if values.is_empty() {
    return nothing_to_assess(@attempt.discarded, @ledger.readings.size)
  }

  spending = @ledger.spending(1, u64(@batch), @ledger.charges_from(@attempt.discarded))
  assess(values, @ledger.options, @batch, spending)
}
