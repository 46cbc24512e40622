// What a run may ask for, and what its report may say.
part of settle

spec fn Progress.allows(self, step: Step) -> Bool {
  match step {
    :run(batch) => batch == @batch and @can_afford(batch)
    :done(report) => @justifies(report)
  }
}

spec fn Progress.can_afford(self, batch: Int) -> Bool {
  budget = @ledger.options.budget
  @ledger.readings.size < budget.readings
    and @ledger.repetitions + batch <= budget.repetitions
    and @ledger.seconds < budget.seconds
}

spec fn Progress.is_counted_in(self, report: Report) -> Bool {
  report.tally.skips(left_out_readings(@ledger.readings))
    and lists_disturbed(report.disturbed, @ledger.readings)
    and report.repetitions == @ledger.repetitions
    and identical(report.seconds, @ledger.seconds)
    and identical(report.source, @ledger.options.source)
    and report.tally.warm_up >= @attempt.discarded
    and report.batch == @batch
    and (report.rough_mean is none)
      == usable_values(@ledger.readings[report.tally.warm_up..]).is_empty()
}

spec fn Progress.justifies(self, report: Report) -> Bool {
  @is_counted_in(report) and {
    tally = report.tally
    rest = usable_values(@ledger.readings[tally.warm_up..])
    @supports_interval(report.outcome, tally, rest) and match report.outcome {
      :settled(estimate) => {
        left_out = tally.readings - tally.warm_up - rest.size
        is_success_with(left_out, estimate, tally, @ledger.options)
          and @can_afford(@batch)
          and @attempt.usable > @ledger.options.min_readings
          and @attempt.usable - rest.size <= @attempt.usable / 2
      }
      // This may be because a larger batch is needed, and wouldn't fit.
      :out_of_budget(limit, :too_short) => tally.kept == 0 and @is_stopped_by(limit)
      :kept_shifting(limit, _) | :out_of_budget(limit, _) => {
        not @can_afford(@batch) and @is_stopped_by(limit)
      }
    }
  }
}

spec fn Progress.supports_interval(self, outcome: Outcome, tally: Tally, rest: [F64]) -> Bool {
  if outcome is :settled(estimate)
      | :out_of_budget(_, :too_wide(estimate) | :unconfirmed(estimate)) {
    @supports(estimate, tally, rest)
  }
}

// The rules that any interval has to meet, settled or not. `rest` has the usable values that
// follow the warm-up.
spec fn Progress.supports(self, estimate: Estimate, tally: Tally, rest: [F64]) -> Bool {
  @attempt.usable >= @ledger.options.min_readings
    and tally.groups >= @ledger.options.min_groups
    and tally.kept <= rest.size
    and values_give_a_scale(rest[..tally.kept], @ledger.options)
    and if estimate.covers_drift {
      @has_waited(rest.size) and holds_every_group(estimate, tally, rest)
    }
}

// Whether anything says how far out the mean may be: a timer's tick, the size of an event, or a
// difference between kept readings.
spec fn values_give_a_scale(kept: [F64], options: Options) -> Bool {
  options.source is :timer(_)
    or options.event_size is not none
    or any at in 0..kept.size { kept[at] != kept[0] }
}

// Whether `limit` rules out the next batch, and no limit that's named before it does.
spec fn Progress.is_stopped_by(self, limit: Limit) -> Bool {
  budget = @ledger.options.budget
  (batch, expected_seconds) = if @ledger.readings.last() is some(last)
      and growth(last, @ledger.options) is some(factor) {
    rate = if @ledger.readings.size < 2 {
      0.0
    } else {
      min(@extra_each(@ledger.readings.size - 1), @extra_each(@ledger.readings.size - 2))
    }

    (@batch * factor, @ledger.seconds + (last.total + rate * F64(@batch)) * F64(factor))
  } else {
    (@batch, @ledger.seconds)
  }

  has_readings = @ledger.readings.size < budget.readings
  has_repetitions = @ledger.repetitions + batch <= budget.repetitions
  has_seconds = @ledger.seconds < budget.seconds and expected_seconds < budget.seconds
  match limit {
    :readings => not has_readings
    :repetitions => has_readings and not has_repetitions
    :seconds => has_readings and has_repetitions and not has_seconds
  }
}

spec fn Progress.extra_each(self, at: Int) -> F64 {
  @ledger.extras[at] / F64(@ledger.readings[at].repetitions)
}
