// What a comparison may ask for, and what its report may say.
part of settle

spec fn Pairing.allows(self, step: ComparisonStep) -> Bool {
  match step {
    :run(version, batch) => {
      version == version_of(@ledger.readings.size)
        and batch == @batches.of(version)
        and @can_finish_pair()
        and @attempt.usable < @attempt.next_look
    }
    :done(report) => @justifies(report)
  }
}

// Whether the budget has room for the rest of the pair that's under way, or else for a whole one.
spec fn Pairing.can_finish_pair(self) -> Bool {
  budget = @ledger.options.budget
  (readings, repetitions) = if @ledger.readings.size % 2 == 0 {
    (2, @batches.baseline + @batches.candidate)
  } else {
    (1, @batches.of(version_of(@ledger.readings.size)))
  }

  @ledger.readings.size + readings <= budget.readings
    and @ledger.repetitions + repetitions <= budget.repetitions
    and @ledger.seconds < budget.seconds
}

spec fn Pairing.is_counted_in(self, report: ComparisonReport) -> Bool {
  report.pairs.skips(left_out_pairs(@ledger.readings))
    and report.pairs.readings == @ledger.readings.size / 2
    and lists_disturbed(report.disturbed, @ledger.readings)
    and report.has_lone_reading == (@ledger.readings.size % 2 == 1)
    and report.repetitions == @ledger.repetitions
    and identical(report.seconds, @ledger.seconds)
    and identical(report.source, @ledger.options.source)
    and report.is_ratio == (@ledger.options.goal is :relative(_))
    and report.pairs.warm_up >= @attempt.discarded
    and report.batches == @batches
}

spec fn Pairing.justifies(self, report: ComparisonReport) -> Bool {
  rest = @usable_from(report.pairs.warm_up)
  @is_counted_in(report)
    and if report.has_lone_reading {
      not @ledger.seconds < @ledger.options.budget.seconds
        and report.outcome is :kept_shifting(:seconds, _) | :out_of_budget(:seconds, _)
    }
    and @supports_interval(report.outcome, report.pairs, rest)
    and match report.outcome {
      :settled(estimate) => {
        left_out = report.pairs.readings - report.pairs.warm_up - rest.size
        is_success_with(left_out, estimate, report.pairs, @ledger.options)
          and @can_finish_pair()
          and @attempt.usable > @ledger.options.min_readings
          and has_fair_batches(report)
      }
      // This may be because larger batches are needed, and wouldn't fit.
      :out_of_budget(_, :too_short) => report.pairs.kept == 0
      :kept_shifting(_, _) | :out_of_budget(_, _) => not @can_finish_pair()
    }
}

// Different batch sizes share out a batch's fixed cost differently, which could hide or fake a
// small difference.
spec fn has_fair_batches(report: ComparisonReport) -> Bool {
  report.batches.baseline == report.batches.candidate
    or (report.kept_means is some(means)
      and (means.baseline > 2.0 * means.candidate or means.candidate > 2.0 * means.baseline))
}

spec fn Pairing.usable_from(self, first: Int) -> [Pair] {
  usable_pairs(@ledger.readings, first, @ledger.readings.size / 2)
}

spec fn Pairing.supports_interval(self, outcome: Outcome, tally: Tally, rest: [Pair]) -> Bool {
  if outcome is :settled(estimate)
      | :out_of_budget(_, :too_wide(estimate) | :unconfirmed(estimate)) {
    @supports(estimate, tally, rest)
  }
}

// The rules that any interval has to meet, settled or not. `rest` has the usable pairs that follow
// the warm-up.
spec fn Pairing.supports(self, estimate: Estimate, tally: Tally, rest: [Pair]) -> Bool {
  tally.kept <= rest.size
    and pairs_give_a_scale(rest[..tally.kept], @ledger.options)
    and if estimate.covers_drift {
      @has_waited(rest.size) and holds_every_pair(estimate, tally, rest, @ledger.options)
    }
}
