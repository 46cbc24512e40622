// Asks for batches, and decides when to stop.
part of settle

// `:run` holds the number of repetitions to run next.
pub type Step = run(Count) | done(Report)

// One run. Do what `next` says, and pass each batch's result to `record`.
pub type Sampler { progress: Progress, pub readonly next: Step }
  claim @progress.allows(@next)

type Progress { ledger: Ledger, batch: Count, attempt: Attempt }
  claim @attempt.discarded <= @ledger.readings.size
  claim @attempt.usable == usable_values(@ledger.readings[@attempt.discarded..]).size
  claim @attempt.waits_for(@ledger.options.min_readings)
  claim every at in @attempt.discarded..@ledger.readings.size {
    @ledger.readings[at].repetitions == @batch
      and (@ledger.readings[at].is_disturbed
        or dwarfs_resolution(@ledger.readings[at], @ledger.options))
  }

spec fn Progress.allows(self, step: Step) -> Bool {
  match step {
    :run(batch) => batch == @batch and @can_afford(batch)
    :done(report) => @justifies(report)
  }
}

spec fn Progress.can_afford(self, batch: Int) -> Bool {
  budget = @ledger.options.budget
  @ledger.readings.size < budget.readings
    and @ledger.repetitions + batch <= budget.repetitions
    and @ledger.seconds < budget.seconds
}

spec fn Progress.is_counted_in(self, report: Report) -> Bool {
  report.tally.skips(left_out_readings(@ledger.readings))
    and lists_disturbed(report.disturbed, @ledger.readings)
    and report.repetitions == @ledger.repetitions
    and identical(report.seconds, @ledger.seconds)
    and identical(report.source, @ledger.options.source)
    and report.tally.warm_up >= @attempt.discarded
    and report.batch == @batch
    and (report.rough_mean is none)
      == usable_values(@ledger.readings[report.tally.warm_up..]).is_empty()
}

spec fn Progress.justifies(self, report: Report) -> Bool {
  @is_counted_in(report) and {
    tally = report.tally
    rest = usable_values(@ledger.readings[tally.warm_up..])
    @supports_interval(report.outcome, tally, rest) and match report.outcome {
      :settled(estimate) => {
        is_success_with(
          tally.readings - tally.warm_up - rest.size,
          estimate,
          tally,
          @ledger.options,
        )
          and @can_afford(@batch)
          and @attempt.usable > @ledger.options.min_readings
          and @attempt.usable - rest.size <= @attempt.usable / 2
      }
      // This may be because a larger batch is needed, and wouldn't fit.
      :out_of_budget(limit, :too_short) => tally.kept == 0 and @is_stopped_by(limit)
      :kept_shifting(limit, _) | :out_of_budget(limit, _) => {
        not @can_afford(@batch) and @is_stopped_by(limit)
      }
    }
  }
}

spec fn Progress.supports_interval(self, outcome: Outcome, tally: Tally, rest: [F64]) -> Bool {
  if outcome is :settled(estimate)
      | :out_of_budget(_, :too_wide(estimate) | :unconfirmed(estimate)) {
    @supports(estimate, tally, rest)
  }
}

// The rules that any interval has to meet, settled or not. `rest` has the usable values that
// follow the warm-up.
spec fn Progress.supports(self, estimate: Estimate, tally: Tally, rest: [F64]) -> Bool {
  @attempt.usable >= @ledger.options.min_readings
    and tally.groups >= @ledger.options.min_groups
    and tally.kept <= rest.size
    and values_give_a_scale(rest[..tally.kept], @ledger.options)
    and if estimate.covers_drift {
      @has_waited(rest.size) and holds_every_group(estimate, tally, rest)
    }
}

// Whether anything says how far out the mean may be: a timer's tick, the size of an event, or a
// difference between kept readings.
spec fn values_give_a_scale(kept: [F64], options: Options) -> Bool {
  options.source is :timer(_)
    or options.event_size is not none
    or any at in 0..kept.size { kept[at] != kept[0] }
}

// Whether `limit` rules out the next batch, and no limit that's named before it does.
spec fn Progress.is_stopped_by(self, limit: Limit) -> Bool {
  budget = @ledger.options.budget
  (batch, expected_seconds) = if @ledger.readings.last() is some(last)
      and growth(last, @ledger.options) is some(factor) {
    rate = if @ledger.readings.size < 2 {
      0.0
    } else {
      min(@extra_each(@ledger.readings.size - 1), @extra_each(@ledger.readings.size - 2))
    }

    (@batch * factor, @ledger.seconds + (last.total + rate * F64(@batch)) * F64(factor))
  } else {
    (@batch, @ledger.seconds)
  }

  has_readings = @ledger.readings.size < budget.readings
  has_repetitions = @ledger.repetitions + batch <= budget.repetitions
  has_seconds = @ledger.seconds < budget.seconds and expected_seconds < budget.seconds
  match limit {
    :readings => not has_readings
    :repetitions => has_readings and not has_repetitions
    :seconds => has_readings and has_repetitions and not has_seconds
  }
}

spec fn Progress.extra_each(self, at: Int) -> F64 {
  @ledger.extras[at] / F64(@ledger.readings[at].repetitions)
}

pub fn Sampler.new(options: Options) -> Sampler {
  claim never panics
  claim result.readings().is_empty() and identical(result.progress.ledger.options, options)
  claim result.progress.ledger.seconds == 0.0 and result.progress.batch == options.first_batch

  var progress = Progress {
    ledger: Ledger { options },
    batch: options.first_batch,
    attempt: Attempt.new(options),
  }

  next = progress.decide()
  Sampler { progress, next }
}

// Every reading so far, in order. A report's tally says what became of each.
pub fn Sampler.readings(self) -> [Reading] { @progress.ledger.readings }

// Records the result of the batch that `next` asked for, added up over its repetitions. A timer's
// reading is charged to the budget's seconds. So is `extra_seconds`, which is for any other time
// that the batch took, such as its setup, or all of a simulation's.
//
// A reading that `is_disturbed` is charged like any other, but is never kept. Only mark one for a
// cause that you saw, and never for its size, since that would hide real rare events.
pub fn Sampler.record(edit self, total: F64, extra_seconds: F64 = 0.0, is_disturbed: Bool = false)
    fails Refusal {
  spec is_timed = (old @progress).ledger.options.source is :timer(_)

  claim fails
    == (old @next is :done(_)
      or not total.is_finite()
      or not extra_seconds.is_finite()
      or extra_seconds < 0.0
      or (is_timed and total < 0.0))

  claim never panics
  claim if fails { identical(self, old self) }
  claim identical(@progress.ledger.options, old @progress.ledger.options)
  claim if succeeds and old @next is :run(repetitions) {
    @progress.ledger.follows(
      old @progress.ledger,
      Reading { repetitions, total, is_disturbed },
      extra_seconds,
    )
  }

  // A disturbed reading brings no look nearer, grows no batch, and starts nothing over.
  claim if is_disturbed {
    @progress.attempt.usable == old @progress.attempt.usable
      and @progress.batch == old @progress.batch
      and @progress.attempt.discarded == old @progress.attempt.discarded
  }

  // Every interval is worked out for the confidence that was asked for.
  claim before student.critical_value(confidence, _) {
    identical(confidence, old @progress.ledger.options.confidence)
  }

  :run(repetitions) = @next else fail :already_done
  entry = Entry { reading: Reading { repetitions, total, is_disturbed }, extra_seconds }
  entry.check(@progress.ledger.options.source)
  @next = @progress.add(entry)
}

fn Progress.add(edit self, entry: Entry) -> Step {
  proved require entry.reading.repetitions == @batch and @can_afford(@batch)

  claim @allows(result)

  reading = entry.reading
  proof usable_values_join(@ledger.readings[@attempt.discarded..], [reading])
  @ledger.add(entry)
  factor = growth(reading, @ledger.options) else {
    if not reading.is_disturbed { @attempt.usable += 1 }
    return @decide()
  }

  // Even after many long readings, a short one means that the work has sped up, so start over.
  @attempt.start_over(@ledger.readings.size, @ledger.options)
  last = @ledger.readings.size - 1
  rate = @ledger.extra_rate(last, Size.of(last - 1))
  seconds = (reading.total + rate * F64(@batch)) * F64(factor)
  cost = Cost { readings: 1, repetitions: Wanted(@batch) * factor, seconds }
  if @ledger.limit_against(cost) is some(limit) { return :done(@give_up(limit)) }
  @batch *= factor
  :run(@batch)
}

fn Progress.decide(edit self) -> Step {
  proved require if @ledger.readings.last() is some(last) {
    last.is_disturbed or dwarfs_resolution(last, @ledger.options)
  }

  claim identical(self, Progress { ..old self, attempt: @attempt })
  claim @attempt.discarded == old @attempt.discarded and @attempt.usable == old @attempt.usable
  claim @allows(result)

  // The budget is tested first, so a run that has used it up can't settle.
  cost = Cost { readings: 1, repetitions: @batch }
  if @ledger.limit_against(cost) is some(limit) { return :done(@give_up(limit)) }
  if not @attempt.is_look_due() { return :run(@batch) }

  Assessment { tally, status } = @assessment()
  estimate = @attempt.confirm(status) else return :run(@batch)
  :done(@report(:settled(estimate), tally))
}

fn Progress.give_up(self, limit: Limit) -> Report {
  claim @is_counted_in(result)
  claim @supports_interval(
    result.outcome,
    result.tally,
    usable_values(@ledger.readings[result.tally.warm_up..]),
  )
  claim result.outcome is :kept_shifting(named, _) | :out_of_budget(named, _) and named == limit
  claim (result.outcome is :out_of_budget(_, :too_short))
    == (0 < @attempt.discarded and @attempt.discarded == @ledger.readings.size)

  Assessment { tally, status } = @assessment()
  @report(status.outcome_at(limit), tally)
}

// Judges the usable readings, and counts only those.
fn Progress.assessment(self) -> Assessment {
  claim result.tally.readings == @attempt.usable and result.tally.warm_up <= @attempt.usable / 2
  claim if result.status is :on_target(estimate) {
    is_success(estimate, result.tally, @ledger.options)
  }

  claim if result.status is :on_target(estimate)
      | :held_back(:too_wide(estimate) | :unconfirmed(estimate)) {
    @supports(
      estimate,
      result.tally,
      usable_values(@ledger.readings[@attempt.discarded..])[result.tally.warm_up..],
    )
  }

  claim (result.status is :held_back(:too_short))
    == (0 < @attempt.discarded and @attempt.discarded == @ledger.readings.size)

  values = @ledger.values_from(@attempt.discarded)
  if values.is_empty() {
    return nothing_to_assess(@attempt.discarded, @ledger.readings.size)
  }

  spending = @ledger.spending(1, u64(@batch), @ledger.charges_from(@attempt.discarded))
  assess(values, @ledger.options, @batch, spending)
}

fn Progress.report(self, outcome: Outcome, usable_tally: Tally) -> Report {
  proved require usable_tally.readings == @attempt.usable

  claim @is_counted_in(result) and identical(result.outcome, outcome)
  claim result.tally.groups == usable_tally.groups
    and result.tally.group_size == usable_tally.group_size
  claim identical(
    usable_values(@ledger.readings[result.tally.warm_up..]),
    usable_values(@ledger.readings[@attempt.discarded..])[usable_tally.warm_up..],
  )

  tally =
    usable_tally.in_run(@attempt.discarded, @ledger.readings.map(reading => reading.is_disturbed))
  spec trimmed = @ledger.readings[@attempt.discarded..tally.warm_up]
  proof usable_values_count(trimmed)
  values = @ledger.values_from(tally.warm_up)
  rough_mean = if values.is_empty() { none } else { some(series.summarize(values).mean) }
  Report {
    outcome,
    tally,
    disturbed: disturbed_positions(@ledger.readings),
    source: @ledger.options.source,
    rough_mean,
    batch: @batch,
    repetitions: @ledger.repetitions,
    seconds: @ledger.seconds,
  }
}

// Does a whole run. `run_batch` is given a number of repetitions, and returns their total.
pub fn measure<E>(options: Options, run_batch: fn(Int) -> F64 fails E) -> Report fails E | Refusal {
  spec budget = options.budget

  claim terminates
  claim before Sampler.new(given) { identical(given, options) }

  // Each batch has the size that the sampler asked for, and its total is recorded once, unchanged.
  claim call_batch.calls.size <= budget.readings
  claim if succeeds { result.tally.readings == call_batch.calls.size }
  claim before Sampler.record(sampler, total, extra_seconds, is_disturbed) {
    last call_batch(repetitions) returned measured
      and sampler.next is :run(asked)
      and repetitions == asked
      and identical(total, measured)
      and extra_seconds == 0.0
      and not is_disturbed
  }

  // A settled run meets the caller's own options, and has some of each limit to spare.
  claim if succeeds and result.outcome is :settled(estimate) {
    is_success(estimate, result.tally, options)
      and result.tally.readings < budget.readings
      and result.repetitions < budget.repetitions
      and result.seconds < budget.seconds
  }

  var sampler = Sampler.new(options)
  loop {
    decreases sampler.progress.ledger.options.budget.readings - sampler.readings().size
    invariant call_batch.calls.size == sampler.readings().size
    invariant every reading in sampler.readings() { not reading.is_disturbed }

    match sampler.next {
      :run(repetitions) => sampler.record(call_batch(repetitions, run_batch))
      :done(report) => return report
    }
  }
}

// A claim can't name the calls of a parameter, so every batch is run through this.
fn call_batch<E>(repetitions: Count, run_batch: fn(Int) -> F64 fails E) -> F64 fails E {
  run_batch(repetitions)
}
