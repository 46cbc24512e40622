// Asks for batches, and decides when to stop.
part of settle

// The result of one batch, added up over its repetitions.
pub data Reading { repetitions: Count, total: F64 }

// `:run` holds the number of repetitions to run next.
pub type Step = run(Count) | done(Report)

// Why a reading was refused.
pub type Refusal = already_done | not_finite | negative_time

Refusal is Shown {
  fn text(self) -> Text {
    match self {
      :already_done => "the run has already ended"
      :not_finite => "a reading has to be a finite number"
      :negative_time => "a time can't be negative"
    }
  }
}

// One run. Do what `next` says, and pass each batch's result to `record`.
pub type Sampler { progress: Progress, pub readonly next: Step }
  claim match @next {
    :run(batch) => batch == @progress.batch and @progress.can_afford(batch)
    :done(report) => @progress.justifies(report)
  }

type Progress {
  options: Options,
  batch: Count,
  readings: List<Reading> = [],
  repetitions: Int = 0,
  seconds: F64 = 0.0,
  // How many readings there will be at the next assessment, and whether the last was on target.
  next_look: Int,
  was_on_target: Bool = false,
}
  claim @repetitions == @readings.sum(reading => reading.repetitions)
  claim 0 <= @repetitions <= @options.budget.repetitions
  claim @readings.size <= @options.budget.readings

spec fn Progress.can_afford(self, batch: Int) -> Bool {
  budget = @options.budget
  @readings.size < budget.readings
    and @repetitions + batch <= budget.repetitions
    and @seconds < budget.seconds
}

spec fn Progress.justifies(self, report: Report) -> Bool {
  report.tally.readings == @readings.size
    and report.repetitions == @repetitions
    and match report.outcome {
      :settled(estimate) => is_success(estimate, report.tally, @options) and @can_afford(@batch)
      :kept_shifting(_, _) | :out_of_budget(_, _) => not @can_afford(@batch)
    }
}

pub fn Sampler.new(options: Options) -> Sampler {
  claim result.readings().is_empty() and identical(result.progress.options, options)

  var progress = Progress { options, batch: options.first_batch, next_look: options.min_readings }
  next = progress.decide()
  Sampler { progress, next }
}

// Every reading so far, in order. A report's tally says what became of each.
pub fn Sampler.readings(self) -> [Reading] { @progress.readings }

// Records the result of the batch that `next` asked for, added up over its repetitions.
// `extra_seconds` is charged to the budget.
pub fn Sampler.record(edit self, total: F64, extra_seconds: F64 = 0.0) fails Refusal {
  claim fails
    == (old @next is :done(_)
      or not total.is_finite()
      or not extra_seconds.is_finite()
      or extra_seconds < 0.0)

  claim if fails { identical(self, old self) }
  claim identical(@progress.options, old @progress.options)
  claim if succeeds and old @next is :run(repetitions) {
    identical(@progress.readings, old @progress.readings + [Reading { repetitions, total }])
      and identical(@progress.seconds, old @progress.seconds + extra_seconds)
  }

  :run(repetitions) = @next else fail :already_done
  if not total.is_finite() or not extra_seconds.is_finite() { fail :not_finite }
  if extra_seconds < 0.0 { fail :negative_time }

  @progress.add(Reading { repetitions, total }, extra_seconds)
  @next = @progress.decide()
}

fn Progress.add(edit self, reading: Reading, seconds: F64) {
  proved require @can_afford(reading.repetitions)

  @readings.push(reading)
  @repetitions += reading.repetitions
  @seconds += seconds
}

fn Progress.decide(edit self) -> Step {
  // The budget is tested first, so a run that has used it up can't settle.
  if @limit_reached() is some(limit) { return :done(@give_up(limit)) }
  if @readings.size < @next_look { return :run(@batch) }

  // Looks are a quarter further apart each time, so their total cost is in proportion to the
  // readings. Each is a chance to be fooled, so it takes two in a row to settle.
  Assessment { tally, status } = @assessment()
  @next_look = @readings.size + @readings.size.ceil_div(4)
  is_confirmed = replace(edit @was_on_target, status is :on_target(_))
  if is_confirmed and status is :on_target(estimate) {
    return :done(@report(:settled(estimate), tally))
  }

  :run(@batch)
}

fn Progress.limit_reached(self) -> Limit? {
  budget = @options.budget
  if @readings.size >= budget.readings { return :readings }
  if @batch > budget.repetitions - @repetitions { return :repetitions }
  if @seconds < budget.seconds { none } else { :seconds }
}

fn Progress.give_up(self, limit: Limit) -> Report {
  Assessment { tally, status } = @assessment()
  outcome: Outcome = match status {
    :on_target(estimate) => :out_of_budget(limit, :unconfirmed(estimate))
    :shifting(spread) => :kept_shifting(limit, spread)
    :held_back(obstacle) => :out_of_budget(limit, obstacle)
  }

  @report(outcome, tally)
}

fn Progress.assessment(self) -> Assessment {
  if @readings.is_empty() {
    return Assessment { tally: tally_of(0, 0), status: :held_back(:too_few_readings) }
  }

  assess(@readings.map(reading => reading.total / F64(reading.repetitions)), @options)
}

fn Progress.report(self, outcome: Outcome, tally: Tally) -> Report {
  Report { outcome, tally, batch: @batch, repetitions: @repetitions, seconds: @seconds }
}

// Does a whole run. `run_batch` is given a number of repetitions, and returns their total.
pub fn measure<E>(options: Options, run_batch: fn(Int) -> F64 fails E) -> Report fails E | Refusal {
  var sampler = Sampler.new(options)
  loop {
    match sampler.next {
      :run(repetitions) => sampler.record(run_batch(repetitions))
      :done(report) => return report
    }
  }
}
