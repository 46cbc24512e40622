// Asks for pairs of batches, one of each version, and decides when to stop.
part of settle

// `:run` holds the version to run next, and its number of repetitions.
pub type ComparisonStep = run(Version, Count) | done(ComparisonReport)

// One comparison. Do what `next` says, and pass each batch's result to `record`.
pub type Comparison { progress: Pairing, pub readonly next: ComparisonStep }
  claim @progress.allows(@next)

type Pairing {
  // Its readings are in the order that they were run. If they're odd in number, a pair is under
  // way.
  ledger: Ledger,
  batches: Batches,
  attempt: Attempt,
}
  claim 2 * @attempt.discarded <= @ledger.readings.size
  claim @attempt.usable
    == usable_pairs(@ledger.readings, @attempt.discarded, @ledger.readings.size / 2).size
  claim @attempt.waits_for(@ledger.options.min_readings)
  claim every at in 2 * @attempt.discarded..@ledger.readings.size {
    @ledger.readings[at].repetitions == @batches.of(version_of(at))
  }

  claim every at in 2 * @attempt.discarded..@ledger.readings.size / 2 * 2 {
    @ledger.readings[at].is_disturbed or dwarfs_resolution(@ledger.readings[at], @ledger.options)
  }

spec fn Pairing.allows(self, step: ComparisonStep) -> Bool {
  match step {
    :run(version, batch) => {
      version == version_of(@ledger.readings.size)
        and batch == @batches.of(version)
        and @can_finish_pair()
        and @attempt.usable < @attempt.next_look
    }
    :done(report) => @justifies(report)
  }
}

// Whether the budget has room for the rest of the pair that's under way, or else for a whole one.
spec fn Pairing.can_finish_pair(self) -> Bool {
  budget = @ledger.options.budget
  (readings, repetitions) = if @ledger.readings.size % 2 == 0 {
    (2, @batches.baseline + @batches.candidate)
  } else {
    (1, @batches.of(version_of(@ledger.readings.size)))
  }

  @ledger.readings.size + readings <= budget.readings
    and @ledger.repetitions + repetitions <= budget.repetitions
    and @ledger.seconds < budget.seconds
}

spec fn Pairing.is_counted_in(self, report: ComparisonReport) -> Bool {
  report.pairs.skips(left_out_pairs(@ledger.readings))
    and report.pairs.readings == @ledger.readings.size / 2
    and lists_disturbed(report.disturbed, @ledger.readings)
    and report.has_lone_reading == (@ledger.readings.size % 2 == 1)
    and report.repetitions == @ledger.repetitions
    and identical(report.seconds, @ledger.seconds)
    and identical(report.source, @ledger.options.source)
    and report.is_ratio == (@ledger.options.goal is :relative(_))
    and report.pairs.warm_up >= @attempt.discarded
    and report.batches == @batches
}

spec fn Pairing.justifies(self, report: ComparisonReport) -> Bool {
  rest = @usable_from(report.pairs.warm_up)
  @is_counted_in(report)
    and if report.has_lone_reading {
      not @ledger.seconds < @ledger.options.budget.seconds
        and report.outcome is :kept_shifting(:seconds, _) | :out_of_budget(:seconds, _)
    }
    and @supports_interval(report.outcome, report.pairs, rest)
    and match report.outcome {
      :settled(estimate) => {
        left_out = report.pairs.readings - report.pairs.warm_up - rest.size
        is_success_with(left_out, estimate, report.pairs, @ledger.options)
          and @can_finish_pair()
          and @attempt.usable > @ledger.options.min_readings
          and has_fair_batches(report)
      }
      // This may be because larger batches are needed, and wouldn't fit.
      :out_of_budget(_, :too_short) => report.pairs.kept == 0
      :kept_shifting(_, _) | :out_of_budget(_, _) => not @can_finish_pair()
    }
}

// Different batch sizes share out a batch's fixed cost differently, which could hide or fake a
// small difference.
spec fn has_fair_batches(report: ComparisonReport) -> Bool {
  report.batches.baseline == report.batches.candidate
    or (report.kept_means is some(means)
      and (means.baseline > 2.0 * means.candidate or means.candidate > 2.0 * means.baseline))
}

spec fn Pairing.usable_from(self, first: Int) -> [Pair] {
  usable_pairs(@ledger.readings, first, @ledger.readings.size / 2)
}

spec fn Pairing.supports_interval(self, outcome: Outcome, tally: Tally, rest: [Pair]) -> Bool {
  if outcome is :settled(estimate)
      | :out_of_budget(_, :too_wide(estimate) | :unconfirmed(estimate)) {
    @supports(estimate, tally, rest)
  }
}

// The rules that any interval has to meet, settled or not. `rest` has the usable pairs that follow
// the warm-up.
spec fn Pairing.supports(self, estimate: Estimate, tally: Tally, rest: [Pair]) -> Bool {
  tally.kept <= rest.size
    and pairs_give_a_scale(rest[..tally.kept], @ledger.options)
    and if estimate.covers_drift {
      @has_waited(rest.size) and holds_every_pair(estimate, tally, rest, @ledger.options)
    }
}

// The version that a comparison's reading is of, counting from 0. The order alternates from pair to
// pair, so that neither version gains from going first, or from a steady change of speed.
pub fn version_of(reading: Size) -> Version {
  claim (result is :baseline) == (reading % 2 == reading / 2 % 2)

  if reading % 4 is 0 | 3 { :baseline } else { :candidate }
}

pub fn Comparison.new(options: Options) -> Comparison {
  claim never panics
  claim result.readings().is_empty() and identical(result.progress.ledger.options, options)
  claim result.progress.ledger.seconds == 0.0

  batches = PerVersion { baseline: options.first_batch, candidate: options.first_batch }
  var progress = Pairing { ledger: Ledger { options }, batches, attempt: Attempt.new(options) }
  next = progress.decide()
  Comparison { progress, next }
}

// Every reading so far, in order. `version_of` says whose each is, and a report what became of it.
pub fn Comparison.readings(self) -> [Reading] { @progress.ledger.readings }

// Records the result of the batch that `next` asked for, as `Sampler.record` does. If a reading
// `is_disturbed`, the other one of its pair isn't kept either. Nor is the pair that follows an odd
// number of disturbed ones, so that the kept pairs still alternate in order.
pub fn Comparison.record(
  edit self,
  total: F64,
  extra_seconds: F64 = 0.0,
  is_disturbed: Bool = false,
) fails Refusal {
  spec is_timed = (old @progress).ledger.options.source is :timer(_)

  claim fails
    == (old @next is :done(_)
      or not total.is_finite()
      or not extra_seconds.is_finite()
      or extra_seconds < 0.0
      or (is_timed and total < 0.0))

  claim never panics
  claim if fails { identical(self, old self) }
  claim identical(@progress.ledger.options, old @progress.ledger.options)
  claim if succeeds and old @next is :run(_, repetitions) {
    @progress.ledger.follows(
      old @progress.ledger,
      Reading { repetitions, total, is_disturbed },
      extra_seconds,
    )
  }

  // A disturbed reading brings no look nearer, and its own version's batch doesn't grow.
  claim if is_disturbed and old @next is :run(version, _) {
    @progress.attempt.usable <= old @progress.attempt.usable
      and @progress.batches.of(version) == (old @progress.batches).of(version)
  }

  :run(_, repetitions) = @next else fail :already_done
  entry = Entry { reading: Reading { repetitions, total, is_disturbed }, extra_seconds }
  entry.check(@progress.ledger.options.source)
  @next = @progress.add(entry)
}

fn Pairing.add(edit self, entry: Entry) -> ComparisonStep {
  proved require entry.reading.repetitions == @batches.of(version_of(@ledger.readings.size))
  proved require @can_finish_pair() and @attempt.usable < @attempt.next_look

  claim @allows(result)

  @ledger.add(entry)
  if @ledger.readings.size % 2 == 1 {
    return if @ledger.has_seconds() { @request() } else { :done(@give_up(:seconds)) }
  }

  // As in a single run, a short reading starts everything over, however late it comes.
  last = @ledger.readings.size / 2 - 1
  if grown_sizes(pair_at(@ledger.readings, last), @batches, @ledger.options) is some(sizes) {
    @attempt.start_over(@ledger.readings.size / 2, @ledger.options)
    return @grow_to(sizes)
  }

  if not is_left_out(@ledger.readings, last) { @attempt.usable += 1 }
  @decide()
}

// Asks for a pair of these sizes, unless it wouldn't fit the budget. Every pair so far has to be
// discarded already, since it has the old sizes.
fn Pairing.grow_to(edit self, sizes: PerVersion<Wanted>) -> ComparisonStep {
  proved require @ledger.readings.size == 2 * @attempt.discarded and @attempt.discarded > 0
  proved require sizes.baseline >= 1 and sizes.candidate >= 1

  claim @allows(result)

  cost = @ledger.cost_of_grown_pair(sizes)
  if @ledger.limit_against(cost) is some(limit) { return :done(@give_up(limit)) }
  @batches = PerVersion { baseline: Count(sizes.baseline), candidate: Count(sizes.candidate) }
  @request()
}

// Decides what follows a whole number of pairs.
fn Pairing.decide(edit self) -> ComparisonStep {
  proved require @ledger.readings.size % 2 == 0

  claim if old @attempt.usable < old @attempt.next_look { identical(self, old self) }
  claim @allows(result)

  // The budget is tested first, so a comparison only settles with room for another pair.
  cost = Cost { readings: 2, repetitions: Wanted(@batches.baseline) + @batches.candidate }
  if @ledger.limit_against(cost) is some(limit) { return :done(@give_up(limit)) }
  if not @attempt.is_look_due() { return @request() }

  Assessment { tally, status } = @assessment()
  if @matched_sizes(tally) is some(sizes) {
    @attempt.start_over(@ledger.readings.size / 2, @ledger.options)
    return @grow_to(sizes)
  }

  estimate = @attempt.confirm(status) else return @request()
  :done(@report(:settled(estimate), tally))
}

fn Pairing.request(self) -> ComparisonStep {
  version = version_of(@ledger.readings.size)
  :run(version, @batches.of(version))
}

fn Pairing.give_up(self, limit: Limit) -> ComparisonReport {
  claim @is_counted_in(result)
  claim @supports_interval(result.outcome, result.pairs, @usable_from(result.pairs.warm_up))
  claim if @attempt.usable == 0 { result.pairs.kept == 0 }
  claim result.outcome is :kept_shifting(named, _) | :out_of_budget(named, _) and named == limit
  claim (result.outcome is :out_of_budget(_, :too_short))
    == (0 < @attempt.discarded and @attempt.discarded == @ledger.readings.size / 2)

  Assessment { tally, status } = @assessment()
  @report(status.outcome_at(limit), tally)
}

// Judges the usable pairs, and counts only those.
fn Pairing.assessment(self) -> Assessment {
  claim result.tally.readings == @attempt.usable
  claim if result.status is :on_target(estimate) {
    is_success(estimate, result.tally, @ledger.options)
  }

  claim if result.status is :on_target(estimate)
      | :held_back(:too_wide(estimate) | :unconfirmed(estimate)) {
    @supports(estimate, result.tally, @usable_from(@attempt.discarded)[result.tally.warm_up..])
  }

  claim (result.status is :held_back(:too_short))
    == (0 < @attempt.discarded and @attempt.discarded == @ledger.readings.size / 2)

  pairs = @ledger.pairs_from(@attempt.discarded)
  if pairs.is_empty() {
    return nothing_to_assess(@attempt.discarded, @ledger.readings.size / 2)
  }

  repetitions_each = u64(@batches.baseline) + u64(@batches.candidate)
  spending = @ledger.spending(2, repetitions_each, @ledger.pair_charges_from(@attempt.discarded))
  found = match @ledger.options.goal {
    :relative(_) => assess_ratio(pairs, @ledger.options, @batches, spending)
    :absolute(_) => assess_difference(pairs, @ledger.options, @batches, spending)
  }

  Assessment { tally: found.tally, status: without_rounding(found, pairs, @ledger.options) }
}

fn pair_at(readings: [Reading], pair: Size) -> PerVersion<Reading> {
  require pair < readings.size / 2

  (first, second) = (readings[2 * pair], readings[2 * pair + 1])
  match version_of(2 * pair) {
    :baseline => PerVersion { baseline: first, candidate: second }
    :candidate => PerVersion { baseline: second, candidate: first }
  }
}

// Each version's mean over the pairs that are kept.
fn Pairing.kept_means(self, usable_tally: Tally) -> Pair? {
  proved require usable_tally.readings == @attempt.usable

  if usable_tally.kept == 0 { return none }
  means_of(@ledger.pairs_from(@attempt.discarded)[usable_tally.warm_up..][..usable_tally.kept])
}

fn Pairing.report(self, outcome: Outcome, usable_tally: Tally) -> ComparisonReport {
  proved require usable_tally.readings == @attempt.usable

  claim @is_counted_in(result) and identical(result.outcome, outcome)
  claim result.pairs.groups == usable_tally.groups
    and result.pairs.group_size == usable_tally.group_size
  claim identical(
    @usable_from(result.pairs.warm_up),
    @usable_from(@attempt.discarded)[usable_tally.warm_up..],
  )
  claim identical(result.kept_means, @kept_means(usable_tally))

  left_out = List.filled_by(@ledger.readings.size / 2, at => is_left_out(@ledger.readings, at))
  proof usable_pairs_count(@ledger.readings, left_out, @attempt.discarded, left_out.size)
  tally = usable_tally.in_run(@attempt.discarded, left_out)
  proof usable_pairs_count(@ledger.readings, left_out, @attempt.discarded, tally.warm_up)
  proof usable_pairs_split(@ledger.readings, @attempt.discarded, tally.warm_up, left_out.size)
  is_ratio = @ledger.options.goal is :relative(_)
  ComparisonReport {
    outcome,
    is_ratio,
    pairs: tally,
    has_lone_reading: @ledger.readings.size % 2 == 1,
    disturbed: disturbed_positions(@ledger.readings),
    source: @ledger.options.source,
    rough_result: rough_result_of(@ledger.pairs_from(tally.warm_up), is_ratio),
    kept_means: @kept_means(usable_tally),
    batches: @batches,
    repetitions: @ledger.repetitions,
    seconds: @ledger.seconds,
  }
}

fn rough_result_of(pairs: [Pair], is_ratio: Bool) -> F64? {
  if pairs.is_empty() { return none }
  means = means_of(pairs)
  if is_ratio { ratio_of(means) } else { means.candidate - means.baseline }
}

// Does a whole comparison. Each function is given a number of repetitions, and returns their total.
pub fn compare<E>(
  options: Options,
  baseline: fn(Int) -> F64 fails E,
  candidate: fn(Int) -> F64 fails E,
) -> ComparisonReport fails E | Refusal {
  spec budget = options.budget

  claim terminates
  claim before Comparison.new(given) { identical(given, options) }
  claim call_batch.calls.size <= budget.readings
  claim if succeeds { result.readings() == call_batch.calls.size }
  claim if succeeds { result.repetitions <= budget.repetitions }

  // Each batch has the size that was asked for, and its total is recorded once, unchanged.
  claim before Comparison.record(comparison, total, extra_seconds, is_disturbed) {
    last call_batch(repetitions) returned measured
      and comparison.next is :run(_, asked)
      and repetitions == asked
      and identical(total, measured)
      and extra_seconds == 0.0
      and not is_disturbed
  }

  claim if succeeds and result.outcome is :settled(estimate) {
    is_success(estimate, result.pairs, options)
      and result.readings() + 2 <= budget.readings
      and result.seconds < budget.seconds
  }

  var comparison = Comparison.new(options)
  loop {
    decreases comparison.progress.ledger.options.budget.readings - comparison.readings().size
    invariant call_batch.calls.size == comparison.readings().size
    invariant every reading in comparison.readings() { not reading.is_disturbed }

    match comparison.next {
      :run(:baseline, repetitions) => comparison.record(call_batch(repetitions, baseline))
      :run(:candidate, repetitions) => comparison.record(call_batch(repetitions, candidate))
      :done(report) => return report
    }
  }
}
