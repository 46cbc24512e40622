// Asks for pairs of batches, one of each version, and decides when to stop.
part of settle

// `:run` holds the version to run next, and its number of repetitions.
pub type ComparisonStep = run(Version, Count) | done(ComparisonReport)

// One comparison. Do what `next` says, and pass each batch's result to `record`.
pub type Comparison { progress: Pairing, pub readonly next: ComparisonStep }

type Pairing {
  options: Options,
  batches: Batches,
  // These are in the order that they were run. If they're odd in number, a pair is under way.
  readings: List<Reading> = [],
  repetitions: Int = 0,
  seconds: F64 = 0.0,
  // The pairs up to the last with a reading that was too short for the timer. They're all warm-up.
  discarded: Size = 0,
  looks: Looks,
}

// The version that a comparison's reading is of, counting from 0. The order alternates from pair to
// pair, so that neither version gains from going first, or from a steady change of speed.
pub fn version_of(reading: Size) -> Version {
  if reading % 4 is 0 | 3 { :baseline } else { :candidate }
}

pub fn Comparison.new(options: Options) -> Comparison {
  batches = PerVersion { baseline: options.first_batch, candidate: options.first_batch }
  var progress = Pairing { options, batches, looks: Looks.new(options) }
  next = progress.decide()
  Comparison { progress, next }
}

// Every reading so far, in order. `version_of` says whose each is, and a report what became of it.
pub fn Comparison.readings(self) -> [Reading] { @progress.readings }

// Records the result of the batch that `next` asked for, as `Sampler.record` does.
pub fn Comparison.record(edit self, total: F64, extra_seconds: F64 = 0.0) fails Refusal {
  :run(_, repetitions) = @next else fail :already_done
  seconds = seconds_after(@progress.seconds, total, extra_seconds, @progress.options.source)
  @next = @progress.add(Reading { repetitions, total }, seconds)
}

// Adds a reading, after which the comparison has taken `seconds` in all.
fn Pairing.add(edit self, reading: Reading, seconds: F64) -> ComparisonStep {
  @readings.push(reading)
  @repetitions += reading.repetitions
  @seconds = seconds
  if @readings.size % 2 == 1 {
    return if @seconds < @options.budget.seconds { @request() } else { :done(@give_up(:seconds)) }
  }

  last = @pair_at(@pair_count() - 1)
  factors = PerVersion<Count> {
    baseline: growth(last.baseline, @options) else 1,
    candidate: growth(last.candidate, @options) else 1,
  }

  if factors.baseline == 1 and factors.candidate == 1 { return @decide() }

  // As in a single run, a short reading starts everything over, however late it comes.
  @discarded = @pair_count()
  @looks = Looks.new(@options)
  expected_seconds =
    last.baseline.total * F64(factors.baseline) + last.candidate.total * F64(factors.candidate)

  if @limit_for_pair(factors, expected_seconds) is some(limit) { return :done(@give_up(limit)) }
  @batches = PerVersion {
    baseline: @batches.baseline * factors.baseline,
    candidate: @batches.candidate * factors.candidate,
  }

  @request()
}

// Decides what follows a whole number of pairs.
fn Pairing.decide(edit self) -> ComparisonStep {
  // The budget is tested first, so a comparison only settles with room for another pair.
  unchanged = PerVersion<Count> { baseline: 1, candidate: 1 }
  if @limit_for_pair(unchanged, 0.0) is some(limit) { return :done(@give_up(limit)) }
  usable = @pair_count() - @discarded
  if usable < @looks.next { return @request() }

  Assessment { tally, status } = @assessment()
  estimate = @looks.confirm(usable, status) else return @request()
  :done(@report(:settled(estimate), tally))
}

fn Pairing.request(self) -> ComparisonStep {
  version = version_of(@readings.size)
  :run(version, @batches.of(version))
}

// The limit, if any, that rules out a pair whose batches have grown by `factors`.
fn Pairing.limit_for_pair(self, factors: PerVersion<Count>, expected_seconds: F64) -> Limit? {
  budget = @options.budget
  if @readings.size > budget.readings - 2 { return :readings }

  var left = budget.repetitions - @repetitions
  if @batches.baseline > left / factors.baseline { return :repetitions }
  left -= @batches.baseline * factors.baseline
  if @batches.candidate > left / factors.candidate { return :repetitions }
  if @seconds + expected_seconds < budget.seconds { none } else { :seconds }
}

fn Pairing.give_up(self, limit: Limit) -> ComparisonReport {
  Assessment { tally, status } = @assessment()
  @report(status.outcome_at(limit), tally)
}

fn Pairing.assessment(self) -> Assessment {
  pairs = @pairs_from(@discarded)
  if pairs.is_empty() { return nothing_to_assess(@discarded) }

  is_half_spent = @options.budget.is_half_spent(@readings.size, @repetitions, @seconds)
  Assessment { tally, status } = match @options.goal {
    :relative(_) => assess_ratio(pairs, @options, @batches, is_half_spent)
    :absolute(_) => assess_difference(pairs, @options, @batches, is_half_spent)
  }

  Assessment { tally: tally.after_warm_up(@discarded), status }
}

fn Pairing.pair_count(self) -> Size { @readings.size / 2 }

fn Pairing.pair_at(self, pair: Size) -> PerVersion<Reading> {
  require pair < @pair_count()

  (first, second) = (@readings[2 * pair], @readings[2 * pair + 1])
  match version_of(2 * pair) {
    :baseline => PerVersion { baseline: first, candidate: second }
    :candidate => PerVersion { baseline: second, candidate: first }
  }
}

fn Pairing.pairs_from(self, first: Size) -> List<Pair> {
  require first <= @pair_count()

  List.filled_by(@pair_count() - first, at => {
    PerVersion { baseline, candidate } = @pair_at(first + at)
    PerVersion { baseline: baseline.per_repetition(), candidate: candidate.per_repetition() }
  })
}

fn Pairing.report(self, outcome: Outcome, tally: Tally) -> ComparisonReport {
  is_ratio = @options.goal is :relative(_)
  rest = @pairs_from(tally.warm_up)
  ComparisonReport {
    outcome,
    is_ratio,
    pairs: tally,
    has_lone_reading: @readings.size % 2 == 1,
    source: @options.source,
    rough_result: rough_result_of(rest, is_ratio),
    kept_means: if tally.kept == 0 { none } else { some(means_of(rest[..tally.kept])) },
    batches: @batches,
    repetitions: @repetitions,
    seconds: @seconds,
  }
}

fn rough_result_of(pairs: [Pair], is_ratio: Bool) -> F64? {
  if pairs.is_empty() { return none }
  means = means_of(pairs)
  if is_ratio { ratio_of(means) } else { means.candidate - means.baseline }
}

// Does a whole comparison. Each function is given a number of repetitions, and returns their total.
pub fn compare<E>(
  options: Options,
  baseline: fn(Int) -> F64 fails E,
  candidate: fn(Int) -> F64 fails E,
) -> ComparisonReport fails E | Refusal {
  var comparison = Comparison.new(options)
  loop {
    match comparison.next {
      :run(:baseline, repetitions) => comparison.record(baseline(repetitions))
      :run(:candidate, repetitions) => comparison.record(candidate(repetitions))
      :done(report) => return report
    }
  }
}
