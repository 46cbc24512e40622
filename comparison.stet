// The calls that compare two versions. They ask for pairs of batches, one of each version.
part of settle

// `:run` holds the version to run next, and its number of repetitions.
pub type ComparisonStep = run(Version, Count) | done(ComparisonReport)

// One comparison. Do what `next` says, and pass each batch's result to `record`.
pub type Comparison { progress: Pairing, pub readonly next: ComparisonStep }
  claim @progress.allows(@next)

pub fn Comparison.new(options: Options) -> Comparison {
  claim never panics
  claim result.readings().is_empty() and identical(result.progress.ledger.options, options)
  claim result.progress.ledger.seconds == 0.0

  batches = PerVersion { baseline: options.first_batch, candidate: options.first_batch }
  var progress = Pairing { ledger: Ledger { options }, batches, attempt: Attempt.new(options) }
  next = progress.decide()
  Comparison { progress, next }
}

// Every reading so far, in order. `version_of` says whose each is, and a report what became of it.
pub fn Comparison.readings(self) -> [Reading] { @progress.ledger.readings }

// Records the result of the batch that `next` asked for, as `Sampler.record` does. If a reading
// `is_disturbed`, the other one of its pair isn't kept either. Nor is the pair that follows an odd
// number of disturbed ones, so that the kept pairs still alternate in order.
pub fn Comparison.record(
  edit self,
  total: F64,
  extra_seconds: F64 = 0.0,
  is_disturbed: Bool = false,
) fails Refusal {
  spec is_timed = (old @progress).ledger.options.source is :timer(_)

  claim fails
    == (old @next is :done(_)
      or not total.is_finite()
      or not extra_seconds.is_finite()
      or extra_seconds < 0.0
      or (is_timed and total < 0.0))

  claim never panics
  claim if fails { identical(self, old self) }
  claim identical(@progress.ledger.options, old @progress.ledger.options)
  claim if succeeds and old @next is :run(_, repetitions) {
    @progress.ledger.follows(
      old @progress.ledger,
      Reading { repetitions, total, is_disturbed },
      extra_seconds,
    )
  }

  // A disturbed reading brings no look nearer, and its own version's batch doesn't grow.
  claim if is_disturbed and old @next is :run(version, _) {
    @progress.attempt.usable <= old @progress.attempt.usable
      and @progress.batches.of(version) == (old @progress.batches).of(version)
  }

  :run(_, repetitions) = @next else fail :already_done
  entry = Entry { reading: Reading { repetitions, total, is_disturbed }, extra_seconds }
  entry.check(@progress.ledger.options.source)
  @next = @progress.add(entry)
}

// Does a whole comparison. Each function is given a number of repetitions, and returns their total.
pub fn compare<E>(
  options: Options,
  baseline: fn(Int) -> F64 fails E,
  candidate: fn(Int) -> F64 fails E,
) -> ComparisonReport fails E | Refusal {
  spec budget = options.budget

  claim terminates
  claim before Comparison.new(given) { identical(given, options) }
  claim call_batch.calls.size <= budget.readings
  claim if succeeds { result.readings() == call_batch.calls.size }
  claim if succeeds { result.repetitions <= budget.repetitions }

  // Each batch has the size that was asked for, and its total is recorded once, unchanged.
  claim before Comparison.record(comparison, total, extra_seconds, is_disturbed) {
    last call_batch(repetitions) returned measured
      and comparison.next is :run(_, asked)
      and repetitions == asked
      and identical(total, measured)
      and extra_seconds == 0.0
      and not is_disturbed
  }

  claim if succeeds and result.outcome is :settled(estimate) {
    is_success(estimate, result.pairs, options)
      and result.readings() + 2 <= budget.readings
      and result.seconds < budget.seconds
  }

  var comparison = Comparison.new(options)
  loop {
    decreases comparison.progress.ledger.options.budget.readings - comparison.readings().size
    invariant call_batch.calls.size == comparison.readings().size
    invariant every reading in comparison.readings() { not reading.is_disturbed }

    match comparison.next {
      :run(:baseline, repetitions) => comparison.record(call_batch(repetitions, baseline))
      :run(:candidate, repetitions) => comparison.record(call_batch(repetitions, candidate))
      :done(report) => return report
    }
  }
}
