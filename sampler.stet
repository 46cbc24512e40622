// The calls that measure one piece of work. They ask for batches.
part of settle

// `:run` holds the number of repetitions to run next.
pub type Step = run(Count) | done(Report)

// One run. Do what `next` says, and pass each batch's result to `record`.
pub type Sampler { progress: Progress, pub readonly next: Step }
  claim @progress.allows(@next)

pub fn Sampler.new(options: Options) -> Sampler {
  claim never panics
  claim result.readings().is_empty() and identical(result.progress.ledger.options, options)
  claim result.progress.ledger.seconds == 0.0 and result.progress.batch == options.first_batch

  var progress = Progress {
    ledger: Ledger { options },
    batch: options.first_batch,
    attempt: Attempt.new(options),
  }

  next = progress.decide()
  Sampler { progress, next }
}

// Every reading so far, in order. A report's tally says what became of each.
pub fn Sampler.readings(self) -> [Reading] { @progress.ledger.readings }

// Records the result of the batch that `next` asked for, added up over its repetitions. A timer's
// reading is charged to the budget's seconds. So is `extra_seconds`, which is for any other time
// that the batch took, such as its setup, or all of a simulation's.
//
// A reading that `is_disturbed` is charged like any other, but is never kept. Only mark one for a
// cause that you saw, and never for its size, since that would hide real rare events.
pub fn Sampler.record(edit self, total: F64, extra_seconds: F64 = 0.0, is_disturbed: Bool = false)
    fails Refusal {
  spec is_timed = (old @progress).ledger.options.source is :timer(_)

  claim fails
    == (old @next is :done(_)
      or not total.is_finite()
      or not extra_seconds.is_finite()
      or extra_seconds < 0.0
      or (is_timed and total < 0.0))

  claim never panics
  claim if fails { identical(self, old self) }
  claim identical(@progress.ledger.options, old @progress.ledger.options)
  claim if succeeds and old @next is :run(repetitions) {
    @progress.ledger.follows(
      old @progress.ledger,
      Reading { repetitions, total, is_disturbed },
      extra_seconds,
    )
  }

  // A disturbed reading brings no look nearer, grows no batch, and starts nothing over.
  claim if is_disturbed {
    @progress.attempt.usable == old @progress.attempt.usable
      and @progress.batch == old @progress.batch
      and @progress.attempt.discarded == old @progress.attempt.discarded
  }

  // Every interval is worked out for the confidence that was asked for.
  claim before student.critical_value(confidence, _) {
    identical(confidence, old @progress.ledger.options.confidence)
  }

  :run(repetitions) = @next else fail :already_done
  entry = Entry { reading: Reading { repetitions, total, is_disturbed }, extra_seconds }
  entry.check(@progress.ledger.options.source)
  @next = @progress.add(entry)
}

// Does a whole run. `run_batch` is given a number of repetitions, and returns their total.
pub fn measure<E>(options: Options, run_batch: fn(Int) -> F64 fails E) -> Report fails E | Refusal {
  spec budget = options.budget

  claim terminates
  claim before Sampler.new(given) { identical(given, options) }

  // Each batch has the size that the sampler asked for, and its total is recorded once, unchanged.
  claim call_batch.calls.size <= budget.readings
  claim if succeeds { result.tally.readings == call_batch.calls.size }
  claim before Sampler.record(sampler, total, extra_seconds, is_disturbed) {
    last call_batch(repetitions) returned measured
      and sampler.next is :run(asked)
      and repetitions == asked
      and identical(total, measured)
      and extra_seconds == 0.0
      and not is_disturbed
  }

  // A settled run meets the caller's own options, and has some of each limit to spare.
  claim if succeeds and result.outcome is :settled(estimate) {
    is_success(estimate, result.tally, options)
      and result.tally.readings < budget.readings
      and result.repetitions < budget.repetitions
      and result.seconds < budget.seconds
  }

  var sampler = Sampler.new(options)

  // A proof about a caller, such as `replay`, can match this with its own count of the batches.
  spec var batches = 0
  loop {
    decreases sampler.progress.ledger.options.budget.readings - sampler.readings().size
    invariant batches == sampler.readings().size
    invariant call_batch.calls.size == sampler.readings().size
    invariant every reading in sampler.readings() { not reading.is_disturbed }

    spec batches += 1
    match sampler.next {
      :run(repetitions) => sampler.record(call_batch(repetitions, run_batch))
      :done(report) => return report
    }
  }
}

// A claim can't name the calls of a parameter, so every batch is run through this.
fn call_batch<E>(repetitions: Count, run_batch: fn(Int) -> F64 fails E) -> F64 fails E {
  run_batch(repetitions)
}
