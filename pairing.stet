// Takes a comparison from one reading to the next, and decides when to stop.
part of settle

type Pairing {
  // Its readings are in the order that they were run. If they're odd in number, a pair is under
  // way.
  ledger: Ledger,
  batches: Batches,
  attempt: Attempt,
}
  claim 2 * @attempt.discarded <= @ledger.readings.size
  claim @attempt.usable
    == usable_pairs(@ledger.readings, @attempt.discarded, @ledger.readings.size / 2).size
  claim @attempt.waits_for(@ledger.options.min_readings)
  claim every at in 2 * @attempt.discarded..@ledger.readings.size {
    @ledger.readings[at].repetitions == @batches.of(version_of(at))
  }

  claim every at in 2 * @attempt.discarded..@ledger.readings.size / 2 * 2 {
    @ledger.readings[at].is_disturbed or dwarfs_resolution(@ledger.readings[at], @ledger.options)
  }

fn Pairing.add(edit self, entry: Entry) -> ComparisonStep {
  proved require entry.reading.repetitions == @batches.of(version_of(@ledger.readings.size))
  proved require @can_finish_pair() and @attempt.usable < @attempt.next_look

  claim @allows(result)

  @ledger.add(entry)
  if @ledger.readings.size % 2 == 1 {
    return if @ledger.has_seconds() { @request() } else { :done(@give_up(:seconds)) }
  }

  // As in a single run, a short reading starts everything over, however late it comes.
  last = @ledger.pair_count() - 1
  if grown_sizes(pair_at(@ledger.readings, last), @batches, @ledger.options) is some(sizes) {
    @attempt.start_over(@ledger.pair_count(), @ledger.options)
    return @grow_to(sizes)
  }

  if not is_left_out(@ledger.readings, last) { @attempt.usable += 1 }
  @decide()
}

// Decides what follows a whole number of pairs.
fn Pairing.decide(edit self) -> ComparisonStep {
  proved require @ledger.readings.size % 2 == 0

  claim if old @attempt.usable < old @attempt.next_look { identical(self, old self) }
  claim @allows(result)

  // The budget is tested first, so a comparison only settles with room for another pair.
  cost = Cost { readings: 2, repetitions: Wanted(@batches.baseline) + @batches.candidate }
  if @ledger.limit_against(cost) is some(limit) { return :done(@give_up(limit)) }
  if @attempt.is_look_due() { @look() } else { @request() }
}

// Judges the pairs so far. The comparison then starts over with matched sizes, goes on or settles.
fn Pairing.look(edit self) -> ComparisonStep {
  proved require @ledger.readings.size % 2 == 0 and @can_finish_pair()
  proved require @attempt.usable >= @attempt.next_look

  claim @allows(result)

  Assessment { tally, status } = @assessment()
  if @matched_sizes(tally) is some(sizes) {
    @attempt.start_over(@ledger.pair_count(), @ledger.options)
    return @grow_to(sizes)
  }

  estimate = @attempt.confirm(status) else return @request()
  :done(@report(:settled(estimate), tally))
}

// Asks for a pair of these sizes, unless it wouldn't fit the budget. Every pair so far has to be
// discarded already, since it has the old sizes.
fn Pairing.grow_to(edit self, sizes: PerVersion<Wanted>) -> ComparisonStep {
  proved require @ledger.readings.size == 2 * @attempt.discarded and @attempt.discarded > 0
  proved require sizes.baseline >= 1 and sizes.candidate >= 1

  claim @allows(result)

  cost = @ledger.cost_of_grown_pair(sizes)
  if @ledger.limit_against(cost) is some(limit) { return :done(@give_up(limit)) }
  @batches = PerVersion { baseline: Count(sizes.baseline), candidate: Count(sizes.candidate) }
  @request()
}

fn Pairing.request(self) -> ComparisonStep {
  version = version_of(@ledger.readings.size)
  :run(version, @batches.of(version))
}

fn Pairing.give_up(self, limit: Limit) -> ComparisonReport {
  claim @is_counted_in(result)
  claim @supports_interval(result.outcome, result.pairs, @usable_from(result.pairs.warm_up))
  claim if @attempt.usable == 0 { result.pairs.kept == 0 }
  claim result.outcome is :kept_shifting(named, _) | :out_of_budget(named, _) and named == limit
  claim (result.outcome is :out_of_budget(_, :too_short))
    == (0 < @attempt.discarded and @attempt.discarded == @ledger.readings.size / 2)

  Assessment { tally, status } = @assessment()
  @report(status.outcome_at(limit), tally)
}

// Judges the usable pairs, and counts only those.
fn Pairing.assessment(self) -> Assessment {
  claim result.tally.readings == @attempt.usable
  claim if result.status is :on_target(estimate) {
    is_success(estimate, result.tally, @ledger.options)
  }

  claim if result.status is :on_target(estimate)
      | :held_back(:too_wide(estimate) | :unconfirmed(estimate)) {
    @supports(estimate, result.tally, @usable_from(@attempt.discarded)[result.tally.warm_up..])
  }

  claim (result.status is :held_back(:too_short))
    == (0 < @attempt.discarded and @attempt.discarded == @ledger.readings.size / 2)

  pairs = @ledger.pairs_from(@attempt.discarded)
  if pairs.is_empty() {
    return nothing_to_assess(@attempt.discarded, @ledger.pair_count())
  }

  repetitions_each = u64(@batches.baseline) + u64(@batches.candidate)
  spending = @ledger.spending(2, repetitions_each, @ledger.pair_charges_from(@attempt.discarded))
  match @ledger.options.goal {
    :relative(_) => assess_ratio(pairs, @ledger.options, @batches, spending)
    :absolute(_) => assess_difference(pairs, @ledger.options, @batches, spending)
  }
}
