// Decides when a comparison's batches have to grow, and what the grown pair should cost.
part of settle

// The sizes that the next pair needs, if either reading of this one was too short for the timer.
fn grown_sizes(
  pair: PerVersion<Reading>,
  batches: Batches,
  options: Options,
) -> PerVersion<Wanted>? {
  baseline_factor = growth(pair.baseline, options) else 1
  candidate_factor = growth(pair.candidate, options) else 1
  if baseline_factor == 1 and candidate_factor == 1 { return none }
  PerVersion {
    baseline: Wanted(batches.baseline) * baseline_factor,
    candidate: Wanted(batches.candidate) * candidate_factor,
  }
}

// The sizes that the next pair needs, if a look has found that they may not differ.
fn Pairing.matched_sizes(self, usable_tally: Tally) -> PerVersion<Wanted>? {
  proved require usable_tally.readings == @attempt.usable

  if @batches.baseline == @batches.candidate { return none }
  means = try @kept_means(usable_tally)
  if are_far_apart(means) { return none }
  larger = max(@batches.baseline, @batches.candidate)
  PerVersion { baseline: larger, candidate: larger }
}

// Closer means need the same batch size, or a batch's fixed cost could decide the verdict.
fn are_far_apart(means: Pair) -> Bool {
  means.baseline > 2.0 * means.candidate or means.candidate > 2.0 * means.baseline
}

// What a pair of these sizes should spend, going by the last pair.
fn Ledger.cost_of_grown_pair(self, sizes: PerVersion<Wanted>) -> Cost {
  require @readings.size >= 2

  last = @readings.size - 1
  seconds = @expected_seconds(last - 1, sizes) + @expected_seconds(last, sizes)
  Cost { readings: 2, repetitions: sizes.baseline + sizes.candidate, seconds }
}

// How long the version whose last reading is `at` should take in a pair of these sizes. A disturbed
// reading says nothing about that.
fn Ledger.expected_seconds(self, at: Size, sizes: PerVersion<Wanted>) -> F64 {
  require at < @readings.size

  reading = @readings[at]
  if reading.is_disturbed { return 0.0 }
  size = F64(sizes.of(version_of(at)))
  reading.total * (size / F64(reading.repetitions))
    + @extra_rate(at, earlier_of_its_version(at)) * size
}

// The order alternates, so a reading's version had the other place in the pair before.
fn earlier_of_its_version(reading: Size) -> Size? {
  if reading < 2 { return none }
  if reading % 2 == 0 { reading - 1 } else { reading - 3 }
}
