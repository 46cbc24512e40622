// How a comparison ended.
part of settle

// Where the candidate stands against the baseline. With a timer, lower is faster.
pub type Verdict =
  | lower
  | higher
  | no_difference_shows  // The interval holds a tie, which doesn't mean that they're equal.

pub data ComparisonReport {
  // Its figures are the candidate's mean over the baseline's if `is_ratio`, or else minus it.
  outcome: Outcome,
  is_ratio: Bool,
  // This counts pairs. If the seconds ran out in mid-pair, a lone reading follows them.
  pairs: Tally,
  has_lone_reading: Bool,
  // The readings that were marked as disturbed, counting from 0 in the order that they were run.
  disturbed: List<Size>,
  source: Source,
  // The ratio or difference of the pairs after the warm-up that aren't left out for a mark, if they
  // have one. Nothing is known about how far out it is.
  rough_result: F64?,
  // Each version's mean for one repetition, if any pairs were kept.
  kept_means: PerVersion<F64>?,
  // The repetitions in each version's kept readings.
  batches: PerVersion<Count>,
  // These are for both versions, including their warm-up.
  repetitions: Int,
  seconds: F64,
}

// Returns none unless the comparison settled.
pub fn ComparisonReport.verdict(self) -> Verdict? {
  claim (result is not none) == (@outcome is :settled(_))
  claim if @outcome is :settled(estimate) {
    even = if @is_ratio { 1.0 } else { 0.0 }
    (result is some(:lower)) == (estimate.mean + estimate.half_width < even)
      and if result is some(:higher) { estimate.mean - estimate.half_width > even }
      and if result is some(:no_difference_shows) { not estimate.mean - estimate.half_width > even }
  }

  :settled(estimate) = @outcome else return none
  tie = if @is_ratio { 1.0 } else { 0.0 }
  if estimate.high() < tie {
    :lower
  } else if estimate.low() > tie {
    :higher
  } else {
    :no_difference_shows
  }
}

// How many batches were run, of both versions.
pub fn ComparisonReport.readings(self) -> Int {
  2 * @pairs.readings + if @has_lone_reading { 1 } else { 0 }
}

// What became of a reading, counting from 0 in the order that they were run. It's none if there was
// no such reading.
pub fn ComparisonReport.role(self, reading: Int) -> Role? {
  claim (result is none) == (reading < 0 or reading >= @readings())
  claim (result is some(:warm_up)) == (0 <= reading < 2 * @pairs.warm_up)
  claim (result is some(:kept))
    == (2 * @pairs.warm_up <= reading < 2 * @pairs.kept_end() and not @pairs.gaps.has(reading / 2))

  if reading < 0 or reading >= @readings() { return none }
  @pairs.role(reading / 2) else some(:left_over)
}

pub proof fn a_pair_is_never_split(report: ComparisonReport, pair: Size) {
  require pair < report.pairs.readings

  claim report.role(2 * pair) == report.role(2 * pair + 1)
}

// `usable_tally` counts the usable pairs since the comparison last started over.
fn Pairing.report(self, outcome: Outcome, usable_tally: Tally) -> ComparisonReport {
  proved require usable_tally.readings == @attempt.usable

  claim @is_counted_in(result) and identical(result.outcome, outcome)
  claim result.pairs.groups == usable_tally.groups
    and result.pairs.group_size == usable_tally.group_size
  claim identical(
    @usable_from(result.pairs.warm_up),
    @usable_from(@attempt.discarded)[usable_tally.warm_up..],
  )
  claim identical(result.kept_means, @kept_means(usable_tally))

  left_out = List.filled_by(@ledger.pair_count(), at => is_left_out(@ledger.readings, at))
  proof usable_pairs_count(@ledger.readings, left_out, @attempt.discarded, left_out.size)
  tally = usable_tally.in_run(@attempt.discarded, left_out)
  proof usable_pairs_count(@ledger.readings, left_out, @attempt.discarded, tally.warm_up)
  proof usable_pairs_split(@ledger.readings, @attempt.discarded, tally.warm_up, left_out.size)
  is_ratio = @ledger.options.goal is :relative(_)
  ComparisonReport {
    outcome,
    is_ratio,
    pairs: tally,
    has_lone_reading: @ledger.readings.size % 2 == 1,
    disturbed: disturbed_positions(@ledger.readings),
    source: @ledger.options.source,
    rough_result: rough_result_of(@ledger.pairs_from(tally.warm_up), is_ratio),
    kept_means: @kept_means(usable_tally),
    batches: @batches,
    repetitions: @ledger.repetitions,
    seconds: @ledger.seconds,
  }
}

// Each version's mean over the pairs that are kept.
fn Pairing.kept_means(self, usable_tally: Tally) -> Pair? {
  proved require usable_tally.readings == @attempt.usable

  if usable_tally.kept == 0 { return none }
  means_of(@ledger.pairs_from(@attempt.discarded)[usable_tally.warm_up..][..usable_tally.kept])
}

fn rough_result_of(pairs: [Pair], is_ratio: Bool) -> F64? {
  if pairs.is_empty() { return none }
  means = means_of(pairs)
  if is_ratio { ratio_of(means) } else { means.candidate - means.baseline }
}
