// Puts a comparison's readings in pairs, and judges those by their differences.
part of settle

pub type Version = baseline | candidate

// One of something for each version.
pub data PerVersion<T> { baseline: T, candidate: T }

pub fn PerVersion.of<T: Copy>(self, version: Version) -> T {
  claim identical(result, if version is :baseline { @baseline } else { @candidate })

  match version {
    :baseline => @baseline
    :candidate => @candidate
  }
}

// The results per repetition of one batch of each version.
type Pair = PerVersion<F64>

// The repetitions in a batch of each version.
type Batches = PerVersion<Count>

// The version that a comparison's reading is of, counting from 0. The order alternates from pair to
// pair, so that neither version gains from going first, or from a steady change of speed.
pub fn version_of(reading: Size) -> Version {
  claim (result is :baseline) == (reading % 2 == reading / 2 % 2)

  if reading % 4 is 0 | 3 { :baseline } else { :candidate }
}

fn pair_at(readings: [Reading], pair: Size) -> PerVersion<Reading> {
  require pair < readings.size / 2

  (first, second) = (readings[2 * pair], readings[2 * pair + 1])
  match version_of(2 * pair) {
    :baseline => PerVersion { baseline: first, candidate: second }
    :candidate => PerVersion { baseline: second, candidate: first }
  }
}

// How many whole pairs there are.
fn Ledger.pair_count(self) -> Size { @readings.size / 2 }

// The statistics need finite values, so a difference that overflows is the largest one. No interval
// that keeps such a pair is finite.
fn difference_of(pair: Pair) -> F64 {
  (pair.candidate - pair.baseline).clamp(-F64.max_value(), F64.max_value())
}

fn differences(pairs: [Pair]) -> List<F64> { pairs.map(pair => difference_of(pair)) }
fn baselines(pairs: [Pair]) -> List<F64> { pairs.map(pair => pair.baseline) }
fn candidates(pairs: [Pair]) -> List<F64> { pairs.map(pair => pair.candidate) }

// The rules that an assessment of `pairs` has to meet, whatever its goal.
spec fn is_sound(found: Assessment, pairs: [Pair], options: Options) -> Bool {
  found.tally.readings == pairs.size
    and found.status is not :held_back(:unconfirmed(_) | :too_short)
    and if found.status is :on_target(estimate) { is_success(estimate, found.tally, options) }
    and if found.status is :held_back(:too_wide(estimate)) { not estimate.covers_drift }
}

// Whether anything says how far out a result of the kept pairs may be: a timer's tick, the size of
// an event, or that they varied.
spec fn pairs_give_a_scale(kept: [Pair], options: Options) -> Bool {
  options.source is :timer(_) or options.event_size is not none or have_varied(kept)
}

// The rule that a drift interval has to meet. `pairs` are those that follow the warm-up.
spec fn holds_every_pair(
  estimate: Estimate,
  tally: Tally,
  pairs: [Pair],
  options: Options,
) -> Bool {
  match options.goal {
    :relative(_) => holds_every_ratio(estimate, tally, pairs)
    :absolute(_) => holds_every_group(estimate, tally, pairs.map(pair => difference_of(pair)))
  }
}

// Judges the differences as `assess` does one run's values. The tally counts pairs.
fn assess_difference(
  pairs: [Pair],
  options: Options,
  batches: Batches,
  spending: Spending,
) -> Assessment {
  require not pairs.is_empty() and options.goal is :absolute(_)

  claim is_sound(result, pairs, options)
  claim if result.status is :on_target(_) | :held_back(:too_wide(_)) {
    pairs_give_a_scale(pairs[result.tally.warm_up..][..result.tally.kept], options)
  }

  claim if result.status is :on_target(estimate) and estimate.covers_drift {
    spending.allows_drift(pairs.size - result.tally.warm_up)
      and holds_every_group(estimate, result.tally, differences(pairs[result.tally.warm_up..]))
  }

  found = examine(differences(pairs), options)
  judge_pairs(found, pairs, options, spending, kept => difference_margin(kept, batches, options))
}

// What a difference has to allow for both timers' rounding, and for missed events.
fn difference_margin(kept: [Pair], batches: Batches, options: Options) -> F64 {
  if kept.any(pair => not (pair.candidate - pair.baseline).is_finite()) { return F64.infinity() }

  // Only a simulation's events depend on the batch, and its two batches are the same size.
  rounding_error(batches.baseline, options)
    + rounding_error(batches.candidate, options)
    + rare_event_error(differences(kept), batches.baseline, options)
}

// What the findings about `pairs` come to, with either goal. `margin` says how much wider an
// interval of the kept pairs has to be, for what their groups can't show.
fn judge_pairs(
  found: Findings,
  pairs: [Pair],
  options: Options,
  spending: Spending,
  margin: pure fn([Pair]) -> F64,
) -> Assessment {
  require found.tally.readings == pairs.size

  tally = found.tally
  kept = pairs[tally.warm_up..][..tally.kept]

  // The tests can find movement in the rounding of floats, which mustn't hide that nothing varied.
  if options.needs_variety() and is_only_rounding(found, pairs, options.goal) {
    is_too_few = pairs.size < options.min_readings
    return held_back_by(if is_too_few { :too_few_readings } else { :never_varied }, tally)
  }

  status = found.status(options, spending, estimate => {
    if options.needs_variety() and never_varied(kept) { return :held_back(:never_varied) }
    against_goal(estimate.widened(margin(kept)), options.goal)
  })

  Assessment { tally, status }
}
