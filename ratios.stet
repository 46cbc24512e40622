// Judges a comparison's pairs by the ratio of their means.
part of settle

// The rule that a ratio's drift interval has to meet. `pairs` are those that follow the warm-up.
spec fn holds_every_ratio(estimate: Estimate, tally: Tally, pairs: [Pair]) -> Bool {
  size = tally.group_size
  size >= 4
    and are_ratios_within(pairs[..tally.kept], size, tally.groups, estimate.low(), estimate.high())
}

// Whether each of the first `count` groups of `size` pairs has a ratio from `low` to `high`.
spec fn are_ratios_within(pairs: [Pair], size: Int, count: Int, low: F64, high: F64) -> Bool {
  every group in 0..count {
    baseline = groups.mean_of(pairs.map(pair => pair.baseline), size, group)
    candidate = groups.mean_of(pairs.map(pair => pair.candidate), size, group)
    baseline > 0.0 and low <= candidate / baseline <= high
  }
}

// Judges the candidate's mean over the baseline's. The tally counts pairs.
fn assess_ratio(
  pairs: [Pair],
  options: Options,
  batches: Batches,
  spending: Spending,
) -> Assessment {
  require not pairs.is_empty()

  claim is_sound(result, pairs, options)
  claim if result.status is :on_target(_) | :held_back(:too_wide(_)) {
    pairs_give_a_scale(pairs[result.tally.warm_up..][..result.tally.kept], options)
  }

  claim if result.status is :on_target(estimate) and estimate.covers_drift {
    spending.allows_drift(pairs.size - result.tally.warm_up)
      and holds_every_ratio(estimate, result.tally, pairs[result.tally.warm_up..])
  }

  start = ratio_warm_up(pairs, batches, options)
  rest = pairs[start.size..]
  merged = groups.merge(residuals(rest, means_of(rest)), options.min_groups, options.confidence)
    else return held_back_by(:too_few_readings, tally_of(pairs.size, start.size))

  tally = tally_of(pairs.size, start.size, merged.count, merged.size)
  kept = rest[..tally.kept]
  means = means_of(kept)
  if not has_sure_ratio(kept, means, batches, options) {
    is_too_few = merged.finding is :too_few or pairs.size < options.min_readings
    return held_back_by(if is_too_few { :too_few_readings } else { :mean_not_positive }, tally)
  }

  pattern = ratio_pattern(merged, kept, means, batches, options)
  found = Findings { tally, is_warm: start.is_over, pattern }
  judge_pairs(found, pairs, options, spending, _ => ratio_margin(kept, means, batches, options))
}

// Whether the `kept` pairs' means have a ratio, with no doubt about either one's sign.
fn has_sure_ratio(kept: [Pair], means: Pair, batches: Batches, options: Options) -> Bool {
  require kept.size >= options.min_groups

  is_sign_sure(baselines(kept), means.baseline, batches.baseline, options)
    and is_sign_sure(candidates(kept), means.candidate, batches.candidate, options)
    and ratio_of(means) is not none
}

// How the ratio of the `kept` pairs' `means` behaves, given what was found in the `merged` groups
// of their residuals.
fn ratio_pattern(
  merged: groups.Groups,
  kept: [Pair],
  means: Pair,
  batches: Batches,
  options: Options,
) -> Pattern {
  require kept.size == merged.size * merged.count and kept.size >= options.min_groups

  if merged.finding is :too_few { return :untested }
  ratio = quotient_of(means)
  if merged.finding is :shifting | :correlated {
    (spread, has_every_group) = ratio_spread(kept, merged.size, merged.count, ratio)
    is_shift = merged.finding is :shifting
    movement = Movement { is_shift, mean: ratio, spread, has_every_group }
    if not is_flat(movement, merged.size, blur(means, batches, options)) {
      return :moving(movement)
    }
  }

  // The residuals that chose the groups won't do for the interval, since left-over pairs had a part
  // in their means.
  half_width = ratio * ratio_error(kept, means, merged.size, options)
  :steady(Estimate { mean: ratio, half_width })
}

// A change of speed leaves a trace in the residuals, which the tests see if there's no noise. If
// every group's ratio is within the `share` that rounding can move it, the interval covers that
// anyway.
fn is_flat(ratios: Movement, group_size: Size, share: F64) -> Bool {
  reach = max(ratios.spread.highest - ratios.mean, ratios.mean - ratios.spread.lowest)
  ratios.has_every_group and group_size >= smallest_drift_group and reach <= ratios.mean * share
}

fn means_of(pairs: [Pair]) -> Pair {
  require not pairs.is_empty()

  PerVersion {
    baseline: series.summarize(baselines(pairs)).mean,
    candidate: series.summarize(candidates(pairs)).mean,
  }
}

fn quotient_of(pair: Pair) -> F64 { pair.candidate / pair.baseline }

// Returns none unless both means are above 0. If their ratio doesn't fit in a float, one is as good
// as 0 beside the other.
fn ratio_of(means: Pair) -> F64? {
  ratio = quotient_of(means)
  if means.baseline > 0.0 and ratio > 0.0 and ratio.is_finite() { ratio } else { none }
}

// Whether one version's kept `values` rule out a true mean below 0. Shared random numbers can make
// a ratio precise long before that, and a ratio of two losses would give the opposite verdict.
fn is_sign_sure(values: [F64], mean: F64, batch: Count, options: Options) -> Bool {
  require values.size >= options.min_groups

  if not values.any(value => value < 0.0) { return true }

  // The ratio's groups won't do, since whatever both versions share had no part in choosing them.
  own = groups.merge(values, options.min_groups, options.confidence)
  half_width = match own?.finding {
    some(:independent(found)) => found
    // No size of group can be trusted more than another, so this is the widest of them all.
    else => groups.half_width(values, 1, options.min_groups, options.confidence)
  }

  mean > half_width + rare_event_error(values, batch, options)
}

// How far each pair is from the ratio of `means`, as a share of it. The ratio's error is the error
// in the mean of these (the delta method), and a factor that both versions share doesn't move them
// from 0. The pairs' own ratios won't do, since noise and the order of a pair bias their mean.
// If the means have no ratio, the differences stand in.
fn residuals(pairs: [Pair], means: Pair) -> List<F64> {
  if ratio_of(means) is none { return differences(pairs) }
  pairs.map(pair => pair.candidate / means.candidate - pair.baseline / means.baseline)
}

// Student's half width for the ratio of the `kept` pairs' `means`, as a share of it.
fn ratio_error(kept: [Pair], means: Pair, group_size: Size, options: Options) -> F64 {
  require kept.size >= options.min_groups

  values = residuals(kept, means)
  error = groups.half_width(values, group_size, options.min_groups, options.confidence)

  // Residuals that overflow make it NaN, and then no interval is wide enough.
  if error.is_nan() { return F64.infinity() }
  if error == 0.0 { 0.0 } else { max(error, float_noise) }
}

// The share by which rounding alone can move the ratio of these means.
fn blur(means: Pair, batches: Batches, options: Options) -> F64 {
  max(ratio_rounding(means, batches, options) / quotient_of(means), float_noise)
}

fn ratio_warm_up(pairs: [Pair], batches: Batches, options: Options) -> warm_up.WarmUp {
  require not pairs.is_empty()

  claim result.size <= pairs.size / 2

  // The later half is never warm-up, so its ratio is the one to measure from.
  start = warm_up.find(residuals(pairs, means_of(pairs[pairs.size / 2..])))

  // Residuals shrink while both versions speed up. It's still worth trimming the largest, but they
  // can't say whether a warm-up is over. The pairs' own ratios can, and are taken two pairs at a
  // time to cancel the order.
  couples = List.filled_by(pairs.size / 2, at => midpoint(pairs[2 * at], pairs[2 * at + 1]))
  if couples.is_empty() or couples.any(couple => ratio_of(couple) is none) { return start }
  later = means_of(couples[couples.size / 2..])
  least = blur(later, batches, options)
  own = warm_up.find(couples.map(couple => {
    step = quotient_of(couple).ln() - quotient_of(later).ln()
    if step.abs() <= least { 0.0 } else { step }
  }))

  warm_up.WarmUp { size: max(start.size, 2 * own.size), is_over: own.is_over }
}

// Each is halved first, since their sum could overflow.
fn midpoint(one: Pair, other: Pair) -> Pair {
  PerVersion {
    baseline: one.baseline / 2.0 + other.baseline / 2.0,
    candidate: one.candidate / 2.0 + other.candidate / 2.0,
  }
}

// The lowest and highest ratio among the groups and their whole `ratio`, and whether every group
// has one. A group has none unless its baseline's mean is above 0.
fn ratio_spread(kept: [Pair], size: Count, count: Size, ratio: F64) -> (Spread, Bool) {
  require size * count <= kept.size

  claim if result.1 and not result.0.has_nan() {
    are_ratios_within(kept, size, count, result.0.lowest, result.0.highest)
  }

  baseline_means = groups.first_means(baselines(kept), size, count)
  candidate_means = groups.first_means(candidates(kept), size, count)
  var lowest = ratio, highest = ratio, has_every_ratio = true
  for group in 0..count {
    invariant if has_every_ratio and not lowest.is_nan() and not highest.is_nan() {
      every done in 0..group {
        baseline_means[done] > 0.0
          and lowest <= candidate_means[done] / baseline_means[done] <= highest
      }
    }

    means = PerVersion { baseline: baseline_means[group], candidate: candidate_means[group] }
    if means.baseline > 0.0 {
      (lowest, highest) = (min(lowest, quotient_of(means)), max(highest, quotient_of(means)))
    } else {
      has_every_ratio = false
    }
  }

  (Spread { lowest, highest }, has_every_ratio)
}

// What the ratio of the `kept` pairs' `means` has to allow for both timers' rounding, and for
// missed events.
fn ratio_margin(kept: [Pair], means: Pair, batches: Batches, options: Options) -> F64 {
  ratio = quotient_of(means)

  // A given event may come in either version, and the baseline's counts `ratio` times as much.
  given = max(1.0, ratio) * (given_event(batches.baseline, options) / means.baseline)

  // Pairs are mostly the same if their differences are, or their ratios.
  values = residuals(kept, means)
  departure = max(
    largest_departure(values, differences(kept)),
    largest_departure(values, kept.map(pair => quotient_of(pair))),
  )

  ratio_rounding(means, batches, options)
    + missed_events(max(given, ratio * departure), kept.size, options)
}

// At worst, the candidate was timed a tick short, and the baseline a tick long.
fn ratio_rounding(means: Pair, batches: Batches, options: Options) -> F64 {
  baseline_tick = rounding_error(batches.baseline, options)
  (rounding_error(batches.candidate, options) + quotient_of(means) * baseline_tick)
    / max(means.baseline - baseline_tick, 0.0)
}
