// Decides whether a simulation's pairs ever varied. With shared random numbers, both versions can
// vary alike until an event tells them apart.
part of settle

// Numbers that differ by less than this share may only differ in how the floats were rounded.
const float_noise = 1e-12

fn never_varied(kept: [Pair]) -> Bool {
  is_constant(baselines(kept))
    or is_constant(candidates(kept))
    or has_fixed_amount(kept)
    or has_fixed_factor(kept)
}

// The tests of a result that's fixed can still find a shift, a correlation or a long warm-up in how
// its floats were rounded. This gives such `pairs` the status that exact ones would get.
fn without_rounding(found: Assessment, pairs: [Pair], options: Options) -> Status {
  require found.tally.readings == pairs.size

  Assessment { tally, status } = found
  if not options.needs_variety() { return status }
  rest = pairs[tally.warm_up..]
  moved = match status {
    :shifting(_) | :held_back(:still_correlated) => rest
    :held_back(:long_warm_up) => pairs
    else => return status
  }

  is_fixed = match options.goal {
    :relative(_) => has_fixed_factor(moved)
    :absolute(_) => has_fixed_amount(moved)
  }

  if not is_fixed or not never_varied(rest[..tally.kept]) { return status }
  :held_back(if pairs.size < options.min_readings { :too_few_readings } else { :never_varied })
}

// Whether each candidate is its baseline plus the same amount, to within a `float_noise` of the
// largest reading. If any amount fits, the one halfway between the farthest differences does.
fn has_fixed_amount(pairs: [Pair]) -> Bool {
  Spread { lowest, highest } = groups.spread_of(differences(pairs))
  lowest == highest or highest - lowest <= 2.0 * float_noise * largest_reading(pairs)
}

// Whether each candidate is its baseline times the same factor, to within a `float_noise` of the
// largest reading. Each pair allows a range of factors, which is wide if its baseline is small.
// Some baseline has to differ from 0.
fn has_fixed_factor(pairs: [Pair]) -> Bool {
  // In these units no reading is above 1, so the factor fits in a float.
  (baseline_unit, candidate_unit) = (series.largest(baselines(pairs)), largest_reading(pairs))
  var lowest = -F64.infinity(), highest = F64.infinity()
  for pair in pairs {
    (baseline, candidate) = (pair.baseline / baseline_unit, pair.candidate / candidate_unit)
    if baseline == 0.0 {
      if candidate.abs() > float_noise { return false }
    } else {
      (one, other) = ((candidate - float_noise) / baseline, (candidate + float_noise) / baseline)
      (lowest, highest) = (max(lowest, min(one, other)), min(highest, max(one, other)))
      if lowest > highest { return false }
    }
  }

  true
}

fn largest_reading(pairs: [Pair]) -> F64 {
  max(series.largest(baselines(pairs)), series.largest(candidates(pairs)))
}
