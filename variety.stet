// Decides whether a simulation's pairs ever varied. With shared random numbers, both versions can
// vary alike until an event tells them apart.
part of settle

// Numbers that differ by less than this share may only differ in how the floats were rounded.
const float_noise = 1e-12

// How far from 0 the farthest baseline is, and the farthest reading of either version.
data Largest { baseline: F64, reading: F64 }

// The rule that a simulation's kept pairs have to meet, if there's no event size.
spec fn have_varied(kept: [Pair]) -> Bool {
  opaque

  (any at in 0..kept.size { kept[at].baseline != kept[0].baseline })
    and (any at in 0..kept.size { kept[at].candidate != kept[0].candidate })
    and fit_no_amount(kept)
    and fit_no_factor(kept)
}

// Whether two differences are too far apart for any amount to be within a part in 10^12 of both.
spec fn fit_no_amount(pairs: [Pair]) -> Bool {
  any one in pairs {
    any other in pairs {
      difference_of(one) != difference_of(other)
        and not difference_of(one) - difference_of(other) <= 2e-12 * largest_of(pairs).reading
    }
  }
}

spec fn fit_no_factor(pairs: [Pair]) -> Bool {
  every factor: F64 {
    any pair in pairs { not fits_factor(pair, factor, largest_of(pairs)) }
  }
}

// Whether the candidate is `factor` times the baseline, to within 1e-12, if they're in these
// `units`.
spec fn fits_factor(pair: Pair, factor: F64, units: Largest) -> Bool {
  (baseline, candidate) = (pair.baseline / units.baseline, pair.candidate / units.reading)
  (one, other) = ((candidate - 1e-12) / baseline, (candidate + 1e-12) / baseline)
  if baseline == 0.0 {
    candidate.abs() <= 1e-12
  } else {
    min(one, other) <= factor <= max(one, other)
  }
}

spec fn largest_of(pairs: [Pair]) -> Largest {
  last = pairs.last() else return Largest { baseline: 0.0, reading: 0.0 }
  earlier = largest_of(pairs[..pairs.size - 1])
  Largest {
    baseline: max(earlier.baseline, last.baseline.abs()),
    reading: max(earlier.reading, max(last.baseline.abs(), last.candidate.abs())),
  }
}

fn never_varied(kept: [Pair]) -> Bool {
  claim result or have_varied(kept)

  is_constant(baselines(kept))
    or is_constant(candidates(kept))
    or has_fixed_amount(kept)
    or has_fixed_factor(kept)
}

// Whether the pairs never varied, and the shift, correlation or long warm-up that was `found` is
// only in how their fixed ratio or difference was rounded.
fn is_only_rounding(found: Findings, pairs: [Pair], goal: Goal) -> Bool {
  require found.tally.readings == pairs.size

  rest = pairs[found.tally.warm_up..]
  moved = match found.pattern {
    :moving(_) => rest
    :steady(_) if not found.is_warm => pairs
    :steady(_) | :untested => return false
  }

  is_fixed = match goal {
    :relative(_) => has_fixed_factor(moved)
    :absolute(_) => has_fixed_amount(moved)
  }

  is_fixed and never_varied(rest[..found.tally.kept])
}

// Whether each candidate is its baseline plus the same amount, to within a `float_noise` of the
// largest reading. If any amount fits, the one halfway between the farthest differences does.
fn has_fixed_amount(pairs: [Pair]) -> Bool {
  claim result or pairs.is_empty() or fit_no_amount(pairs)

  Spread { lowest, highest } = groups.spread_of(differences(pairs))
  lowest == highest or highest - lowest <= 2.0 * float_noise * find_largest(pairs).reading
}

// Whether each candidate is its baseline times the same factor, to within a `float_noise` of the
// largest reading. Each pair allows a range of factors, which is wide if its baseline is small.
// Some baseline has to differ from 0.
fn has_fixed_factor(pairs: [Pair]) -> Bool {
  claim result or fit_no_factor(pairs)

  // In these units no reading is above 1, so the factor fits in a float.
  units = find_largest(pairs)
  var lowest = -F64.infinity(), highest = F64.infinity()
  for at, pair in pairs {
    invariant every factor: F64 {
      if factor < lowest or factor > highest {
        any done in 0..at { not fits_factor(pairs[done], factor, units) }
      }
    }

    (baseline, candidate) = (pair.baseline / units.baseline, pair.candidate / units.reading)
    if baseline == 0.0 {
      if candidate.abs() > float_noise { return false }
    } else {
      (one, other) = ((candidate - float_noise) / baseline, (candidate + float_noise) / baseline)
      (lowest, highest) = (max(lowest, min(one, other)), min(highest, max(one, other)))
      if lowest > highest { return false }
    }
  }

  true
}

fn find_largest(pairs: [Pair]) -> Largest {
  claim identical(result, largest_of(pairs))

  var largest = Largest { baseline: 0.0, reading: 0.0 }
  for pair in pairs {
    largest.baseline = max(largest.baseline, pair.baseline.abs())
    largest.reading = max(largest.reading, max(pair.baseline.abs(), pair.candidate.abs()))
  }

  largest
}
