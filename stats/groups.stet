// Merges neighboring values into groups until the groups' means look independent.
//
// The thresholds here were chosen by simulation, and tests/coverage.tests holds them to account.
import ./series { Summary }
import ./student

// The most correlation that groups may have and still count as independent.
const independent_correlation = 0.2

// A few groups often look independent by chance. So groups a quarter of their size, which are
// enough to tell, must already be no more correlated than this.
const quarter_correlation = 0.4

// A trend casts doubt on a mean beyond the first of these, and is a clear shift beyond the second.
// These three are in standard deviations of what chance would give.
const doubtful_trend = 2.0
const shifting_trend = 3.0
const shifting_correlation = 2.6

// However many groups are asked for, they're also tested when merged down to about this many. Only
// such large groups can tell a shift from correlation, or show a slow wobble.
const fewest_tested = 20

pub type Finding =
  | independent(F64)  // It holds the half width of the interval around the mean.
  | too_few           // There aren't enough values to test the groups.
  | correlated
  | shifting

// The lowest and highest of the groups' means.
pub data Spread { lowest: F64, highest: F64 }

pub spec fn Spread.has_nan(self) -> Bool { @lowest.is_nan() or @highest.is_nan() }

// The groups cover the first `size * count` values, and `mean` is the mean of just those.
pub data Groups { size: Size, count: Size, mean: F64, spread: Spread, finding: Finding }

// One way to group the values.
data Level { size: Size, means: List<F64>, summary: Summary }

// The mean of a group of `size` values, counting groups from 0. The size is a power of two, and
// the mean is taken by halves, which says how it's rounded.
pub spec fn mean_of(values: [F64], size: Int, group: Int) -> F64 {
  decreases size

  if size <= 1 { return values.get(group) else 0.0 }
  mean_of(values, size / 2, 2 * group) / 2.0 + mean_of(values, size / 2, 2 * group + 1) / 2.0
}

// Whether the means of the first `count` groups of `size` values all lie from `low` to `high`.
pub spec fn are_within(values: [F64], size: Int, count: Int, low: F64, high: F64) -> Bool {
  every group in 0..count { low <= mean_of(values, size, group) <= high }
}

// Returns none if there aren't enough values for `min_groups` groups of one.
pub fn merge(values: [F64], min_groups: Int, confidence: F64) -> Groups? {
  require min_groups >= 2

  claim (result is none) == (values.size < min_groups)
  claim if result is some(groups) {
    groups.count >= min_groups
      and groups.size >= 1
      and groups.size * groups.count <= values.size < groups.size * (groups.count + 1)
  }

  claim if result is some(groups) and not groups.spread.has_nan() {
    are_within(values, groups.size, groups.count, groups.spread.lowest, groups.spread.highest)
  }

  if values.size < min_groups { return none }
  levels = doubling_levels(values, min_groups)
  var chosen = levels.size - 1
  finding = objection(levels, min_groups) else {
    // Smaller groups are used if they, and all the larger ones, look independent too.
    if levels[chosen].summary.correlation >= -independent_correlation {
      while chosen > 0 and levels[chosen - 1].looks_independent() { chosen -= 1 }
    }

    Finding.independent(widest(levels[chosen..], confidence))
  }

  level = levels[chosen]
  Groups {
    size: level.size,
    count: level.means.size,
    mean: level.summary.mean,
    spread: spread_of(level.means),
    finding,
  }
}

// The half width of the interval around the values' mean, if groups of `size` are independent.
pub fn half_width(values: [F64], size: Size, min_groups: Int, confidence: F64) -> F64 {
  require 2 <= min_groups <= values.size

  widest(doubling_levels(values, min_groups).filter(level => level.size >= size), confidence)
}

// A slow wobble may only show in larger groups, so the widest of the intervals is used.
fn widest(levels: [Level], confidence: F64) -> F64 {
  var found = 0.0
  for level in levels { found = max(found, level.half_width(confidence)) }
  found
}

// Groups of 1, 2, 4 and so on, for as long as there are enough of them.
fn doubling_levels(values: [F64], min_groups: Int) -> List<Level> {
  require 2 <= min_groups <= values.size

  claim not result.is_empty()
  claim every level in result {
    level.means.size >= min_groups
      and level.size >= 1
      and level.size * level.means.size <= values.size < level.size * (level.means.size + 1)
      and every group, mean in level.means { identical(mean, mean_of(values, level.size, group)) }
  }

  var levels = List<Level>(), means = copy values, size = 1
  while means.size >= min_groups {
    decreases means.size
    invariant size >= 1 and size * means.size <= values.size < size * (means.size + 1)
    invariant every group, mean in means { identical(mean, mean_of(values, size, group)) }

    merged = merge_neighbors(means)
    summary = series.summarize(means)
    levels.push(Level { size, means: replace(edit means, merged), summary })
    size *= 2
  }

  levels
}

fn merge_neighbors(means: [F64]) -> List<F64> {
  claim result.size == means.size / 2
  claim every at, mean in result {
    identical(mean, means[2 * at] / 2.0 + means[2 * at + 1] / 2.0)
  }

  // Each is halved first, since their sum could overflow.
  List.filled_by(means.size / 2, at => means[2 * at] / 2.0 + means[2 * at + 1] / 2.0)
}

// The means of `count` groups of `size` values, where `size` is a power of two.
pub fn first_means(values: [F64], size: Size, count: Size) -> List<F64> {
  require size >= 1 and size * count <= values.size

  claim result.size >= count
  claim every group in 0..count { identical(result[group], mean_of(values, size, group)) }

  var merged = copy values, left = size
  while left > 1 {
    decreases left
    invariant every group in 0..count {
      identical(mean_of(merged, left, group), mean_of(values, size, group))
    }

    next = merge_neighbors(merged)
    prove every group in 0..count {
      identical(mean_of(next, left / 2, group), mean_of(merged, left, group))
    } by {
      merging_keeps_means(merged, next, left, group)
    }

    (merged, left) = (next, left / 2)
  }

  merged
}

proof fn merging_keeps_means(values: [F64], merged: [F64], size: Int, group: Int) {
  require size >= 2 and group >= 0 and size * (group + 1) <= values.size
  require merged.size == values.size / 2
  require every at, mean in merged {
    identical(mean, values[2 * at] / 2.0 + values[2 * at + 1] / 2.0)
  }

  decreases size

  claim identical(mean_of(merged, size / 2, group), mean_of(values, size, group))

  if size >= 4 {
    merging_keeps_means(values, merged, size / 2, 2 * group)
    merging_keeps_means(values, merged, size / 2, 2 * group + 1)
  }
}

// Says why even the largest groups can't be treated as independent, if they can't.
fn objection(levels: [Level], min_groups: Int) -> Finding? {
  require not levels.is_empty()

  quarters = levels[max(levels.size - 3, 0)]
  coarser = doubling_levels(quarters.means, min(min_groups, fewest_tested))
  if coarser[coarser.size - 1].is_shifting() { return :shifting }
  doubt(levels) else doubt(coarser)
}

// Negative correlation is no cause for doubt, since it only makes an interval wider than it has to
// be.
fn doubt(levels: [Level]) -> Finding? {
  quarters = levels.get(levels.size - 3) else return :too_few
  largest = levels[levels.size - 1]
  is_doubtful = largest.is_shifting()
    or largest.summary.correlation > independent_correlation
    or largest.summary.trend.abs() > doubtful_trend
    or quarters.summary.correlation > quarter_correlation

  if is_doubtful { :correlated } else { none }
}

fn Level.is_shifting(self) -> Bool {
  @summary.correlation > shifting_correlation * series.chance_correlation(@means.size)
    or @summary.trend.abs() > shifting_trend
}

fn Level.looks_independent(self) -> Bool {
  limit = min(independent_correlation, 2.0 * series.chance_correlation(@means.size))
  @summary.correlation.abs() <= limit
}

// Student's interval, widened as for a first-order autoregression by any correlation that's left.
fn Level.half_width(self, confidence: F64) -> F64 {
  correlation = max(@summary.correlation, 0.0)
  widening = ((1.0 + correlation) / (1.0 - correlation)).sqrt()
  student.critical_value(confidence, @means.size - 1) * widening * @summary.standard_error
}

pub fn spread_of(means: [F64]) -> Spread {
  claim result.has_nan() or every mean in means { result.lowest <= mean <= result.highest }
  claim if not result.has_nan() and not means.is_empty() {
    (any mean in means { mean == result.lowest }) and any mean in means { mean == result.highest }
  }

  claim if result.has_nan() {
    any mean in means { mean.is_nan() }
  }

  var lowest = F64.infinity(), highest = -F64.infinity()
  for at, mean in means {
    invariant if at == 0 {
      lowest == F64.infinity() and highest == -F64.infinity()
    } else if lowest.is_nan() or highest.is_nan() {
      any done in 0..at { means[done].is_nan() }
    } else {
      (any done in 0..at { means[done] == lowest }) and any done in 0..at { means[done] == highest }
    }

    (lowest, highest) = (min(lowest, mean), max(highest, mean))
  }

  Spread { lowest, highest }
}
