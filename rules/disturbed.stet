// What's left once the disturbed readings are set aside, and the laws that marks obey.
part of settle

// Whether `positions` has each disturbed reading once, in order, and no others.
spec fn lists_disturbed(positions: [Size], readings: [Reading]) -> Bool {
  positions.size == readings.count(reading => reading.is_disturbed)
    and (every at in positions { at < readings.size and readings[at].is_disturbed })
    and every at in 1..positions.size { positions[at - 1] < positions[at] }
}

spec fn left_out_readings(readings: [Reading]) -> [Bool] {
  readings.map(reading => reading.is_disturbed)
}

// The results per repetition of the usable readings.
spec fn usable_values(readings: [Reading]) -> [F64] {
  readings.filter(reading => not reading.is_disturbed).map(reading => reading.per_repetition())
}

// How many pairs in a row have a disturbed reading, counting back from the one before `end`.
spec fn disturbed_row(readings: [Reading], end: Int) -> Int {
  decreases end

  claim result >= 0
  claim if result > 0 {
    any reading in readings { reading.is_disturbed }
  }

  if end <= 0 or end > readings.size / 2 { return 0 }
  is_disturbed = readings[2 * end - 2].is_disturbed or readings[2 * end - 1].is_disturbed
  if is_disturbed { disturbed_row(readings, end - 1) + 1 } else { 0 }
}

// Whether a pair is disturbed, or follows an odd number of disturbed ones.
spec fn is_gap(readings: [Reading], pair: Int) -> Bool {
  disturbed_row(readings, pair + 1) > 0 or disturbed_row(readings, pair) % 2 == 1
}

// Whether each pair is left out for a mark.
spec fn left_out_pairs(readings: [Reading]) -> [Bool] {
  range_list(0, readings.size / 2).map(pair => is_gap(readings, pair))
}

// The results per repetition of the usable pairs from `first` up to `end`.
spec fn usable_pairs(readings: [Reading], first: Int, end: Int) -> [Pair] {
  decreases end

  claim result.size <= max(end, 0)
  claim if 0 <= first <= end <= readings.size / 2
      and every reading in readings { not reading.is_disturbed } {
    result.size == end - first
  }

  if end <= max(first, 0) or end > readings.size / 2 { return [] }
  earlier = usable_pairs(readings, first, end - 1)
  if is_gap(readings, end - 1) { return earlier }
  (one, other) = (readings[2 * end - 2], readings[2 * end - 1])
  (baseline, candidate) = if end % 2 == 1 { (one, other) } else { (other, one) }
  earlier
    + [PerVersion { baseline: baseline.per_repetition(), candidate: candidate.per_repetition() }]
}

pub proof fn a_disturbed_reading_is_never_kept(sampler: Sampler, at: Size) {
  require at < sampler.readings().size and sampler.readings()[at].is_disturbed

  claim if sampler.next is :done(report) { report.tally.role(at) is some(:warm_up | :left_over) }
}

pub proof fn a_disturbed_pair_is_never_kept(comparison: Comparison, at: Size) {
  require at < comparison.readings().size and comparison.readings()[at].is_disturbed

  claim if comparison.next is :done(report) { report.role(at) is some(:warm_up | :left_over) }
}

// Whatever is marked, a different version goes first in each kept pair than in the one before.
pub proof fn kept_pairs_alternate(comparison: Comparison, one: Size, next: Size) {
  require one < next

  claim if comparison.next is :done(report)
      and report.pairs.role(one) is some(:kept)
      and report.pairs.role(next) is some(:kept)
      and (every between in one + 1..next { report.pairs.role(between) is not some(:kept) }) {
    version_of(2 * one) != version_of(2 * next)
  }

  gaps_come_in_twos(comparison.readings(), one, next)
}

// Whether two readings are the same, but for a disturbed one's total.
spec fn are_alike(one: Reading, other: Reading) -> Bool {
  one.repetitions == other.repetitions
    and one.is_disturbed == other.is_disturbed
    and (one.is_disturbed or identical(one.total, other.total))
}

spec fn are_all_alike(one: [Reading], other: [Reading]) -> Bool {
  one.size == other.size and every at in 0..one.size { are_alike(one[at], other[at]) }
}

// Whether two ledgers only differ in their disturbed readings' totals and extra seconds, and have
// spent as much.
spec fn Ledger.is_like(self, other: Ledger) -> Bool {
  are_all_alike(@readings, other.readings)
    and identical(@options, other.options)
    and identical(@seconds, other.seconds)
    and @repetitions == other.repetitions
    and every at, reading in @readings {
      reading.is_disturbed or identical(@extras.get(at), other.extras.get(at))
    }
}

// Runs that only differ in their disturbed readings' totals, and have spent as long, are judged
// alike.
pub proof fn a_disturbed_total_moves_no_estimate(one: Progress, other: Progress) {
  require one.ledger.is_like(other.ledger)
  require (one.batch, one.attempt.discarded) == (other.batch, other.attempt.discarded)

  claim identical(one.assessment(), other.assessment())

  first = one.attempt.discarded
  usable_values_agree(one.ledger.readings[first..], other.ledger.readings[first..])
  usable_seconds_agree(one.ledger, other.ledger, first, one.ledger.readings.size)
}

pub proof fn a_disturbed_pair_moves_no_estimate(one: Pairing, other: Pairing) {
  require one.ledger.is_like(other.ledger)
  require (one.batches, one.attempt.discarded) == (other.batches, other.attempt.discarded)

  claim identical(one.assessment(), other.assessment())

  (first, end) = (one.attempt.discarded, one.ledger.readings.size / 2)
  usable_pairs_agree(one.ledger.readings, other.ledger.readings, first, end)
  pair_seconds_agree(one.ledger, other.ledger, first, end)
}
