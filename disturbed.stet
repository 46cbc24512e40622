// What's left of a run once its disturbed readings are set aside, for claims to speak of.
part of settle

// The results per repetition of the usable readings.
spec fn usable_values(readings: [Reading]) -> [F64] {
  readings.filter(reading => not reading.is_disturbed).map(reading => reading.per_repetition())
}

proof fn usable_values_join(first: [Reading], second: [Reading]) {
  claim identical(usable_values(first + second), usable_values(first) + usable_values(second))
}

proof fn usable_values_count(readings: [Reading]) {
  claim usable_values(readings).size == count_usable(left_out_readings(readings))
}

// What a reading was charged.
spec fn Ledger.seconds_of(self, at: Int) -> F64 {
  reading = @readings.get(at) else return 0.0
  (if @options.source is :timer(_) { reading.total } else { 0.0 }) + (@extras.get(at) else 0.0)
}

// The seconds of each usable reading from `first` up to `end`.
spec fn Ledger.usable_seconds(self, first: Size, end: Int) -> [F64] {
  decreases end

  claim if first <= end <= @readings.size {
    result.size == usable_values(@readings[first..end]).size
  }

  if end <= first or end > @readings.size { return [] }
  earlier = @usable_seconds(first, end - 1)
  if @readings[end - 1].is_disturbed { return earlier }
  earlier + [@seconds_of(end - 1)]
}

// Whether two readings are the same, but for a disturbed one's total.
spec fn are_alike(one: Reading, other: Reading) -> Bool {
  one.repetitions == other.repetitions
    and one.is_disturbed == other.is_disturbed
    and (one.is_disturbed or identical(one.total, other.total))
}

spec fn left_out_readings(readings: [Reading]) -> [Bool] {
  readings.map(reading => reading.is_disturbed)
}

// How many pairs in a row have a disturbed reading, counting back from the one before `end`.
spec fn disturbed_row(readings: [Reading], end: Int) -> Int {
  decreases end

  claim result >= 0
  claim if result > 0 {
    any reading in readings { reading.is_disturbed }
  }

  if end <= 0 or end > readings.size / 2 { return 0 }
  is_disturbed = readings[2 * end - 2].is_disturbed or readings[2 * end - 1].is_disturbed
  if is_disturbed { disturbed_row(readings, end - 1) + 1 } else { 0 }
}

// Whether a pair is disturbed, or follows an odd number of disturbed ones.
spec fn is_gap(readings: [Reading], pair: Int) -> Bool {
  disturbed_row(readings, pair + 1) > 0 or disturbed_row(readings, pair) % 2 == 1
}

// Whether each pair is left out for a mark.
spec fn left_out_pairs(readings: [Reading]) -> [Bool] {
  range_list(0, readings.size / 2).map(pair => is_gap(readings, pair))
}

// The results per repetition of the usable pairs from `first` up to `end`.
spec fn usable_pairs(readings: [Reading], first: Int, end: Int) -> [Pair] {
  decreases end

  claim result.size <= max(end, 0)
  claim if 0 <= first <= end <= readings.size / 2
      and every reading in readings { not reading.is_disturbed } {
    result.size == end - first
  }

  if end <= max(first, 0) or end > readings.size / 2 { return [] }
  earlier = usable_pairs(readings, first, end - 1)
  if is_gap(readings, end - 1) { return earlier }
  (one, other) = (readings[2 * end - 2], readings[2 * end - 1])
  (baseline, candidate) = if end % 2 == 1 { (one, other) } else { (other, one) }
  earlier
    + [PerVersion { baseline: baseline.per_repetition(), candidate: candidate.per_repetition() }]
}

// The seconds of each usable pair from `first` up to `end`.
spec fn Ledger.usable_pair_seconds(self, first: Size, end: Int) -> [F64] {
  decreases end

  claim result.size == usable_pairs(@readings, first, end).size

  if end <= first or end > @readings.size / 2 { return [] }
  earlier = @usable_pair_seconds(first, end - 1)
  if is_gap(@readings, end - 1) { return earlier }
  earlier + [@seconds_of(2 * end - 2) + @seconds_of(2 * end - 1)]
}

proof fn usable_pairs_split(readings: [Reading], first: Int, middle: Int, end: Int) {
  require 0 <= first <= middle <= end <= readings.size / 2

  decreases end

  claim identical(
    usable_pairs(readings, first, end),
    usable_pairs(readings, first, middle) + usable_pairs(readings, middle, end),
  )

  if middle < end { usable_pairs_split(readings, first, middle, end - 1) }
}

proof fn usable_pairs_count(readings: [Reading], left_out: [Bool], first: Int, end: Int) {
  require 0 <= first <= end <= readings.size / 2 and left_out == left_out_pairs(readings)

  decreases end

  claim usable_pairs(readings, first, end).size == count_usable(left_out[first..end])

  if first < end { usable_pairs_count(readings, left_out, first, end - 1) }
}

// Only the undisturbed readings before `end` make a difference to the usable pairs.
proof fn usable_pairs_agree(one: [Reading], other: [Reading], first: Int, end: Int) {
  require 2 * end <= min(one.size, other.size)
  require every at in 0..2 * end { are_alike(one[at], other[at]) }

  decreases end

  claim identical(usable_pairs(one, first, end), usable_pairs(other, first, end))
  claim disturbed_row(one, end) == disturbed_row(other, end)

  if end > 0 { usable_pairs_agree(one, other, first, end - 1) }
}

pub proof fn a_disturbed_reading_is_never_kept(sampler: Sampler, at: Size) {
  require at < sampler.readings().size and sampler.readings()[at].is_disturbed

  claim if sampler.next is :done(report) { report.tally.role(at) is some(:warm_up | :left_over) }
}

pub proof fn a_disturbed_pair_is_never_kept(comparison: Comparison, at: Size) {
  require at < comparison.readings().size and comparison.readings()[at].is_disturbed

  claim if comparison.next is :done(report) { report.role(at) is some(:warm_up | :left_over) }
}

// Whatever is marked, a different version goes first in each kept pair than in the one before.
pub proof fn kept_pairs_alternate(comparison: Comparison, one: Size, next: Size) {
  require one < next

  claim if comparison.next is :done(report)
      and report.pairs.role(one) is some(:kept)
      and report.pairs.role(next) is some(:kept)
      and (every between in one + 1..next { report.pairs.role(between) is not some(:kept) }) {
    version_of(2 * one) != version_of(2 * next)
  }

  gaps_come_in_twos(comparison.readings(), one, next)
}

// Along the gaps that follow a pair, the row of disturbed pairs is odd and even in turn.
proof fn gaps_come_in_twos(readings: [Reading], pair: Int, end: Int) {
  require pair < end

  decreases end - pair

  claim if not is_gap(readings, pair) and every at in pair + 1..end { is_gap(readings, at) } {
    disturbed_row(readings, end) % 2 == (end - pair - 1) % 2
  }

  if pair + 1 < end { gaps_come_in_twos(readings, pair, end - 1) }
}

spec fn are_all_alike(one: [Reading], other: [Reading]) -> Bool {
  one.size == other.size and every at in 0..one.size { are_alike(one[at], other[at]) }
}

// Whether two ledgers only differ in their disturbed readings' totals and extra seconds, and have
// spent as much.
spec fn Ledger.is_like(self, other: Ledger) -> Bool {
  are_all_alike(@readings, other.readings)
    and identical(@options, other.options)
    and identical(@seconds, other.seconds)
    and @repetitions == other.repetitions
    and every at, reading in @readings {
      reading.is_disturbed or identical(@extras.get(at), other.extras.get(at))
    }
}

proof fn usable_values_agree(one: [Reading], other: [Reading]) {
  require are_all_alike(one, other)

  decreases one.size

  claim identical(usable_values(one), usable_values(other))

  if not one.is_empty() {
    last = one.size - 1
    usable_values_agree(one[..last], other[..last])
  }
}

// Runs that only differ in their disturbed readings' totals, and have spent as long, are judged
// alike.
pub proof fn a_disturbed_total_moves_no_estimate(one: Progress, other: Progress) {
  require one.ledger.is_like(other.ledger)
  require (one.batch, one.attempt.discarded) == (other.batch, other.attempt.discarded)

  claim identical(one.assessment(), other.assessment())

  first = one.attempt.discarded
  usable_values_agree(one.ledger.readings[first..], other.ledger.readings[first..])
  usable_seconds_agree(one.ledger, other.ledger, first, one.ledger.readings.size)
}

proof fn usable_seconds_agree(one: Ledger, other: Ledger, first: Size, end: Int) {
  require one.is_like(other)

  decreases end

  claim identical(one.usable_seconds(first, end), other.usable_seconds(first, end))

  if end > 0 { usable_seconds_agree(one, other, first, end - 1) }
}

pub proof fn a_disturbed_pair_moves_no_estimate(one: Pairing, other: Pairing) {
  require one.ledger.is_like(other.ledger)
  require (one.batches, one.attempt.discarded) == (other.batches, other.attempt.discarded)

  claim identical(one.assessment(), other.assessment())

  (first, end) = (one.attempt.discarded, one.ledger.readings.size / 2)
  usable_pairs_agree(one.ledger.readings, other.ledger.readings, first, end)
  pair_seconds_agree(one.ledger, other.ledger, first, end)
}

proof fn pair_seconds_agree(one: Ledger, other: Ledger, first: Size, end: Int) {
  require one.is_like(other) and 2 * end <= one.readings.size

  decreases end

  claim identical(one.usable_pair_seconds(first, end), other.usable_pair_seconds(first, end))

  if end > 0 {
    pair_seconds_agree(one, other, first, end - 1)
    usable_pairs_agree(one.readings, other.readings, 0, end - 1)
  }
}
