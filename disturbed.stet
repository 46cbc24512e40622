// Leaves out the readings that were marked as disturbed, and the pairs that go with them. The
// statistics only get what the `_from` methods here return.
part of settle

fn disturbed_positions(readings: [Reading]) -> List<Size> {
  claim lists_disturbed(result, readings)

  var positions = List<Size>()
  for at, reading in readings {
    if reading.is_disturbed { positions.push(at) }
  }

  positions
}

// A disturbed reading has no value here, so it can't reach any of the statistics.
fn Ledger.values_from(self, first: Size) -> List<F64> {
  require first <= @readings.size

  claim identical(result, usable_values(@readings[first..]))

  @readings[first..].filter_map(reading => {
    if reading.is_disturbed { none } else { some(reading.per_repetition()) }
  })
}

// The seconds that each usable reading from `first` on was charged.
fn Ledger.charges_from(self, first: Size) -> List<F64> {
  require first <= @readings.size

  claim identical(result, @usable_seconds(first, @readings.size))

  var charges = List<F64>()
  charges.reserve(@readings.size - first)
  for at in first..@readings.size {
    if not @readings[at].is_disturbed { charges.push(@charge(at)) }
  }

  charges
}

// A pair is never split, so one disturbed reading is enough.
fn is_pair_disturbed(pair: PerVersion<Reading>) -> Bool {
  pair.baseline.is_disturbed or pair.candidate.is_disturbed
}

// Pairs are left out for marks in twos, so that neither version goes first more often in the rest.
fn is_left_out(readings: [Reading], pair: Size) -> Bool {
  require pair < readings.size / 2

  claim result == is_gap(readings, pair)

  if is_pair_disturbed(pair_at(readings, pair)) { return true }
  var first = pair
  while first > 0 and is_pair_disturbed(pair_at(readings, first - 1)) {
    decreases first
    invariant disturbed_row(readings, pair) == disturbed_row(readings, first) + pair - first

    first -= 1
  }

  (pair - first) % 2 == 1
}

// A pair that's left out has no values here, so it can't reach any of the statistics.
fn Ledger.pairs_from(self, first: Size) -> List<Pair> {
  require first <= @pair_count()

  claim identical(result, usable_pairs(@readings, first, @readings.size / 2))

  var pairs = List<Pair>()
  pairs.reserve(@pair_count() - first)
  for at in first..@pair_count() {
    if is_left_out(@readings, at) { continue }
    pair = pair_at(@readings, at)
    pairs.push(PerVersion {
      baseline: pair.baseline.per_repetition(),
      candidate: pair.candidate.per_repetition(),
    })
  }

  pairs
}

// The seconds that each usable pair from `first` on was charged.
fn Ledger.pair_charges_from(self, first: Size) -> List<F64> {
  require first <= @pair_count()

  claim identical(result, @usable_pair_seconds(first, @readings.size / 2))

  var charges = List<F64>()
  charges.reserve(@pair_count() - first)
  for pair in first..@pair_count() {
    if not is_left_out(@readings, pair) { charges.push(@charge(2 * pair) + @charge(2 * pair + 1)) }
  }

  charges
}
