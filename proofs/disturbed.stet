// Lemmas about the usable readings and pairs.
part of settle

proof fn usable_values_join(first: [Reading], second: [Reading]) {
  claim identical(usable_values(first + second), usable_values(first) + usable_values(second))
}

proof fn usable_values_count(readings: [Reading]) {
  claim usable_values(readings).size == count_usable(left_out_readings(readings))
}

proof fn usable_pairs_split(readings: [Reading], first: Int, middle: Int, end: Int) {
  require 0 <= first <= middle <= end <= readings.size / 2

  decreases end

  claim identical(
    usable_pairs(readings, first, end),
    usable_pairs(readings, first, middle) + usable_pairs(readings, middle, end),
  )

  if middle < end { usable_pairs_split(readings, first, middle, end - 1) }
}

proof fn usable_pairs_count(readings: [Reading], left_out: [Bool], first: Int, end: Int) {
  require 0 <= first <= end <= readings.size / 2 and left_out == left_out_pairs(readings)

  decreases end

  claim usable_pairs(readings, first, end).size == count_usable(left_out[first..end])

  if first < end { usable_pairs_count(readings, left_out, first, end - 1) }
}

// Along the gaps that follow a pair, the row of disturbed pairs is odd and even in turn.
proof fn gaps_come_in_twos(readings: [Reading], pair: Int, end: Int) {
  require pair < end

  decreases end - pair

  claim if not is_gap(readings, pair) and every at in pair + 1..end { is_gap(readings, at) } {
    disturbed_row(readings, end) % 2 == (end - pair - 1) % 2
  }

  if pair + 1 < end { gaps_come_in_twos(readings, pair, end - 1) }
}

proof fn usable_values_agree(one: [Reading], other: [Reading]) {
  require are_all_alike(one, other)

  decreases one.size

  claim identical(usable_values(one), usable_values(other))

  if not one.is_empty() {
    last = one.size - 1
    usable_values_agree(one[..last], other[..last])
  }
}

// Only the undisturbed readings before `end` make a difference to the usable pairs.
proof fn usable_pairs_agree(one: [Reading], other: [Reading], first: Int, end: Int) {
  require 2 * end <= min(one.size, other.size)
  require every at in 0..2 * end { are_alike(one[at], other[at]) }

  decreases end

  claim identical(usable_pairs(one, first, end), usable_pairs(other, first, end))
  claim disturbed_row(one, end) == disturbed_row(other, end)

  if end > 0 { usable_pairs_agree(one, other, first, end - 1) }
}

proof fn usable_seconds_agree(one: Ledger, other: Ledger, first: Size, end: Int) {
  require one.is_like(other)

  decreases end

  claim identical(one.usable_seconds(first, end), other.usable_seconds(first, end))

  if end > 0 { usable_seconds_agree(one, other, first, end - 1) }
}

proof fn pair_seconds_agree(one: Ledger, other: Ledger, first: Size, end: Int) {
  require one.is_like(other) and 2 * end <= one.readings.size

  decreases end

  claim identical(one.usable_pair_seconds(first, end), other.usable_pair_seconds(first, end))

  if end > 0 {
    pair_seconds_agree(one, other, first, end - 1)
    usable_pairs_agree(one.readings, other.readings, 0, end - 1)
  }
}
