// What the usable readings have spent, and how much of that a drift interval waits for.
part of settle

// What a reading was charged.
spec fn Ledger.seconds_of(self, at: Int) -> F64 {
  reading = @readings.get(at) else return 0.0
  (if @options.source is :timer(_) { reading.total } else { 0.0 }) + (@extras.get(at) else 0.0)
}

// The seconds of each usable reading from `first` up to `end`.
spec fn Ledger.usable_seconds(self, first: Size, end: Int) -> [F64] {
  decreases end

  claim if first <= end <= @readings.size {
    result.size == usable_values(@readings[first..end]).size
  }

  if end <= first or end > @readings.size { return [] }
  earlier = @usable_seconds(first, end - 1)
  if @readings[end - 1].is_disturbed { return earlier }
  earlier + [@seconds_of(end - 1)]
}

// The seconds of each usable pair from `first` up to `end`.
spec fn Ledger.usable_pair_seconds(self, first: Size, end: Int) -> [F64] {
  decreases end

  claim result.size == usable_pairs(@readings, first, end).size

  if end <= first or end > @readings.size / 2 { return [] }
  earlier = @usable_pair_seconds(first, end - 1)
  if is_gap(@readings, end - 1) { return earlier }
  earlier + [@seconds_of(2 * end - 2) + @seconds_of(2 * end - 1)]
}

// Whether the last `count` usable readings have spent as much of some limit as is left of it.
spec fn Progress.has_waited(self, count: Int) -> Bool {
  budget = @ledger.options.budget
  seconds = @ledger.usable_seconds(@attempt.discarded, @ledger.readings.size)
  0 <= count <= seconds.size
    and (count >= budget.readings - @ledger.readings.size
      or count * @batch >= budget.repetitions - @ledger.repetitions
      or add_up(seconds[seconds.size - count..]) >= budget.seconds - @ledger.seconds)
}

// Whether the last `count` usable pairs have spent as much of some limit as is left of it.
spec fn Pairing.has_waited(self, count: Int) -> Bool {
  budget = @ledger.options.budget
  seconds = @ledger.usable_pair_seconds(@attempt.discarded, @ledger.readings.size / 2)
  0 <= count <= seconds.size
    and (2 * count >= budget.readings - @ledger.readings.size
      or count * (@batches.baseline + @batches.candidate)
        >= budget.repetitions - @ledger.repetitions
      or add_up(seconds[seconds.size - count..]) >= budget.seconds - @ledger.seconds)
}
