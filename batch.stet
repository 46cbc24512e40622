// Sizes batches so that they dwarf the timer's resolution.
part of settle

// One tick of the timer may take up at most this share of the goal.
const tick_share_of_goal = 0.1

// A short reading says little about how long a repetition takes, so a batch grows by steps.
const max_growth = 10

// The rule that every kept reading has to meet. It's written apart from the code that decides.
spec fn dwarfs_resolution(reading: Reading, options: Options) -> Bool {
  batch = F64(reading.repetitions)
  goal = match options.goal {
    :relative(share) => share * (reading.total / batch).abs()
    :absolute(amount) => amount
  }

  if options.source is :timer(resolution) {
    reading.total >= resolution * F64(options.min_ticks) and resolution / batch <= 0.1 * goal
  }
}

// Returns how many times larger the next batch should be, or none if this reading is long enough.
// A disturbed reading says nothing about that.
fn growth(reading: Reading, options: Options) -> Int? {
  claim (result is none) == (reading.is_disturbed or dwarfs_resolution(reading, options))
  claim if result is some(factor) { 2 <= factor <= 10 }

  if reading.is_disturbed { return none }
  :timer(resolution) = options.source else return none
  shortest = resolution * F64(options.min_ticks)
  tick = rounding_error(reading.repetitions, options)
  largest_tick = tick_share_of_goal * options.goal.allowance(reading.per_repetition())
  if reading.total >= shortest and tick <= largest_tick { return none }

  // Aim for twice what's needed, so that a slightly faster reading doesn't start the run over.
  shortfall = max((shortest / reading.total).abs(), tick / largest_tick)
  (2.0 * shortfall).ceil().to_int_clamped(2, max_growth)
}

// What a batch that's `factor` times as large as the last one should spend.
fn Ledger.cost_of_grown_batch(self, factor: Count) -> Cost {
  require not @readings.is_empty()

  last = @readings.size - 1
  Reading { repetitions, total, .. } = @readings[last]
  earlier: Size? = if last > 0 { last - 1 } else { none }
  seconds = (total + @extra_rate(last, earlier) * F64(repetitions)) * F64(factor)
  Cost { readings: 1, repetitions: Wanted(repetitions) * factor, seconds }
}

// How far the timer's ticks can put one repetition's time out. Averaging may not reduce it, since
// every reading can be rounded the same way.
fn rounding_error(batch: Count, options: Options) -> F64 {
  match options.source {
    :timer(resolution) => resolution / F64(batch)
    :simulation => 0.0
  }
}
