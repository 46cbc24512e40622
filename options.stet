// What the user asks for.
part of settle

pub type Positive = F64 where it > 0.0 and it.is_finite()
pub type NonNegative = F64 where it >= 0.0 and it.is_finite()
pub type Count = Int where it >= 1
pub type Confidence = F64 where 0.0 < it < 1.0

// With fewer groups, a drift can hardly be told from chance.
pub type GroupCount = Int where it >= 10

// How far the interval may reach on each side of the mean. `:relative(0.01)` is 1% of the mean, and
// `:absolute(x)` is in the units of one repetition's result.
pub type Goal = relative(Positive) | absolute(Positive)

// Where readings come from. A timer's are in seconds, and its case holds its resolution, such as
// 1e-6. A simulation's are exact numbers in any unit, so its batches never have to grow.
pub type Source = timer(Positive) | simulation

// A run that hasn't settled ends at whichever of these it reaches first.
pub data Budget {
  // These are a timer's readings, plus any `extra_seconds`, so `measure` spends none on a
  // simulation. The last batch can run past this, since its time is only known afterward.
  seconds: Positive = 30.0,
  readings: Count = 1_000_000,
  repetitions: Count = 1_000_000_000_000,
}

pub data Options {
  source: Source,
  goal: Goal = :relative(0.01),
  confidence: Confidence = 0.95,
  // The interval always comes from at least this many groups. Testing them for independence takes
  // four times as many readings.
  min_groups: GroupCount = 20,
  // There's no interval until there are this many readings. Raise it if the warm-up may hold steady
  // for a long time, or if rare events matter, since readings can't show what hasn't happened yet.
  min_readings: Count = 100,
  // How far one rare event would move one repetition's result, or 0 if there are no such events.
  // Without it, a simulation whose readings never vary has no interval. A timer's runs ignore it.
  event_size: NonNegative? = none,
  // The repetitions in the first batch.
  first_batch: Count = 1,
  // A timed batch grows until it lasts this many times the resolution, or more for a tight goal.
  min_ticks: Count = 1000,
  budget: Budget = Budget {},
}

fn Goal.allowance(self, mean: F64) -> F64 {
  match self {
    :relative(share) => share * mean.abs()
    :absolute(amount) => amount
  }
}
