// What the user asks for.
part of settle

pub type Positive = F64 where it > 0.0 and it.is_finite()
pub type Confidence = F64 where 0.0 < it < 1.0

// With fewer groups, a drift can hardly be told from chance.
pub type GroupCount = Int where it >= 10

// How far the interval may reach on each side of the mean. `:relative(0.01)` is 1% of the mean, and
// `:absolute(x)` is in the units of one repetition's result.
pub type Goal = relative(Positive) | absolute(Positive)

pub data Options {
  goal: Goal = :relative(0.01),
  confidence: Confidence = 0.95,
  // The interval always comes from at least this many groups. Testing them for independence takes
  // four times as many readings.
  min_groups: GroupCount = 20,
}

fn Goal.allowance(self, mean: F64) -> F64 {
  match self {
    :relative(share) => share * mean.abs()
    :absolute(amount) => amount
  }
}
