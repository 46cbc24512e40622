// Explains a report in words.
part of settle

Report is Shown {
  fn text(self) -> Text { "{@outcome_text()}\n{@tally_text()}" }
}

fn Report.outcome_text(self) -> Text {
  match @outcome {
    :settled(estimate) if estimate.covers_drift => {
      "Settled at {@interval_text(estimate)}, which covers a drift."
    }
    :settled(estimate) => "Settled at {@interval_text(estimate)}."
    :kept_shifting(limit, spread) => {
      gap = spread.highest - spread.lowest
      range = "between {@amount_text(spread.lowest, gap)} and {@amount_text(spread.highest, gap)}"
      "Not settled: the readings kept shifting, {range}, until the budget of {limit.name} ran out."
        + @rough_text(gap)
    }
    :out_of_budget(limit, obstacle) => {
      "Not settled: the budget of {limit.name} ran out. {@obstacle_text(obstacle)}"
    }
  }
}

fn Report.obstacle_text(self, obstacle: Obstacle) -> Text {
  rough = @rough_text()
  match obstacle {
    :too_short => "The batches were still too short for the timer and the goal."
    :too_few_readings => "There were too few readings to judge.{rough}"
    :long_warm_up => "The warm-up took more than half of the readings.{rough}"
    :still_correlated => "The readings still depended on each other.{rough}"
    :zero_mean => "The mean is 0, which needs an absolute goal."
    :mean_not_positive => "A ratio needs means above 0, so use an absolute goal."
    :never_varied => {
      "The readings never varied, so give the size of an event that may not have come yet."
    }
    :too_wide(estimate) => "{@interval_text(estimate)} is wider than the goal."
    :unconfirmed(estimate) => "{@interval_text(estimate)} is within the goal, but unconfirmed."
  }
}

// The rough mean has enough digits to show `difference`, if there is one.
fn Report.rough_text(self, difference: F64? = none) -> Text {
  mean = @rough_mean else return ""
  " Their rough mean is {@amount_text(mean, difference else mean)}."
}

fn Report.tally_text(self) -> Text {
  Tally { readings, warm_up, kept, left_over, groups, group_size } = @tally
  var text = "{readings.with_noun("reading")}: {warm_up.with_commas()} warm-up, "
  text += "{kept.with_commas()} kept"
  if kept > 0 {
    text += " in {groups.with_noun("group")} of {group_size.with_commas()}"
  }

  text + ", {left_over.with_commas()} left over. Batch size {@batch.with_commas()}."
}

fn Report.interval_text(self, estimate: Estimate) -> Text {
  Estimate { mean, half_width, .. } = estimate
  (power, unit) = @unit_for(mean)
  "{rounded(mean, digits_to_show(mean, half_width), power)} ± {rounded(half_width, 2, power)}{unit}"
}

fn Report.amount_text(self, amount: F64, difference: F64) -> Text {
  (power, unit) = @unit_for(amount)
  "{rounded(amount, digits_to_show(amount, difference), power)}{unit}"
}

// The unit to show an amount in, and the power of ten that converts it.
fn Report.unit_for(self, amount: F64) -> (Int, Text) {
  if @source is :simulation { return (0, "") }
  if amount < 1e-6 { return (9, " ns") }
  if amount < 1e-3 { return (6, " µs") }
  if amount < 1.0 { (3, " ms") } else { (0, " s") }
}

// Enough significant digits of `amount` to show two of `difference`, and at least three. Seventeen
// tell any two numbers apart.
fn digits_to_show(amount: F64, difference: F64) -> Int {
  (amount.abs().log10().floor() - difference.abs().log10().floor() + 2.0).to_int_clamped(3, 17)
}

// `amount` times 10^`power`, to that many significant digits. It's worked out in decimal, so that
// no stray digits appear.
fn rounded(amount: F64, significant: Int, power: Int) -> F64 {
  (digits, exponent) = amount.decimal_digits() else return amount
  dropped = max("{digits.abs()}".size - significant, 0)
  kept = digits.mul_div(1, Int(10).pow(dropped), :half_even) else panic("a quotient fits")
  shown = F64.from_decimal(kept, exponent + dropped + power)
  if shown.is_finite() { shown } else { amount }  // The very largest numbers can't be rounded up.
}
