// Explains a report in words.
part of settle

// What a report's numbers are.
type Figure = mean | ratio | difference

// What's needed to put an outcome in words. `rough` is the figure for all that followed the
// warm-up.
data Wording { figure: Figure, source: Source, rough: F64? }

Report is Shown {
  fn text(self) -> Text {
    wording = Wording { figure: :mean, source: @source, rough: @rough_mean }
    "{wording.outcome_text(@outcome)}\n"
      + "{@tally.counts_text("reading")} Batch size {@batch.with_commas()}."
      + disturbed_text(@disturbed.size)
  }
}

ComparisonReport is Shown {
  fn text(self) -> Text {
    figure: Figure = if @is_ratio { :ratio } else { :difference }
    var text = Wording { figure, source: @source, rough: @rough_result }.outcome_text(@outcome)
    if @verdict() is some(verdict) { text += " {verdict_text(verdict, @source)}" }
    text += "\n{@pairs.counts_text("pair")}"
    if @has_lone_reading {
      text += " The last reading has no pair, and is left over by itself."
    }

    text += " Batch sizes {@batches.baseline.with_commas()} and {@batches.candidate.with_commas()}."
    text + disturbed_text(@disturbed.size)
  }
}

table verdict_text(verdict: Verdict, source: Source) -> Str {
  :lower               | :simulation => "The candidate is lower."
  :lower               | _           => "The candidate is faster."
  :higher              | :simulation => "The candidate is higher."
  :higher              | _           => "The candidate is slower."
  :no_difference_shows | _           => "No difference shows."
}

fn Wording.outcome_text(self, outcome: Outcome) -> Text {
  match outcome {
    :settled(estimate) => {
      drift = if estimate.covers_drift { ", which covers a drift" } else { "" }
      "Settled at {@label("a")}{@interval_text(estimate)}{drift}."
    }
    :kept_shifting(limit, spread) => {
      gap = spread.highest - spread.lowest
      ends = "{@amount_text(spread.lowest, gap)} and {@amount_text(spread.highest, gap)}"
      range = if @figure is :mean { "between {ends}" } else { "between {@figure.name}s of {ends}" }
      "Not settled: the readings kept shifting, {range}, until the budget of {limit.name} ran out."
        + @rough_text(gap)
    }
    :out_of_budget(limit, obstacle) => {
      "Not settled: the budget of {limit.name} ran out. {@obstacle_text(obstacle)}"
    }
  }
}

fn Wording.obstacle_text(self, obstacle: Obstacle) -> Text {
  rough = @rough_text()
  match obstacle {
    :too_short => "The batches were still too short for the timer and the goal."
    :too_few_readings => "There were too few readings to judge.{rough}"
    :long_warm_up => "The warm-up took more than half of the readings.{rough}"
    :still_correlated => "The readings still depended on each other.{rough}"
    :zero_mean => "The mean is 0, which needs an absolute goal."
    :mean_not_positive => "A ratio needs means above 0, so use an absolute goal."
    :never_varied => {
      "The readings never varied, so give the size of an event that may not have come yet."
    }
    :too_wide(estimate) => "{@label("A")}{@interval_text(estimate)} is wider than the goal."
    :unconfirmed(estimate) => {
      "{@label("A")}{@interval_text(estimate)} is within the goal, but unconfirmed."
    }
  }
}

// The words before an interval, such as "a ratio of ". A mean needs none.
fn Wording.label(self, article: Str) -> Text {
  if @figure is :mean { "" } else { "{article} {@figure.name} of " }
}

// The rough figure has enough digits to show `difference`, if there is one.
fn Wording.rough_text(self, difference: F64? = none) -> Text {
  rough = @rough else return ""
  " Their rough {@figure.name} is {@amount_text(rough, difference else rough)}."
}

fn Tally.counts_text(self, noun: Str) -> Text {
  var text = "{@readings.with_noun(noun)}: {@warm_up.with_commas()} warm-up, "
  text += "{@kept.with_commas()} kept"
  if @kept > 0 {
    text += " in {@groups.with_noun("group")} of {@group_size.with_commas()}"
  }

  text + ", {@left_over.with_commas()} left over."
}

fn disturbed_text(count: Size) -> Text {
  if count == 0 { return "" }
  " {count.with_noun("reading was", "readings were")} disturbed."
}

fn Wording.interval_text(self, estimate: Estimate) -> Text {
  Estimate { mean, half_width, .. } = estimate

  // A difference is often about 0, which says nothing about the unit that suits its interval.
  (power, unit) = @unit_for(if @figure is :difference { max(mean.abs(), half_width) } else { mean })
  "{rounded(mean, digits_to_show(mean, half_width), power)} ± {rounded(half_width, 2, power)}{unit}"
}

fn Wording.amount_text(self, amount: F64, difference: F64) -> Text {
  (power, unit) = @unit_for(amount.abs())
  "{rounded(amount, digits_to_show(amount, difference), power)}{unit}"
}

// The unit to show an amount in, and the power of ten that converts it.
fn Wording.unit_for(self, amount: F64) -> (Int, Text) {
  if @source is :simulation or @figure is :ratio { return (0, "") }
  if amount < 1e-6 { return (9, " ns") }
  if amount < 1e-3 { return (6, " µs") }
  if amount < 1.0 { (3, " ms") } else { (0, " s") }
}

// Enough significant digits of `amount` to show two of `difference`, and at least three. Seventeen
// tell any two numbers apart.
fn digits_to_show(amount: F64, difference: F64) -> Int {
  (amount.abs().log10().floor() - difference.abs().log10().floor() + 2.0).to_int_clamped(3, 17)
}

// `amount` times 10^`power`, to that many significant digits. It's worked out in decimal, so that
// no stray digits appear.
fn rounded(amount: F64, significant: Int, power: Int) -> F64 {
  (digits, exponent) = amount.decimal_digits() else return amount
  dropped = max("{digits.abs()}".size - significant, 0)
  kept = digits.mul_div(1, Int(10).pow(dropped), :half_even) else panic("a quotient fits")
  shown = F64.from_decimal(kept, exponent + dropped + power)
  if shown.is_finite() { shown } else { amount }  // The very largest numbers can't be rounded up.
}
