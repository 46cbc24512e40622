// What a report says when it's printed.
import settle { Budget, Estimate, Options, Outcome, Report, Source }
import ./helpers { compare, headline, simulation, timer, weekly }

// Returns the first line for a run of three readings of 2, if it had ended this way.
fn headline_for(source: Source, outcome: Outcome) -> Text {
  report = settle.measure(Options { source, budget: Budget { readings: 3 } }, _ => 2.0)
  headline(Report { ..report, outcome })
}

fn settled(source: Source, mean: F64, half_width: F64) -> Text {
  headline_for(source, :settled(Estimate { mean, half_width }))
}

test "a report says how the run ended, and what became of the readings" {
  report = settle.measure(timer, count => F64(count) * 2.5e-7)
  expect "{report}" == """
    Settled at 250 ± 0.12 ns.
    129 readings: 4 warm-up, 125 kept in 125 groups of 1, 0 left over. Batch size 8,000.
    """
}

test "a run that's too short to judge still gives a rough mean" {
  expect "{settle.measure(timer, _ => 40.0)}" == """
    Not settled: the budget of seconds ran out. There were too few readings to judge. Their rough mean is 40 s.
    1 reading: 0 warm-up, 0 kept, 1 left over. Batch size 1.
    """
}

test settled {
  :timer(1e-9), 1.234567e-5, 4.56e-8 => "Settled at 12.346 ± 0.046 µs."
  :timer(1e-9), 0.00307, 0.00002     => "Settled at 3.07 ± 0.02 ms."
  :timer(1e-9), 0.0307, 0.0002       => "Settled at 30.7 ± 0.2 ms."
  :simulation, -98765.4, 321.0       => "Settled at -98770 ± 320."
  :simulation, 0.1, 0.0              => "Settled at 0.1 ± 0."
  :simulation, 0.0, 0.0              => "Settled at 0 ± 0."
}

test "the largest number isn't rounded up to infinity" {
  expect settled(:simulation, F64.max_value(), 1e306)
    == "Settled at 1.7976931348623157e+308 ± 1e+306."
}

const estimate = Estimate { mean: 2.0, half_width: 0.5 }

test "each way of not settling is explained" {
  (obstacle, words) = each(
    (settle.Obstacle.too_short, "The batches were still too short for the timer and the goal."),
    (:long_warm_up, "The warm-up took more than half of the readings. Their rough mean is 2."),
    (:still_correlated, "The readings still depended on each other. Their rough mean is 2."),
    (:zero_mean, "The mean is 0, which needs an absolute goal."),
    (:mean_not_positive, "A ratio needs means above 0, so use an absolute goal."),
    (
      :never_varied,
      "The readings never varied, so give the size of an event that may not have come yet.",
    ),
    (:too_wide(estimate), "2 ± 0.5 is wider than the goal."),
    (:unconfirmed(estimate), "2 ± 0.5 is within the goal, but unconfirmed."),
  )

  expect headline_for(:simulation, :out_of_budget(:readings, obstacle))
    == "Not settled: the budget of readings ran out. {words}"
}

test "the ends of a small shift are shown with enough digits to differ" {
  spread = settle.Spread { lowest: 1000.0123, highest: 1000.0456 }
  expect headline_for(:simulation, :kept_shifting(:seconds, spread))
    == "Not settled: the readings kept shifting, between 1000.012 and 1000.046, "
      + "until the budget of seconds ran out. Their rough mean is 2."
}

test "a shift's rough mean has the same digits as its range" {
  (source, lowest, highest, rough_mean, words) = each(
    (Source.simulation, 1000.0123, 1000.0456, 1000.03456, "1000.035"),
    (:simulation, 900.0, 1100.0, 1023.456, "1020"),
    (:timer(1e-9), 3.28e-7, 3.47e-7, 3.3456e-7, "335 ns"),
  )

  report = settle.measure(Options { source, budget: Budget { readings: 3 } }, _ => 2.0)
  outcome = Outcome.kept_shifting(:seconds, settle.Spread { lowest, highest })
  expect headline(Report { ..report, outcome, rough_mean })
    .ends_with("ran out. Their rough mean is {words}.")
}

test "the ends of the smallest shift differ too" {
  spread = settle.Spread { lowest: 0.3, highest: 0.1 + 0.2 }
  expect headline_for(:simulation, :kept_shifting(:seconds, spread))
    .contains("0.3 and 0.30000000000000004")
}

test "any numbers can be printed" (source: Source, outcome: Outcome) {
  expect headline_for(source, outcome).starts_with("Settled") == (outcome is :settled(_))
}

test "a printed interval is close to the report's" (mean: F64, width: F64) {
  if not mean.is_finite() or not width.is_finite() { return }
  half_width = width.abs()
  words = settled(:simulation, mean, half_width).trim_suffix(".").words().list()
  expect words[2].to_float() is some(printed) and (printed - mean).abs() <= 0.1 * half_width
  expect words[4].to_float() is some(reach) and (reach - half_width).abs() <= 0.1 * half_width
}

test "a timed comparison prints its ratio or difference, and its verdict" {
  expect "{compare(timer, _ => 0.010, _ => 0.008).report}" == """
    Settled at a ratio of 0.8 ± 0.00018. The candidate is faster.
    125 pairs: 0 warm-up, 125 kept in 125 groups of 1, 0 left over. Batch sizes 1 and 1.
    """

  expect "{compare(timer, _ => 3e-6, _ => 2e-3).report}" == """
    Settled at a ratio of 666.67 ± 0.65. The candidate is slower.
    128 pairs: 3 warm-up, 125 kept in 125 groups of 1, 0 left over. Batch sizes 700 and 1.
    """

  absolute = Options { ..timer, goal: :absolute(1e-4) }
  expect headline(compare(absolute, _ => 0.010, _ => 0.008).report)
    == "Settled at a difference of -2 ± 0.002 ms. The candidate is faster."

  expect headline(compare(absolute, _ => 0.010, _ => 0.010).report)
    == "Settled at a difference of 0 ± 2 µs. No difference shows."
}

test "a simulated comparison says lower, and not faster" {
  sized = Options { ..simulation(:absolute(0.5), 4000), event_size: 100.0 }
  expect headline(compare(sized, weekly, weekly).report)
    == "Settled at a difference of 0 ± 0.4. No difference shows."

  expect headline(compare(sized, weekly, pair => weekly(pair) - 1.0).report)
    == "Settled at a difference of -1 ± 0.4. The candidate is lower."
}

test "a lone reading is in the printed report" {
  options = Options { ..timer, budget: Budget { seconds: 0.185 } }
  expect "{compare(options, _ => 0.010, _ => 0.008).report}" == """
    Not settled: the budget of seconds ran out. There were too few readings to judge. Their rough ratio is 0.8.
    10 pairs: 0 warm-up, 0 kept, 10 left over. The last reading has no pair, and is left over by itself. Batch sizes 1 and 1.
    """
}

test "an unsettled comparison says whether its figures are ratios or differences" {
  ratios = Options { ..timer, budget: Budget { readings: 251 } }
  differences = Options { ..ratios, goal: :absolute(1e-4) }
  expect headline(compare(ratios, _ => 0.010, _ => 0.008).report)
    == "Not settled: the budget of readings ran out. "
      + "A ratio of 0.8 ± 0.00018 is within the goal, but unconfirmed."

  spiked = compare(differences, _ => 0.010, pair => if pair == 80 { 0.02 } else { 0.008 }).report
  expect headline(spiked)
    == "Not settled: the budget of readings ran out. "
      + "A difference of -1.9 ± 0.49 ms is wider than the goal."

  expect headline(compare(ratios, _ => 0.010, pair => 0.004 + F64(pair) * 1e-5).report)
    == "Not settled: the readings kept shifting, between ratios of 0.463 and 0.523, "
      + "until the budget of readings ran out. Their rough ratio is 0.493."

  expect headline(compare(differences, _ => 0.010, pair => 0.004 + F64(pair) * 1e-5).report)
    == "Not settled: the readings kept shifting, between differences of -5.38 ms and -4.78 ms, "
      + "until the budget of readings ran out. Their rough difference is -5.07 ms."
}
