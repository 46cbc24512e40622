// Ratios of simulations whose readings can be below 0, as a user sees them. The seeds of the counts
// are fixed, so they never vary.
import random
import settle { Budget, Comparison, ComparisonReport, Options }

fn simulation(readings: settle.Count) -> Options {
  Options { source: :simulation, goal: :relative(0.05), budget: Budget { readings } }
}

// `draw` gives the baseline's and the candidate's readings, from the pair's position.
fn run(options: Options, draw: fn(Int) -> (F64, F64)) -> ComparisonReport {
  var comparison = Comparison.new(options), drawn = (0.0, 0.0)
  loop {
    count = comparison.readings().size
    match comparison.next {
      :run(version, _) => {
        if count % 2 == 0 { drawn = draw(count / 2) }
        comparison.record(if version is :baseline { drawn.0 } else { drawn.1 })
      }
      :done(report) => return report
    }
  }
}

fn needs_means_above_0(report: ComparisonReport) -> Bool {
  report.outcome is :out_of_budget(_, :mean_not_positive)
}

// The versions share a noisy profit, and the candidate makes 1.5 times as much of it.
fn compare_profits(mean: F64, seed: Int) -> ComparisonReport {
  var rng = random.new(seed)
  run(simulation(20_000), _ => {
    profit = mean + 100.0 * rng.normal()
    (profit, 1.5 * profit + 0.1 * rng.normal())
  })
}

test "a candidate that loses more isn't called higher" {
  set_time_limit(300s)
  reports = List.filled_by(1000, seed => compare_profits(-5.0, seed))
  expect reports.count(report => report.verdict() == :higher) <= 25
  expect reports.count(report => needs_means_above_0(report)) >= 950
}

test "a candidate that clearly gains more is called higher, though many readings are below 0" {
  reports = List.filled_by(200, seed => compare_profits(50.0, seed))
  expect reports.count(report => report.verdict() == :higher) >= 190
}
