// A function that takes a closure is only proved for the closures that it's given. These give
// `measure` and `compare` ones that can return any totals and fail at any point, so their claims
// cover every run.
import ./settle { ComparisonReport, Options, Report }

pub type OutOfTotals {}

// Measures work whose batches have these totals, in order.
pub fn replay(options: Options, totals: [F64]) -> Report {
  claim never panics

  // A run gets its report, unless a total is missing or invalid.
  claim if totals.size >= options.budget.readings
      and every total in totals { total.is_finite() and total >= 0.0 } {
    succeeds
  }

  var used: Size = 0
  settle.measure(options, _ => {
    total = totals.get(used) else fail OutOfTotals {}
    used += 1
    total
  })
}

// Compares two versions whose batches have these totals, in order.
pub fn replay_pairs(options: Options, baselines: [F64], candidates: [F64]) -> ComparisonReport {
  claim never panics

  var baselines_used: Size = 0, candidates_used: Size = 0
  settle.compare(
    options,
    _ => next_total(baselines, edit baselines_used),
    _ => next_total(candidates, edit candidates_used),
  )
}

fn next_total(totals: [F64], edit used: Size) -> F64 {
  total = totals.get(used) else fail OutOfTotals {}
  used += 1
  total
}
