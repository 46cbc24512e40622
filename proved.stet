// A function that takes a closure is only proved for the closures that it's given. This gives
// `measure` one that can return any totals and fail at any point, so its claims cover every run.
import ./settle { Options, Report }

pub type OutOfTotals {}

// Measures work whose batches have these totals, in order.
pub fn replay(options: Options, totals: [F64]) -> Report {
  claim never panics

  // A run gets its report, unless a total is missing or invalid.
  claim if totals.size >= options.budget.readings
      and every total in totals { total.is_finite() and total >= 0.0 } {
    succeeds
  }

  var used: Size = 0
  settle.measure(options, _ => {
    total = totals.get(used) else fail OutOfTotals {}
    used += 1
    total
  })
}
