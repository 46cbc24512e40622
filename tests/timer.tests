// What a timer's readings add to a run, as a user sees it.
import settle { Options, Sampler }
import ./helpers { run_rounded, timer }

test "the interval allows for a timer that rounds every reading the same way" {
  expect run_rounded(timer, _ => 0.0020009).report.outcome is :settled(estimate)
    and estimate.mean == 0.002
    and estimate.half_width == 1e-6
}

test "a timer needs no event size, and ignores one" {
  report = run_rounded(each(timer, Options { ..timer, event_size: 1.0 }), _ => 0.002).report
  expect report.tally.readings == 125
  expect report.outcome == :settled(settle.Estimate { mean: 0.002, half_width: 1e-6 })
}

test "a timer's readings are charged to the budget" {
  report = run_rounded(timer, _ => 4.0).report
  expect report.outcome == :out_of_budget(:seconds, :too_few_readings)
  expect (report.tally.readings, report.seconds) == (8, 32.0)
}

test "a negative time is refused" {
  var sampler = Sampler.new(timer)
  expect sampler.record(-0.001) fails :negative_time
  expect sampler.readings().is_empty()
  expect settle.measure(timer, _ => -0.001) fails settle.Refusal.negative_time
}
