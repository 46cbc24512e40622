// How batches grow, as a user sees it.
import settle { Budget, Options, Sampler }
import ./helpers { Run, run_rounded, timer }

test "batches grow until they last a thousand ticks, and the short ones are warm-up" {
  Run { batches, report } = run_rounded(timer, _ => 7.3e-9)
  expect batches[..8] == [1, 10, 100, 1000, 10_000, 100_000, 300_000, 300_000]
  expect (report.batch, report.tally.warm_up, report.tally.kept) == (300_000, 6, 125)
  expect report.outcome is :settled(_)
}

test "work that's slow enough is timed one repetition at a time" {
  expect run_rounded(timer, _ => 0.002).batches == List.filled(125, 1)
}

test "the interval allows for a timer that rounds every reading the same way" {
  expect run_rounded(timer, _ => 0.0020009).report.outcome is :settled(estimate)
    and estimate.mean == 0.002
    and estimate.half_width == 1e-6
}

test "a timer needs no event size, and ignores one" {
  report = run_rounded(each(timer, Options { ..timer, event_size: 1.0 }), _ => 0.002).report
  expect report.tally.readings == 125
  expect report.outcome == :settled(settle.Estimate { mean: 0.002, half_width: 1e-6 })
}

test "a slow start doesn't leave the batches too short" {
  cold = each(1, 110)
  Run { batches, report } = run_rounded(timer, at => if at < cold { 0.005 } else { 3e-5 })
  expect batches[cold..cold + 4] == [1, 10, 70, 70]
  expect (report.tally.warm_up, report.tally.kept) == (cold + 2, 125)
  expect report.outcome is :settled(estimate) and estimate.low() <= 3e-5 <= estimate.high()
}

test "a tight goal makes the batches longer" {
  goal = each(settle.Goal.relative(1e-4), settle.Goal.absolute(1e-10))
  report =
    run_rounded(Options { ..timer, goal, budget: Budget { seconds: 60.0 } }, _ => 1e-6).report
  expect report.batch >= 100_000
  expect report.outcome is :settled(estimate) and estimate.half_width <= 1.001e-11
}

test "work that takes no time uses up the repetitions, without overflow" {
  repetitions = each(1, 1000, Int.max_value())
  zero = each(0.0, -0.0)
  report = run_rounded(Options { ..timer, budget: Budget { repetitions } }, _ => zero).report
  expect report.outcome == :out_of_budget(:repetitions, :too_short)
  expect repetitions / 10 < report.repetitions <= repetitions
  expect report.tally.warm_up == report.tally.readings
}

test "a reading of no time makes the batch ten times as large, whatever the goal" {
  var sampler =
    Sampler.new(Options { ..timer, goal: each(settle.Goal.relative(0.5), :absolute(1.0)) })
  sampler.record(each(0.0, -0.0))
  expect sampler.next == :run(10)
}

test "a batch isn't grown to more than the time that's left" {
  Run { batches, report } = run_rounded(Options { ..timer, goal: :relative(1e-9) }, _ => 0.1)
  expect batches == [1, 10, 100]
  expect report.outcome == :out_of_budget(:seconds, :too_short)
}

test "limits are named in the same order when the batch has to grow" {
  // The first batch uses up the seconds, and the second would be of 10.
  (readings, repetitions, limit) =
    each((1, 10, settle.Limit.readings), (9, 10, :repetitions), (9, 11, :seconds))

  var sampler =
    Sampler.new(Options { ..timer, budget: Budget { readings, repetitions, seconds: 1.0 } })
  sampler.record(0.0, extra_seconds: 1.0)
  expect sampler.next is :done(report) and report.outcome == :out_of_budget(limit, :too_short)
}

test "a timer's readings are charged to the budget" {
  report = run_rounded(timer, _ => 4.0).report
  expect report.outcome == :out_of_budget(:seconds, :too_few_readings)
  expect (report.tally.readings, report.seconds) == (8, 32.0)
}

test "a negative time is refused" {
  var sampler = Sampler.new(timer)
  expect sampler.record(-0.001) fails :negative_time
  expect sampler.readings().is_empty()
  expect settle.measure(timer, _ => -0.001) fails settle.Refusal.negative_time
}
