// How the budget ends a run or a comparison, as a user sees it.
import settle { Budget, Estimate, Options, Sampler }
import ./helpers { PairedRun, compare, is_about, run, run_rounded, timer, without_events }

test "the reading that uses up the budget can't settle the run" {
  estimate = Estimate { mean: 3.0, half_width: 0.0 }
  expect run(without_events(Budget { readings: 125 }), _ => 3.0).outcome
    == :out_of_budget(:readings, :unconfirmed(estimate))

  expect run(without_events(Budget { repetitions: 125 }), _ => 3.0).outcome
    == :out_of_budget(:repetitions, :unconfirmed(estimate))

  expect run(without_events(Budget { readings: 126 }), _ => 3.0).outcome == :settled(estimate)
}

test "of limits that are reached together, readings are named first, and then repetitions" {
  (readings, repetitions, limit) =
    each((3, 3, settle.Limit.readings), (3, 9, :readings), (9, 3, :repetitions), (9, 9, :seconds))

  var sampler = Sampler.new(without_events(Budget { readings, repetitions, seconds: 3.0 }))
  for _ in 0..3 { sampler.record(50.0, extra_seconds: 1.0) }
  expect sampler.next is :done(report)
    and report.outcome == :out_of_budget(limit, :too_few_readings)
}

test "a batch that doesn't fit the budget is never asked for" {
  first_batch = each(7, 11)
  report = run(Options { ..without_events(Budget { repetitions: 10 }), first_batch }, _ => 1.0)
  expect report.outcome == :out_of_budget(:repetitions, :too_few_readings)
  expect report.repetitions == if first_batch == 7 { 7 } else { 0 }
}

test "extra time is charged to the budget, and a finished run takes no more readings" {
  var sampler = Sampler.new(without_events(Budget { seconds: 3.0 }))
  for _ in 0..3 { sampler.record(50.0, extra_seconds: 1.0) }
  expect sampler.next is :done(report)
    and report.outcome == :out_of_budget(:seconds, :too_few_readings)
    and report.seconds == 3.0

  expect sampler.record(50.0) fails :already_done
}

test "the default budget ends a drift after a million readings" {
  set_time_limit(120s)
  report = run(without_events(Budget {}), at => F64(at))
  expect report.outcome is :kept_shifting(:readings, _)
  expect (report.tally.readings, report.tally.warm_up) == (1_000_000, 500_000)
}

test "a timer's readings are charged to the budget" {
  report = run_rounded(timer, _ => 4.0).report
  expect report.outcome == :out_of_budget(:seconds, :too_few_readings)
  expect (report.tally.readings, report.seconds) == (8, 32.0)
}

test "a pair only starts if both batches fit, and it only settles with room for another" {
  (budget, limit) = each(
    (Budget { readings: 251 }, settle.Limit.readings),
    (Budget { repetitions: 251 }, settle.Limit.repetitions),
  )

  PairedRun { requests, report } = compare(Options { ..timer, budget }, _ => 0.010, _ => 0.008)
  expect requests.size == 250 and report.verdict() is none
  expect report.outcome is :out_of_budget(named, :unconfirmed(estimate))
    and named == limit
    and is_about(estimate, 0.8, 0.00018, 1e-7)

  roomy = Options { ..timer, budget: Budget { readings: 252, repetitions: 252 } }
  expect compare(roomy, _ => 0.010, _ => 0.008).report.verdict() == :lower
}

test "if the seconds run out in mid-pair, the lone reading is left over, even if it's too short" {
  (seconds, last) = each((0.185, 0.010), (0.18005, 0.0001))
  options = Options { ..timer, budget: Budget { seconds } }
  PairedRun { requests, report } =
    compare(options, pair => if pair < 10 { 0.010 } else { last }, _ => 0.008)
  expect requests.size == 21 and report.outcome == :out_of_budget(:seconds, :too_few_readings)
  expect report.has_lone_reading and report.pairs.left_over == 10
  expect (report.role(20), report.role(21), report.role(-1)) == (some(:left_over), none, none)
  expect report.kept_means is none
    and report.rough_result is some(ratio)
    and ratio.is_near(0.8, 1e-12)
}
