// When readings that move may still settle, as a user sees it.
import math { tau }
import random
import settle { Budget, Estimate, Options, Report }
import ./helpers {
  Batch, compare, drive, drive_pairs, headline, is_about, run, run_marked, simulation, timer,
  weekly,
}

const loose = simulation(:relative(0.05), 4000)

// Each batch has 3 repetitions, whose results `value` gives, and takes 1 second.
fn run_spending(budget: Budget, value: fn(Int) -> F64) -> Report {
  options = Options { ..loose, first_batch: 3, budget }
  drive(options, (at, count) => Batch { total: value(at) * count, extra_seconds: 1.0 }).report
}

fn wave(at: Int) -> F64 { 100.0 + (tau * F64(at) / 1000.0).sin() }

// 99 and 101 take turns, four readings at a time.
fn steps(at: Int) -> F64 {
  if at / 4 % 2 == 0 { 99.0 } else { 101.0 }
}

test "a wave inside the goal settles at the second look after it has spent as much as is left" {
  report = run(loose, wave)
  expect report.outcome is :settled(estimate)
    and estimate.covers_drift
    and (estimate.mean - 100.0339).abs() < 0.00005
    and (estimate.half_width - 1.0071).abs() < 0.00005

  expect "{report}" == """
    Settled at 100 ± 1, which covers a drift.
    2,892 readings: 0 warm-up, 2,816 kept in 22 groups of 128, 76 left over. Batch size 1.
    """
}

fn raised_wave(pair: Int) -> F64 { weekly(pair) + 10.0 + (tau * F64(pair) / 1000.0).sin() }

test "a difference settles through a drift, once its pairs have spent as much as is left" {
  report = compare(simulation(:absolute(5.0), 8000), weekly, raised_wave).report
  expect report.pairs.readings == 2892 and report.verdict() == :higher
  expect report.outcome is :settled(estimate)
    and estimate.covers_drift
    and is_about(estimate, 10.0339, 1.0071, 0.00005)

  expect headline(report)
    == "Settled at a difference of 10 ± 1, which covers a drift. The candidate is higher."
}

test "a wave that's wider than the goal keeps shifting" {
  expect headline(run(Options { ..loose, goal: :relative(0.005) }, wave))
    == "Not settled: the readings kept shifting, between 99 and 101, "
      + "until the budget of readings ran out. Their rough mean is 100."
}

test "a trend inside the goal keeps shifting, since its warm-up never ends" {
  expect headline(run(loose, at => 100.0 + F64(at) / 10_000.0))
    == "Not settled: the readings kept shifting, between 100.2 and 100.4, "
      + "until the budget of readings ran out. Their rough mean is 100.3."
}

test "spending exactly as much as is left of any one limit is enough for a drift, and less isn't" {
  // The looks are at 2,313, 2,892 and 3,615 readings, each of 3 repetitions and 1 second.
  (budget, readings) = each(
    (Budget { readings: 4626, seconds: 1e9 }, 2892),
    (Budget { readings: 4627, seconds: 1e9 }, 3615),
    (Budget { repetitions: 13_878, seconds: 1e9 }, 2892),
    (Budget { repetitions: 13_879, seconds: 1e9 }, 3615),
    (Budget { seconds: 4626.0 }, 2892),
    (Budget { seconds: 4626.5 }, 3615),
  )

  report = run_spending(budget, wave)
  expect report.outcome is :settled(_) and report.tally.readings == readings
}

// Work that keeps slowing down.
fn trend(at: Int) -> F64 { 0.010 * (1.0 + (F64(at) / 1500.0).powi(2)) }

test "a stall doesn't let a trend settle, whether it's marked or trimmed as warm-up" {
  (slow, seconds, is_marked, highest, readings) =
    each((50, 15.0, true, "16.4", 1228), (0, 16.0, false, "15.7", 1167))

  report = run_marked(timer, if is_marked { [slow] } else { [] }, at => {
    if at == slow { seconds } else { trend(at) }
  }).report

  expect headline(report).starts_with(
    "Not settled: the readings kept shifting, between 10 ms and {highest} ms, "
      + "until the budget of seconds ran out."
  )

  expect report.tally.readings == readings
}

// README.md gives this as a limit.
test "only a stall that spends nearly all of the seconds lets a trend have a drift interval" {
  shifting = run_marked(timer, [50], at => if at == 50 { 27.0 } else { trend(at) }).report
  expect shifting.tally.readings == 298
  expect headline(shifting).starts_with(
    "Not settled: the readings kept shifting, between 10 ms and 10.38 ms, "
      + "until the budget of seconds ran out."
  )

  covered = run_marked(timer, [50], at => if at == 50 { 29.0 } else { trend(at) }).report
  expect covered.tally.readings == 101
  expect covered.outcome is :out_of_budget(:seconds, :unconfirmed(estimate))
    and estimate.covers_drift
    and is_about(estimate, 0.010015, 0.000029, 5e-7)
}

test "a wave waits as long for its drift interval if marked readings came first" {
  marked = each(0, 2000)
  options = Options { ..loose, budget: Budget { readings: 4000 + marked } }
  report = run_marked(options, List.filled_by(marked, at => at), at => wave(at - marked)).report
  expect (report.tally.readings, report.tally.kept) == (marked + 2892, 2816)
  expect report.outcome is :settled(estimate)
    and estimate.covers_drift
    and (estimate.mean - 100.0339).abs() < 0.00005
    and (estimate.half_width - 1.0071).abs() < 0.00005
}

test "a drift's wait leaves out what the warm-up spent, of any one limit" {
  // At the look at 2,313 readings, all but the first count. Each has 3 repetitions and 1 second.
  (budget, readings) = each(
    (Budget { readings: 4625, seconds: 1e9 }, 2892),
    (Budget { readings: 4626, seconds: 1e9 }, 3615),
    (Budget { repetitions: 13_875, seconds: 1e9 }, 2892),
    (Budget { repetitions: 13_876, seconds: 1e9 }, 3615),
    (Budget { seconds: 4625.0 }, 2892),
    (Budget { seconds: 4625.5 }, 3615),
  )

  report = run_spending(budget, at => if at == 0 { 1e6 } else { wave(at) })
  expect report.outcome is :settled(_)
  expect (report.tally.readings, report.tally.warm_up) == (readings, 1)
}

test "a comparison's drift interval waits until its usable pairs have spent as much as is left" {
  // Two pairs are left out, so there's a look after 4,630 readings, of which 4,626 count.
  (budget, pairs) = each(
    (Budget { readings: 9256, seconds: 1e9 }, 2894),
    (Budget { readings: 9257, seconds: 1e9 }, 3617),
    (Budget { repetitions: 27_768, seconds: 1e9 }, 2894),
    (Budget { repetitions: 27_769, seconds: 1e9 }, 3617),
    (Budget { seconds: 9256.0 }, 2894),
    (Budget { seconds: 9256.5 }, 3617),
  )

  goal = each(settle.Goal.relative(0.05), :absolute(5.0))
  options = Options { ..loose, goal, event_size: 0.0, first_batch: 3, budget }
  report = drive_pairs(options, (version, at, count) => {
    value = if version is :baseline { 100.0 } else { wave(at / 2 - 2) }
    Batch { total: count * value, extra_seconds: 1.0, is_disturbed: at == 0 }
  }).report

  expect report.outcome is :settled(estimate) and estimate.covers_drift
  expect report.pairs.readings == pairs
}

test "a drift interval at the budget's end is unconfirmed" {
  report = run(Options { ..loose, budget: Budget { readings: 2892 }, min_readings: 2313 }, wave)
  expect report.outcome is :out_of_budget(:readings, :unconfirmed(estimate))
    and estimate.covers_drift
  expect headline(report).ends_with("100 ± 1 is within the goal, but unconfirmed.")
}

test "a drift interval needs the minimum readings, and the minimum groups of four" {
  (min_readings, min_groups, has_interval) =
    each((4000, 1000, true), (4001, 1000, false), (4000, 1001, false))
  outcome = run(Options { ..loose, min_readings, min_groups }, wave).outcome
  expect if has_interval {
    outcome is :out_of_budget(_, :unconfirmed(_))
  } else {
    outcome is :kept_shifting(_, _)
  }
}

test "readings that only depend on each other get a drift interval, which may just reach the goal" {
  options = Options { ..loose, min_readings: 80, budget: Budget { readings: 80 } }
  expect run(Options { ..options, goal: :absolute(1.0) }, steps).outcome
    == :out_of_budget(:readings, :unconfirmed(Estimate {
      mean: 100.0,
      half_width: 1.0,
      covers_drift: true,
    }))

  expect run(Options { ..options, goal: :absolute(0.999) }, steps).outcome
    == :out_of_budget(:readings, :still_correlated)
}

test "a drift around exactly 0 doesn't meet a relative goal, and is reported as it was" {
  options = Options { ..loose, min_readings: 80, budget: Budget { readings: 80 } }
  expect run(options, at => steps(at) - 100.0).outcome
    == :out_of_budget(:readings, :still_correlated)
}

test "a drift interval allows for the timer's rounding" {
  budget = Budget { readings: 80, seconds: 1e9 }
  options = Options { ..loose, source: :timer(0.0625), min_readings: 80, budget }
  expect run(options, steps).outcome is :out_of_budget(_, :unconfirmed(estimate))
    and estimate.half_width == 1.0625
}

// Of 103 readings, the last three are left over, but make smaller groups look correlated.
fn late_jump(at: Int) -> F64 {
  if at < 100 { 100.0 } else { 101.0 }
}

test "kept readings that never varied only get a drift interval with an event's size" {
  options = Options { ..loose, budget: Budget { readings: 103 } }
  expect run(options, late_jump).outcome == :out_of_budget(:readings, :still_correlated)
  expect run(Options { ..options, event_size: 10.0 }, late_jump).outcome
      is :out_of_budget(_, :unconfirmed(estimate))
    and estimate.covers_drift
    and (estimate.half_width - 0.29957).abs() < 0.00001
}

test "an ordinary interval and a drift interval confirm each other, in either order" {
  // The looks are at 82 and 103 readings, and only one of them ends just after the jump.
  (jump_at, covers_drift) = each((100, true), (80, false))
  options = Options { ..loose, event_size: 0.0, min_readings: 82, budget: Budget { readings: 150 } }
  report = run(options, at => {
    if at < jump_at { 100.0 } else if at < jump_at + 3 or at % 2 == 1 { 101.0 } else { 99.0 }
  })

  expect report.tally.readings == 103
  expect report.outcome is :settled(estimate) and estimate.covers_drift == covers_drift
}

// The means of a report's groups. They're exact, since the readings are small whole numbers.
fn group_means(report: Report, readings: [Int]) -> List<F64> {
  tally = report.tally
  List.filled_by(tally.groups, group => {
    first = tally.warm_up + group * tally.group_size
    F64(readings[first..first + tally.group_size].sum()) / F64(tally.group_size)
  })
}

test "a drift interval reaches the farthest group, and is given whenever that's within the goal" (
  seed: Int,
  height: u8,
  period: u8,
  level: i8,
  extra: u8,
  goal: u8,
) {
  // There's too much noise for a usual value, so nothing is allowed for missed events.
  var rng = random.new(seed)
  readings = List.filled_by(200 + 4 * Int(extra), at => {
    phase = tau * F64(at) / (50.0 + F64(period))
    level + rng.below(8) + (F64(height) * phase.sin()).to_int_clamped(-255, 255)
  })

  reach = 1.0 + F64(goal)
  options = Options { ..loose, goal: :absolute(reach), budget: Budget { readings: readings.size } }
  report = run(options, at => F64(readings[at]))
  means = group_means(report, readings)
  mean = means.sum() / F64(means.size)
  farthest = means.map(group => (group - mean).abs()).max() else panic("there are no groups")
  match report.outcome {
    :settled(estimate) | :out_of_budget(_, :unconfirmed(estimate)) if estimate.covers_drift => {
      expect means.all(group => estimate.low() <= group <= estimate.high())
      expect (estimate.mean - mean).abs() < 1e-9 and (estimate.half_width - farthest).abs() < 1e-9
      expect 2 * report.tally.readings >= readings.size and report.tally.group_size >= 4
    }
    :kept_shifting(_, _) | :out_of_budget(_, :still_correlated) => {
      expect farthest > reach - 1e-9 or report.tally.warm_up == readings.size / 2
    }
    else => {}
  }
}
