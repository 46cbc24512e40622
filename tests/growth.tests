// How batches grow, in a run and in a comparison, as a user sees it.
import settle { Budget, Comparison, ComparisonReport, Options, PerVersion, Sampler, Version }
import ./helpers { Batch, PairedRun, Run, compare, drive, drive_pairs, run, run_rounded, timer }

// A reading that's too short grows its batch.

test "batches grow until they last a thousand ticks, and the short ones are warm-up" {
  Run { batches, report } = run_rounded(timer, _ => 7.3e-9)
  expect batches[..8] == [1, 10, 100, 1000, 10_000, 100_000, 300_000, 300_000]
  expect (report.batch, report.tally.warm_up, report.tally.kept) == (300_000, 6, 125)
  expect report.outcome is :settled(_)
}

test "work that's slow enough is timed one repetition at a time" {
  expect run_rounded(timer, _ => 0.002).batches == List.filled(125, 1)
}

test "a slow start doesn't leave the batches too short" {
  cold = each(1, 110)
  Run { batches, report } = run_rounded(timer, at => if at < cold { 0.005 } else { 3e-5 })
  expect batches[cold..cold + 4] == [1, 10, 70, 70]
  expect (report.tally.warm_up, report.tally.kept) == (cold + 2, 125)
  expect report.outcome is :settled(estimate) and estimate.low() <= 3e-5 <= estimate.high()
}

test "a tight goal makes the batches longer" {
  goal = each(settle.Goal.relative(1e-4), settle.Goal.absolute(1e-10))
  report =
    run_rounded(Options { ..timer, goal, budget: Budget { seconds: 60.0 } }, _ => 1e-6).report
  expect report.batch >= 100_000
  expect report.outcome is :settled(estimate) and estimate.half_width <= 1.001e-11
}

test "a reading of no time makes the batch ten times as large, whatever the goal" {
  var sampler =
    Sampler.new(Options { ..timer, goal: each(settle.Goal.relative(0.5), :absolute(1.0)) })
  sampler.record(each(0.0, -0.0))
  expect sampler.next == :run(10)
}

test "each version has its own batch size" {
  fast = compare(timer, _ => 2e-3, _ => 3e-6)
  expect fast.batches(:candidate) == [1, 10, 100] + List.filled(125, 700)
  expect fast.batches(:baseline) == List.filled(128, 1)
  expect (fast.report.pairs.readings, fast.report.pairs.warm_up) == (128, 3)
  expect fast.report.outcome is :settled(estimate) and estimate.mean.is_near(0.0015, 1e-12)

  slow = compare(timer, _ => 3e-6, _ => 2e-3).report
  expect slow.pairs == fast.report.pairs and slow.verdict() == :higher
  expect slow.batches == PerVersion { baseline: 700, candidate: 1 }
  expect slow.outcome is :settled(estimate) and estimate.mean.is_near(666.67, 0.005)
}

test "a late short reading starts both versions over, whether it's first in its pair or second" {
  cold = each(110, 111)
  found = compare(timer, _ => 0.002, pair => if pair < cold { 0.005 } else { 3e-5 })
  expect found.batches(:candidate)[cold..cold + 4] == [1, 10, 70, 70]
  expect (found.report.pairs.warm_up, found.report.pairs.kept) == (cold + 2, 125)
}

// The look at 387 readings is on target, and the short reading comes before the next.
fn cold_then_short(at: Int) -> F64 {
  if at == 450 { 0.0 } else if at < 110 { 0.009 } else { 0.004 }
}

test "a run that starts over after a good look needs two more" {
  report = run(timer, cold_then_short)
  expect report.outcome is :settled(estimate) and estimate.mean.is_near(0.004, 1e-12)
  expect (report.tally.readings, report.tally.warm_up, report.tally.kept) == (576, 451, 125)
  expect report.batch == 10
}

test "a comparison that starts over after a good look needs two more" {
  report = compare(timer, pair => if pair == 450 { 0.0 } else { 0.004 }, cold_then_short).report
  expect report.outcome is :settled(estimate) and estimate.mean.is_near(1.0, 1e-12)
  expect (report.pairs.readings, report.pairs.warm_up, report.pairs.kept) == (576, 451, 125)
  expect report.batches == PerVersion { baseline: 10, candidate: 10 }
}

// A comparison's two sizes are matched, unless its means are far apart.

// Each repetition always takes the same time.
fn compare_steady(options: Options, baseline: F64, candidate: F64) -> ComparisonReport {
  compare(options, _ => baseline, _ => candidate).report
}

test "a function with a fixed cost for each batch isn't slower than itself" {
  (tick, cold) = each((1e-9, 200.0), (1e-6, 300.0))
  report = drive_pairs(Options { source: :timer(tick) }, (_, at, count) => {
    Batch { total: tick * (30.0 + 10.0 * count + if at == 0 { cold } else { 0.0 }) }
  }).report

  expect report.verdict() == :no_difference_shows
  expect report.batches.baseline == report.batches.candidate
  expect report.outcome is :settled(estimate) and estimate.mean == 1.0
}

test "versions within a factor of two settle with the larger batch size" {
  report = compare_steady(timer, 1.2e-3, 0.9e-3)
  expect report.batches == PerVersion { baseline: 3, candidate: 3 }
  expect report.outcome is :settled(estimate) and estimate.mean.is_near(0.75, 1e-12)
}

test "versions that are further apart keep their own batch sizes" {
  (baseline, candidate, pairs, batch) = each((1.9e-3, 0.9e-3, 126, 3), (2e-3, 3e-6, 128, 700))
  report = compare_steady(timer, baseline, candidate)
  expect report.verdict() == :lower and report.pairs.readings == pairs
  expect (report.batches.baseline, report.batches.candidate) == (1, batch)
}

test "sizes are matched at the first look, even for means exactly twice apart, and it starts over" {
  goal = each(settle.Goal.relative(0.01), :absolute(1e-4))
  (short, long) = (F64(1).ldexp(-10), F64(1).ldexp(-9))
  (baseline, candidate) = each((short, long), (long, short))
  report = compare_steady(Options { ..timer, goal }, baseline, candidate)
  expect report.batches == PerVersion { baseline: 3, candidate: 3 }
  expect (report.pairs.warm_up, report.pairs.kept) == (101, 125) and report.outcome is :settled(_)
}

test "sizes are matched at a later look, once the kept means are within a factor of two" {
  report = compare(timer, pair => if pair < 110 { 1.9e-3 } else { 1.2e-3 }, _ => 0.9e-3).report
  expect report.outcome is :settled(estimate) and estimate.mean.is_near(0.75, 1e-12)
  expect (report.pairs.readings, report.pairs.warm_up, report.pairs.kept) == (283, 158, 125)
  expect report.batches == PerVersion { baseline: 3, candidate: 3 }
}

test "a look that keeps no pairs matches no sizes" {
  report = compare_steady(Options { ..timer, min_readings: 1 }, 2e-3, 3e-6)
  expect report.batches == PerVersion { baseline: 1, candidate: 700 }
}

test "a matched pair has to fit the budget, like any that has grown" {
  // The first look comes after 402 repetitions and 0.3921 s. A matched pair takes 6 and 0.0063 s.
  (budget, limit, pairs) = each<(Budget, settle.Limit, Int)>(
    (Budget { repetitions: 407 }, :repetitions, 101),
    (Budget { repetitions: 408 }, :repetitions, 102),
    (Budget { seconds: 0.3983 }, :seconds, 101),
    (Budget { seconds: 0.3985 }, :seconds, 102),
  )

  report = compare_steady(Options { ..timer, budget }, 1.2e-3, 0.9e-3)
  expect (report.pairs.readings, report.pairs.warm_up) == (pairs, 101)
  expect report.outcome
    == :out_of_budget(limit, if pairs == 101 { :too_short } else { :too_few_readings })
}

// Times are in ticks. Each of the first readings may be cold, by its own amount.
test "no fixed cost or cold start makes a function differ from itself" (
  fixed: u8,
  cost: u8,
  cold: [u8; 6],
  is_ratio: Bool,
) {
  goal: settle.Goal = if is_ratio { :relative(0.01) } else { :absolute(1e-6) }
  report = drive_pairs(Options { ..timer, goal }, (_, at, count) => {
    ticks = F64(fixed) + (1.0 + F64(cost)) * count + 4.0 * F64(cold.get(at) else 0)
    Batch { total: 1e-6 * ticks }
  }).report

  expect report.verdict() == :no_difference_shows
}

// A grown batch has to fit the budget, with its extra seconds.

test "work that takes no time uses up the repetitions, without overflow" {
  repetitions = each(1, 1000, Int.max_value())
  zero = each(0.0, -0.0)
  report = run_rounded(Options { ..timer, budget: Budget { repetitions } }, _ => zero).report
  expect report.outcome == :out_of_budget(:repetitions, :too_short)
  expect repetitions / 10 < report.repetitions <= repetitions
  expect report.tally.warm_up == report.tally.readings
}

test "a batch isn't grown to more than the time that's left" {
  Run { batches, report } = run_rounded(Options { ..timer, goal: :relative(1e-9) }, _ => 0.1)
  expect batches == [1, 10, 100]
  expect report.outcome == :out_of_budget(:seconds, :too_short)
}

test "limits are named in the same order when the batch has to grow" {
  // The first batch uses up the seconds, and the second would be of 10.
  (readings, repetitions, limit) =
    each((1, 10, settle.Limit.readings), (9, 10, :repetitions), (9, 11, :seconds))

  var sampler =
    Sampler.new(Options { ..timer, budget: Budget { readings, repetitions, seconds: 1.0 } })
  sampler.record(0.0, extra_seconds: 1.0)
  expect sampler.next is :done(report) and report.outcome == :out_of_budget(limit, :too_short)
}

test "a grown pair has to fit the budget, and the first limit in its way is named" {
  // The first pair takes a second, and so would the next, which is of 1 and 10 repetitions.
  (readings, repetitions, limit) =
    each((3, 12, settle.Limit.readings), (4, 12, :repetitions), (4, 13, :seconds))

  options = Options { ..timer, budget: Budget { readings, repetitions, seconds: 2.0 } }
  PairedRun { requests, report } = compare(options, _ => 1.0, _ => 0.0)
  expect requests.size == 2 and report.outcome == :out_of_budget(limit, :too_short)
}

// Each repetition takes 9 ns. `extra` gives a batch's extra seconds, from its repetitions and its
// position.
fn run_with_setup(options: Options, extra: fn(F64, Int) -> F64) -> Run {
  drive(options, (at, count) => Batch { total: count * 9e-9, extra_seconds: extra(count, at) })
}

// The same for two versions, whose repetitions take `cost`. `marked` is a reading that's disturbed.
fn compare_with_setup(
  options: Options,
  cost: fn(Version) -> F64,
  extra: fn(F64, Int) -> F64,
  marked: Int? = none,
) -> ComparisonReport {
  drive_pairs(options, (version, at, count) => {
    Batch {
      total: count * cost(version),
      extra_seconds: extra(count, at),
      is_disturbed: marked == at,
    }
  }).report
}

test "a batch isn't grown to one whose setup would outlast the seconds" {
  (setup, seconds) = each((2.5e-3, 27.78), (0.5e-3, 5.56))
  Run { batches, report } = run_with_setup(timer, (count, _) => count * setup)
  expect batches == [1, 10, 100, 1000, 10_000]
  expect report.outcome == :out_of_budget(:seconds, :too_short)
  expect report.seconds.is_near(seconds, 0.005)
}

test "a pair isn't grown to one whose setup would outlast the seconds" {
  report = compare_with_setup(timer, _ => 9e-9, (count, _) => count * 0.5e-3)
  expect report.outcome == :out_of_budget(:seconds, :too_short)
  expect report.pairs.readings == 5 and report.seconds.is_near(11.11, 0.005)
}

test "a setup that's paid once doesn't end a run" {
  report = run_with_setup(timer, (_, at) => if at == 0 { 16.0 } else { 0.0 }).report
  expect report.outcome is :settled(_) and (report.tally.readings, report.batch) == (131, 300_000)
}

test "a setup that's paid once, in any of the first batches, doesn't end a run or a comparison" {
  once = each(0..10)
  alone = run_with_setup(timer, (_, at) => if at == once { 16.0 } else { 0.0 }).report
  paired = compare_with_setup(timer, _ => 9e-9, (_, at) => if at == once { 16.0 } else { 0.0 })
  expect alone.outcome is :settled(_) and paired.outcome is :settled(_)
}

test "a version's rate comes from its own readings, even if it isn't the one that grows" {
  // Two pairs take 22 s, and then a batch has to grow. Only a mark on the slow version's last
  // reading keeps its 11 s out of what's expected.
  (slow, marked, goes_on) = each<(Version, Int?, Bool)>(
    (:baseline, none, false),
    (:candidate, none, false),
    (:baseline, 0, false),
    (:baseline, 3, true),
    (:candidate, 2, true),
  )

  report = compare_with_setup(
    timer,
    version => if version == slow { 0.01 } else { 2e-5 },
    (_, at) => if settle.version_of(at) == slow { 11.0 } else { 0.0 },
    marked,
  )

  expect report.outcome is :out_of_budget(:seconds, _) and (report.readings() > 4) == goes_on
}

// Each repetition has the same `setup`, so two readings show what any larger batch will take.
test "a run only grows to a batch that fits, and only stops short of one that may not" (
  setup: u16,
  seconds: u8,
) {
  budget = Budget { seconds: 1.0 + F64(seconds) }
  Run { batches, report } =
    run_with_setup(Options { ..timer, budget }, (count, _) => count * F64(setup) * 1e-6)
  if batches.size > 2 and batches[batches.size - 2] < report.batch {
    expect report.seconds <= budget.seconds + 1e-9
  }

  if report.outcome is :out_of_budget(_, :too_short) {
    expect report.seconds + 10.0 * F64(report.batch) * (9e-9 + F64(setup) * 1e-6) >= budget.seconds
  }
}

// One repetition's time, in tenths of a microsecond, and its setup in microseconds.
data Work { cost: u8, setup: u16 }

test "a comparison only grows to a pair that fits, for a short reading or to match sizes" (
  works: PerVersion<Work>,
  seconds: u8,
) {
  budget = Budget { seconds: 1.0 + F64(seconds) }
  var comparison = Comparison.new(Options { ..timer, budget }), spent = 0.0
  while comparison.next is :run(version, batch) {
    at = comparison.readings().size
    work = works.of(version)
    (total, extra) =
      (F64(batch) * (1.0 + F64(work.cost)) * 1e-7, F64(batch) * F64(work.setup) * 1e-6)
    spent += total + extra

    // The order alternates, so this version had the other place in the last pair.
    if at >= 4 and comparison.readings()[(at ^ 1) - 2].repetitions < batch {
      expect spent <= budget.seconds + 1e-9
    }

    comparison.record(total, extra)
  }
}
