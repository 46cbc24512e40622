// Batches that grow while most of their time is given as extra seconds, as a user sees them.
import settle { Budget, Comparison, ComparisonReport, Options, Version }
import ./helpers { Batch, Run, drive, drive_pairs, timer }

// Each repetition takes 9 ns. `extra` gives a batch's extra seconds, from its repetitions and its
// position.
fn run_with_setup(options: Options, extra: fn(F64, Int) -> F64) -> Run {
  drive(options, (at, count) => Batch { total: count * 9e-9, extra_seconds: extra(count, at) })
}

// The same for two versions, whose repetitions take `cost`. `marked` is a reading that's disturbed.
fn compare_with_setup(
  options: Options,
  cost: fn(Version) -> F64,
  extra: fn(F64, Int) -> F64,
  marked: Int? = none,
) -> ComparisonReport {
  drive_pairs(options, (version, at, count) => {
    Batch {
      total: count * cost(version),
      extra_seconds: extra(count, at),
      is_disturbed: marked == at,
    }
  }).report
}

test "a batch isn't grown to one whose setup would outlast the seconds" {
  (setup, seconds) = each((2.5e-3, 27.78), (0.5e-3, 5.56))
  Run { batches, report } = run_with_setup(timer, (count, _) => count * setup)
  expect batches == [1, 10, 100, 1000, 10_000]
  expect report.outcome == :out_of_budget(:seconds, :too_short)
  expect report.seconds.is_near(seconds, 0.005)
}

test "nor is a pair" {
  report = compare_with_setup(timer, _ => 9e-9, (count, _) => count * 0.5e-3)
  expect report.outcome == :out_of_budget(:seconds, :too_short)
  expect report.pairs.readings == 5 and report.seconds.is_near(11.11, 0.005)
}

test "a setup that's paid once doesn't end a run" {
  report = run_with_setup(timer, (_, at) => if at == 0 { 16.0 } else { 0.0 }).report
  expect report.outcome is :settled(_) and (report.tally.readings, report.batch) == (131, 300_000)
}

test "nor does one that's paid in any later batch, of a run or of a comparison" {
  once = each(0..10)
  alone = run_with_setup(timer, (_, at) => if at == once { 16.0 } else { 0.0 }).report
  paired = compare_with_setup(timer, _ => 9e-9, (_, at) => if at == once { 16.0 } else { 0.0 })
  expect alone.outcome is :settled(_) and paired.outcome is :settled(_)
}

test "a version's rate comes from its own readings, even if it isn't the one that grows" {
  // Two pairs take 22 s, and then a batch has to grow. Only a mark on the slow version's last
  // reading keeps its 11 s out of what's expected.
  (slow, marked, goes_on) = each<(Version, Int?, Bool)>(
    (:baseline, none, false),
    (:candidate, none, false),
    (:baseline, 0, false),
    (:baseline, 3, true),
    (:candidate, 2, true),
  )

  report = compare_with_setup(
    timer,
    version => if version == slow { 0.01 } else { 2e-5 },
    (_, at) => if settle.version_of(at) == slow { 11.0 } else { 0.0 },
    marked,
  )

  expect report.outcome is :out_of_budget(:seconds, _) and (report.readings() > 4) == goes_on
}

// Each repetition has the same `setup`, so two readings show what any larger batch will take.
test "a run only grows to a batch that fits, and only stops short of one that may not" (
  setup: u16,
  seconds: u8,
) {
  budget = Budget { seconds: 1.0 + F64(seconds) }
  Run { batches, report } =
    run_with_setup(Options { ..timer, budget }, (count, _) => count * F64(setup) * 1e-6)
  if batches.size > 2 and batches[batches.size - 2] < report.batch {
    expect report.seconds <= budget.seconds + 1e-9
  }

  if report.outcome is :out_of_budget(_, :too_short) {
    expect report.seconds + 10.0 * F64(report.batch) * (9e-9 + F64(setup) * 1e-6) >= budget.seconds
  }
}

// One repetition's time, in tenths of a microsecond, and its setup in microseconds.
data Work { cost: u8, setup: u16 }

test "a comparison only grows to a pair that fits, for a short reading or to match sizes" (
  works: settle.PerVersion<Work>,
  seconds: u8,
) {
  budget = Budget { seconds: 1.0 + F64(seconds) }
  var comparison = Comparison.new(Options { ..timer, budget }), spent = 0.0
  while comparison.next is :run(version, batch) {
    at = comparison.readings().size
    work = works.of(version)
    (total, extra) =
      (F64(batch) * (1.0 + F64(work.cost)) * 1e-7, F64(batch) * F64(work.setup) * 1e-6)
    spent += total + extra

    // The order alternates, so this version had the other place in the last pair.
    if at >= 4 and comparison.readings()[(at ^ 1) - 2].repetitions < batch {
      expect spent <= budget.seconds + 1e-9
    }

    comparison.record(total, extra)
  }
}
