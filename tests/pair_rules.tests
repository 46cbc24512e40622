// Checks whole comparisons on arbitrary readings against what the user saw go in, using only the
// public interface.
import math { tau }
import random
import settle { Budget, Comparison, ComparisonReport, Options, Reading, Role, Version }

// A version starts at one level and jumps to another, so there are warm-ups and sudden speed-ups.
data Work { first: u8, jump_at: u8, then: u8, noise: u8 }

data Setup {
  is_timed: Bool,
  is_relative: Bool,
  min_readings: u8,
  spare_readings: u8,
  is_short_of_time: Bool,
  is_short_of_repetitions: Bool,
}

fn Setup.options(self) -> Options {
  Options {
    source: if @is_timed { :timer(0.1) } else { :simulation },
    goal: if @is_relative { :relative(0.05) } else { :absolute(2.0) },
    min_groups: 10,
    min_readings: 1 + Int(@min_readings),
    budget: Budget {
      seconds: if @is_short_of_time { 30_000.0 } else { 1e9 },
      readings: 2000 - 7 * Int(@spare_readings),
      repetitions: if @is_short_of_repetitions { 1000 } else { 1_000_000 },
    },
  }
}

// A reading as the user gave it.
data Given { version: Version, reading: Reading }

fn mean_of(batches: [Given], version: Version) -> F64 {
  own = batches.filter(batch => batch.version == version)
  own.map(batch => batch.reading.per_repetition()).sum() / F64(own.size)
}

fn result_of(batches: [Given], is_ratio: Bool) -> F64 {
  (baseline, candidate) = (mean_of(batches, :baseline), mean_of(batches, :candidate))
  if is_ratio { candidate / baseline } else { candidate - baseline }
}

fn check_report(report: ComparisonReport, given: [Given], options: Options) {
  pairs = report.pairs
  expect List.filled_by(report.readings(), at => report.role(at) else panic("no role"))
    == List.filled(2 * pairs.warm_up, Role.warm_up)
      + List.filled(2 * pairs.kept, Role.kept)
      + List.filled(given.size - 2 * (pairs.warm_up + pairs.kept), Role.left_over)

  expect given.size % 2 == 0 or report.seconds >= options.budget.seconds
  expect report.is_ratio == (options.goal is :relative(_))
  kept = given[2 * pairs.warm_up..2 * (pairs.warm_up + pairs.kept)]
  expect kept.all(batch => batch.reading.repetitions == report.batches.of(batch.version))
  if options.source is :timer(_) { expect kept.all(batch => batch.reading.total >= 100.0) }

  expect (report.kept_means is none) == kept.is_empty()
  if report.kept_means is some(means) {
    expect Version.all.all(version => means.of(version).is_near(mean_of(kept, version), 1e-9))
  }

  expect (report.verdict() is not none) == (report.outcome is :settled(_))
  :settled(estimate) = report.outcome else return
  expect estimate.mean.is_near(result_of(kept, report.is_ratio), 1e-9)
  expect estimate.half_width <= if report.is_ratio { 0.05 * estimate.mean } else { 2.0 }
  expect pairs.groups >= options.min_groups and pairs.readings > options.min_readings
  expect given.size + 2 <= options.budget.readings and report.seconds < options.budget.seconds
}

test "every comparison keeps the rules" (setup: Setup, baseline: Work, candidate: Work, seed: Int) {
  options = setup.options()
  var comparison = Comparison.new(options), rng = random.new(seed)
  var given = List<Given>(), spent = 0, seconds = 0.0
  while comparison.next is :run(version, repetitions) {
    spent += repetitions
    expect given.size < options.budget.readings and spent <= options.budget.repetitions
    expect seconds < options.budget.seconds
    expect (version is :baseline) == (given.size / 2 % 2 == given.size % 2)

    work = if version is :baseline { baseline } else { candidate }
    level = if given.size < work.jump_at { work.first } else { work.then }
    total = F64(repetitions) * (F64(level) + F64(work.noise) * rng.float())
    if setup.is_timed { seconds += total }
    given.push(Given { version, reading: Reading { repetitions, total } })
    comparison.record(total)
  }

  :done(report) = comparison.next else panic("the loop ended early")
  expect comparison.readings() == given.map(batch => batch.reading)
  expect (report.repetitions, report.seconds) == (spent, seconds)
  check_report(report, given, options)
}

// Each version's readings are drawn from a few numbers of any size.
test "no finite readings cause a panic, or a NaN" (
  goal: settle.Goal,
  event_size: settle.NonNegative?,
  baselines: [F64],
  candidates: [F64],
  seed: Int,
) {
  source = each(settle.Source.simulation, :timer(5e-324))
  budget = Budget { readings: 400, seconds: F64.max_value() }
  var comparison = Comparison.new(Options { source, goal, event_size, budget })
  var rng = random.new(seed)
  while comparison.next is :run(version, _) {
    drawn = rng.choice(if version is :baseline { baselines } else { candidates }) else 1.0
    total = if drawn.is_finite() { drawn } else { 1.0 }
    comparison.record(if source is :timer(_) { total.abs() } else { total })
  }

  :done(report) = comparison.next else panic("the loop ended early")
  expect not "{report}".contains("NaN")
  if report.outcome is :settled(estimate) {
    expect estimate.mean.is_finite() and estimate.half_width >= 0.0
  }
}

test "a drift interval reaches the farthest group's ratio or difference" (
  seed: Int,
  height: u8,
  period: u8,
  is_ratio: Bool,
) {
  goal: settle.Goal = if is_ratio { :relative(1.0) } else { :absolute(1000.0) }
  options = Options { source: :simulation, goal, budget: Budget { readings: 1200 } }
  var comparison = Comparison.new(options), rng = random.new(seed), given = List<Given>()
  while comparison.next is :run(version, repetitions) {
    n = F64(given.size)
    wave = (1.0 + F64(height)) * (tau * n / (200.0 + F64(period))).sin()
    total =
      (400.0 + rng.float() + if version is :candidate { wave } else { 0.0 }) * (1.0 + n / 500.0)
    given.push(Given { version, reading: Reading { repetitions, total } })
    comparison.record(total)
  }

  :done(report) = comparison.next else panic("the loop ended early")
  if report.outcome is :settled(estimate) | :out_of_budget(_, :unconfirmed(estimate))
      and estimate.covers_drift {
    kept = given[2 * report.pairs.warm_up..][..2 * report.pairs.kept]
    groups = kept.chunks(2 * report.pairs.group_size).map(group => result_of(group, is_ratio))
    expect groups.map(group => (group - estimate.mean).abs()).max() is some(farthest)
      and farthest.is_near(estimate.half_width, 1e-9)

    expect 2 * given.size >= 1200 and report.pairs.group_size >= 4
  }
}
