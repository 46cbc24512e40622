// Checks whole runs on arbitrary readings against what the user saw go in, using only the public
// interface.
import random
import settle { Budget, Goal, Options, Reading, Report, Role, Sampler }
import ./helpers { run }

// Readings come in phases, so that there are warm-ups, jumps and sudden speed-ups.
data Phase { readings: u8, level: u8, noise: u8 }

data Setup {
  is_timed: Bool,
  is_relative: Bool,
  extra_groups: u8,
  min_readings: u8,
  spare_readings: u8,
  is_short_of_time: Bool,
  is_short_of_repetitions: Bool,
}

fn Setup.options(self) -> Options {
  Options {
    source: if @is_timed { :timer(0.1) } else { :simulation },
    goal: if @is_relative { :relative(0.05) } else { :absolute(0.5) },
    min_groups: 10 + Int(@extra_groups) % 16,
    min_readings: 1 + Int(@min_readings),
    budget: Budget {
      seconds: if @is_short_of_time { 30_000.0 } else { 1e9 },
      readings: 1 + 8 * Int(@spare_readings),
      repetitions: if @is_short_of_repetitions { 500 } else { 1_000_000 },
    },
  }
}

fn phase_at(phases: [Phase], last: Phase, reading: Int) -> Phase {
  var end = 0
  for phase in phases {
    end += phase.readings
    if reading < end { return phase }
  }

  last
}

// Only an empty list of readings has no mean.
fn is_mean_of(claimed: F64?, readings: [Reading]) -> Bool {
  mean = claimed else return readings.is_empty()
  var total = 0.0
  for reading in readings { total += reading.total }
  (mean - total / F64(readings.sum(reading => Int(reading.repetitions)))).abs() < 1e-9
}

fn check_report(report: Report, given: [Reading], options: Options) {
  tally = report.tally
  expect tally.readings == given.size
  expect List.filled_by(given.size, at => tally.role(at) else panic("no role"))
    == List.filled(tally.warm_up, Role.warm_up)
      + List.filled(tally.kept, Role.kept)
      + List.filled(tally.left_over, Role.left_over)

  kept = given[tally.warm_up..tally.warm_up + tally.kept]
  expect kept.all(reading => reading.repetitions == report.batch)
  if options.source is :timer(_) { expect kept.all(reading => reading.total >= 100.0) }

  expect is_mean_of(report.rough_mean, given[tally.warm_up..])
  if report.outcome is :out_of_budget(_, :too_wide(estimate) | :unconfirmed(estimate)) {
    expect is_mean_of(estimate.mean, kept)
  }

  :settled(estimate) = report.outcome else return
  expect is_mean_of(estimate.mean, kept)
  expect tally.groups >= options.min_groups and tally.left_over < tally.group_size
  expect estimate.half_width
    <= if options.goal is :relative(_) { 0.05 * estimate.mean } else { 0.5 }
  expect options.min_readings < given.size < options.budget.readings
  expect report.seconds < options.budget.seconds and report.repetitions < options.budget.repetitions
}

test "every run keeps the rules" (setup: Setup, phases: [Phase], last: Phase, seed: Int) {
  options = setup.options()
  var sampler = Sampler.new(options), rng = random.new(seed)
  var given = List<Reading>(), repetitions = 0, seconds = 0.0
  while sampler.next is :run(batch) {
    repetitions += batch
    expect given.size < options.budget.readings and repetitions <= options.budget.repetitions
    expect seconds < options.budget.seconds

    phase = phase_at(phases, last, given.size)
    total = F64(batch) * (F64(phase.level) + F64(phase.noise) * rng.float())
    if setup.is_timed { seconds += total }
    given.push(Reading { repetitions: batch, total })
    sampler.record(total)
  }

  :done(report) = sampler.next else panic("the loop ended early")
  expect sampler.readings() == given
  expect (report.repetitions, report.seconds) == (repetitions, seconds)
  check_report(report, given, options)

  // `measure` asks for the same batches, and makes the same report of the same totals.
  var asked = List<Int>()
  measured = settle.measure(options, batch => {
    asked.push(batch)
    given[asked.size - 1].total
  })

  expect measured == report and asked == given.map(reading => Int(reading.repetitions))
}

test "no options or finite readings cause a panic" (options: Options, totals: [F64], seed: Int) {
  valid = totals.filter(total => total.is_finite()).map(total => {
    if options.source is :timer(_) { total.abs() } else { total }
  })

  var sampler = Sampler.new(options), rng = random.new(seed)
  for _ in 0..300 {
    if sampler.next is :run(_) { sampler.record(rng.choice(valid) else 1.0) }
  }

  if sampler.next is :done(report) {
    expect report.tally.readings == sampler.readings().size
    expect not "{report}".contains("NaN")
    if report.outcome is :settled(estimate) {
      expect estimate.mean.is_finite() and estimate.half_width >= 0.0
    }
  }
}

// The report of a run that sees all of these readings before it's judged.
fn report_of(values: [F64], options: Options = Options { source: :simulation }) -> Report {
  count = settle.Count(values.size)
  run(
    Options { ..options, min_readings: count, budget: Budget { readings: count } },
    at => values[at],
  )
}

test "a steady start is never warm-up" (level: i8, wait: u8, burst: [i8], spare: u8) {
  size = 100 + 4 * (burst.size + wait) + spare
  start = size / 20 + 1 + wait
  values = List.filled_by(size, at => F64(burst.get(at - start) else level))
  expect report_of(values).tally.warm_up == 0
}

test "readings that never varied give no interval, whatever their value" (
  value: F64,
  cold: u8,
  goal: Goal,
) {
  if not value.is_finite() { return }
  values = List.filled(cold, value / 2.0) + List.filled(100 + 3 * Int(cold), value)
  expect report_of(values, Options { source: :simulation, goal }).outcome is not :settled(_)
    | :out_of_budget(_, :too_wide(_) | :unconfirmed(_))
}

// The half width that a run of these readings reached, if it got as far as an interval.
fn half_width_of(values: [F64]) -> F64? {
  match report_of(values, Options { source: :simulation, goal: :absolute(1e-9) }).outcome {
    :out_of_budget(_, :too_wide(estimate) | :unconfirmed(estimate)) => estimate.half_width
    else => none
  }
}

test "a rate is as uncertain whether successes or failures are counted" (failed: [u8]) {
  failures = List.filled_by(256, at => if failed.has(u8(at)) { 1.0 } else { 0.0 })
  successes = failures.map(failure => 1.0 - failure)
  expect ((half_width_of(successes) else -1.0) - (half_width_of(failures) else -1.0)).abs() < 1e-9
}

test "a rare event is as uncertain on top of any usual value" (usual: i8, event: i8, wait: u8) {
  events = List.filled_by(400, at => if at == 100 + Int(wait) { F64(event) + 0.5 } else { 0.0 })
  raised = events.map(value => F64(usual) + value)
  expect ((half_width_of(raised) else -1.0) - (half_width_of(events) else -1.0)).abs() < 1e-9
}

test "the size of the readings' unit makes no difference" {
  factor = F64(1).ldexp(each(-900, 1000))
  reports = [1.0, factor].map(unit => {
    var rng = random.new(7)
    settle.measure(Options { source: :simulation }, _ => (10.0 + rng.normal()) * unit)
  })

  expect reports[0].tally == reports[1].tally
  expect reports[0].outcome is :settled(plain)
    and reports[1].outcome is :settled(scaled)
    and (scaled.mean, scaled.half_width) == (plain.mean * factor, plain.half_width * factor)
}

test "readings at both ends of the range of floats have a finite mean" {
  var rng = random.new(each(0..20))
  first = each(1.0, -1.0)
  var is_first = true
  options = Options {
    source: :simulation,
    goal: Goal.absolute(1.0),
    budget: Budget { readings: 200 },
  }

  report = settle.measure(options, _ => {
    F64.max_value()
      * if replace(edit is_first, false) { first } else if rng.chance(0.02) { -1.0 } else { 1.0 }
  })

  expect report.rough_mean is some(mean) and mean.is_finite()
}
