// What the tests of the public interface share. Readings and pairs are counted from 0.
import settle {
  Budget, Comparison, ComparisonReport, Estimate, Goal, Options, Report, Sampler, Version,
}

pub const timer = Options { source: :timer(1e-6) }

pub fn simulation(goal: Goal, readings: settle.Count) -> Options {
  Options { source: :simulation, goal, budget: Budget { readings } }
}

// A simulation that has no rare events, so a constant can settle.
pub fn without_events(budget: Budget) -> Options {
  Options { source: :simulation, event_size: 0.0, budget }
}

// Repeats 0 to 6.
pub fn weekly(at: Int) -> F64 { F64(at % 7) }

pub fn is_about(estimate: Estimate, mean: F64, half_width: F64, tolerance: F64) -> Bool {
  estimate.mean.is_near(mean, tolerance) and estimate.half_width.is_near(half_width, tolerance)
}

// The first line of a printed report.
pub fn headline<T: Shown>(report: T) -> Text { "{report}".lines()[0] }

pub type Jammed {}

// Work that fails.
pub fn jam() -> F64 { fail Jammed {} }

// What's given to `record` for one batch.
pub data Batch { total: F64, extra_seconds: F64 = 0.0, is_disturbed: Bool = false }

// `batches` has the repetitions that were asked for, in order.
pub data Run { batches: List<Int>, report: Report }

// Takes a `Sampler` to its end. `batch_at` is given the reading's position and its repetitions.
pub fn drive(options: Options, batch_at: fn(Int, F64) -> Batch) -> Run {
  var sampler = Sampler.new(options), batches = List<Int>()
  loop {
    match sampler.next {
      :run(repetitions) => {
        at = batches.size
        batches.push(repetitions)
        Batch { total, extra_seconds, is_disturbed } = batch_at(at, F64(repetitions))
        sampler.record(total, extra_seconds, is_disturbed)
        expect sampler.readings()[at].is_disturbed == is_disturbed
      }
      :done(report) => return Run { batches, report }
    }
  }
}

// `value` gives one repetition's result, from the reading's position.
pub fn run(options: Options, value: fn(Int) -> F64) -> Report {
  var at = -1
  settle.measure(options, repetitions => {
    at += 1
    value(at) * F64(repetitions)
  })
}

// The same, where the readings at the `marked` positions are disturbed.
pub fn run_marked(options: Options, marked: [Int], value: fn(Int) -> F64) -> Run {
  drive(options, (at, count) => Batch { total: value(at) * count, is_disturbed: marked.has(at) })
}

// Times work with a timer that rounds down to a microsecond. `cost` gives the seconds that each
// repetition takes, from the reading's position.
pub fn run_rounded(options: Options, cost: fn(Int) -> F64) -> Run {
  var batches = List<Int>()
  report = settle.measure(options, repetitions => {
    batches.push(repetitions)
    (cost(batches.size - 1) * F64(repetitions) * 1e6).floor() / 1e6
  })

  Run { batches, report }
}

// `requests` has the version and the repetitions of each batch that was asked for, in order.
pub data PairedRun { requests: List<(Version, Int)>, report: ComparisonReport }

pub fn PairedRun.batches(self, version: Version) -> List<Int> {
  @requests.filter(request => request.0 == version).map(request => request.1)
}

// Takes a `Comparison` to its end. `batch_at` is given the version, the reading's position and its
// repetitions.
pub fn drive_pairs(options: Options, batch_at: fn(Version, Int, F64) -> Batch) -> PairedRun {
  var comparison = Comparison.new(options), requests = List<(Version, Int)>()
  loop {
    match comparison.next {
      :run(version, repetitions) => {
        batch = batch_at(version, requests.size, F64(repetitions))
        requests.push((version, repetitions))
        comparison.record(batch.total, batch.extra_seconds, batch.is_disturbed)
      }
      :done(report) => return PairedRun { requests, report }
    }
  }
}

// `baseline` and `candidate` give one repetition's result, from the pair's position.
pub fn compare(options: Options, baseline: fn(Int) -> F64, candidate: fn(Int) -> F64) -> PairedRun {
  drive_pairs(options, (version, at, count) => {
    Batch { total: count * if version is :baseline { baseline(at / 2) } else { candidate(at / 2) } }
  })
}

// The same, where one call of `draw` gives both results, so that they can share random numbers.
pub fn compare_draws(options: Options, draw: fn(Int) -> (F64, F64)) -> ComparisonReport {
  var drawn = (0.0, 0.0)
  drive_pairs(options, (version, at, count) => {
    if at % 2 == 0 { drawn = draw(at / 2) }
    Batch { total: count * if version is :baseline { drawn.0 } else { drawn.1 } }
  }).report
}
