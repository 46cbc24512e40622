// Batches that grow while most of their time is given as extra seconds, as a user sees them.
import settle { Comparison, ComparisonReport, Options, Report, Sampler, Version }

const timer = Options { source: :timer(1e-6) }

data Run { batches: List<Int>, report: Report }

// Each repetition takes 9 ns. `extra` gives a batch's extra seconds, from its repetitions and its
// position.
fn run(options: Options, extra: fn(F64, Int) -> F64) -> Run {
  var sampler = Sampler.new(options), batches = List<Int>()
  loop {
    match sampler.next {
      :run(batch) => {
        sampler.record(F64(batch) * 9e-9, extra(F64(batch), batches.size))
        batches.push(batch)
      }
      :done(report) => return Run { batches, report }
    }
  }
}

// The same for two versions, whose repetitions take `cost`. `marked` is a reading that's disturbed.
fn compare(
  options: Options,
  cost: fn(Version) -> F64,
  extra: fn(F64, Int) -> F64,
  marked: Int? = none,
) -> ComparisonReport {
  var comparison = Comparison.new(options)
  loop {
    at = comparison.readings().size
    match comparison.next {
      :run(version, batch) => {
        comparison.record(F64(batch) * cost(version), extra(F64(batch), at), marked == at)
      }
      :done(report) => return report
    }
  }
}

test "a batch isn't grown to one whose setup would outlast the seconds" {
  (setup, seconds) = each((2.5e-3, 27.78), (0.5e-3, 5.56))
  Run { batches, report } = run(timer, (count, _) => count * setup)
  expect batches == [1, 10, 100, 1000, 10_000]
  expect report.outcome == :out_of_budget(:seconds, :too_short)
  expect report.seconds.is_near(seconds, 0.005)
}

test "nor is a pair" {
  report = compare(timer, _ => 9e-9, (count, _) => count * 0.5e-3)
  expect report.outcome == :out_of_budget(:seconds, :too_short)
  expect report.pairs.readings == 5 and report.seconds.is_near(11.11, 0.005)
}

test "a setup that's paid once doesn't end a run" {
  report = run(timer, (_, at) => if at == 0 { 16.0 } else { 0.0 }).report
  expect report.outcome is :settled(_) and (report.tally.readings, report.batch) == (131, 300_000)
}
