// Compares two versions on a machine whose speed changes. The seeds are fixed, so the counts never
// vary.
import math { tau }
import random
import settle { ComparisonReport, Options }
import ./helpers { Batch, drive_pairs, timer }

type Speed = wave | climb | fall | fade | cold_start | step_down

// What the time of batch `n` is multiplied by.
fn Speed.factor(self, n: F64) -> F64 {
  match self {
    :wave => 1.0 + 0.3 * (tau * n / 1000.0).sin()
    :climb => 1.0 + n / 500.0
    :fall => 1.0 / (1.0 + n / 500.0)
    :fade => 0.2 + 3.0 * (-n / 100.0).exp()
    :cold_start => if n < 2.0 { 300.0 } else { 1.0 }
    :step_down => if n < 160.0 { 2.0 } else { 0.5 }
  }
}

// `second` is what the second batch of each pair is multiplied by. `stalls` is the chance that a
// batch loses 50 ms, and is marked as disturbed.
data Machine { speed: Speed, noise: F64 = 0.01, second: F64 = 0.95, stalls: F64 = 0.0 }

// The baseline takes 10 ms, and the candidate `ratio` times that, and `cold` times more at first.
fn Machine.compare(self, ratio: F64, seed: Int, cold: F64 = 1.0) -> ComparisonReport {
  var rng = random.new(seed)
  drive_pairs(timer, (version, n, count) => {
    cost = if version is :baseline { 1.0 } else if n < 60 { ratio * cold } else { ratio }
    factor = @speed.factor(F64(n)) * (1.0 + @noise * rng.normal())
      * if n % 2 == 1 { @second } else { 1.0 }

    total = count * 0.01 * cost * factor
    is_disturbed = @stalls > 0.0 and rng.chance(@stalls)
    Batch { total: if is_disturbed { total + 0.05 } else { total }, is_disturbed }
  }).report
}

fn holds(report: ComparisonReport, ratio: F64) -> Bool {
  report.outcome is :settled(estimate) and estimate.low() <= ratio <= estimate.high()
}

test "a candidate that's 3% slower is found, whatever the machine's speed does" {
  set_time_limit(120s)
  machine = Machine { speed: each(Speed.all) }
  reports = List.filled_by(200, seed => machine.compare(1.03, seed))
  expect reports.count(report => report.verdict() == :higher) >= 190
  expect reports.count(report => holds(report, 1.03)) >= 180
}

test "a candidate that's 3% slower is found though batches are disturbed at random" {
  set_time_limit(120s)
  machine = Machine { speed: each(Speed.wave, :climb, :fall), stalls: each(0.01, 0.1) }
  reports = List.filled_by(200, seed => machine.compare(1.03, seed))
  expect reports.count(report => report.verdict() == :higher) >= 190
  expect reports.count(report => holds(report, 1.03)) >= 180
}

test "an equal candidate shows no difference, whatever the machine's speed does" {
  set_time_limit(120s)
  machine = Machine { speed: each(Speed.all) }
  reports = List.filled_by(200, seed => machine.compare(1.0, seed))
  expect reports.count(report => report.verdict() == :no_difference_shows) >= 180
}

test "a change of speed with no noise to hide in doesn't hold a ratio up" {
  machine = Machine { speed: each(Speed.all), noise: 0.0, second: each(1.0, 0.95) }
  ratio = each(0.8, 1.0, 1.03)
  report = machine.compare(ratio, 0)
  expect holds(report, ratio) and report.pairs.readings <= 250
}

test "a candidate's warm-up is trimmed while the speed changes, even if the order matters more" {
  set_time_limit(120s)
  machine = Machine { speed: each(Speed.wave, :climb, :fall), second: 0.8 }
  reports = List.filled_by(200, seed => machine.compare(1.03, seed, cold: 1.1))
  expect reports.all(report => report.pairs.warm_up >= 30)
  expect reports.count(report => holds(report, 1.03)) >= 180
}

test "the rounding of floats is neither a shift nor a difference" {
  (factor, verdict) = each((1.0, settle.Verdict.no_difference_shows), (1.1, :higher))
  speed = each(Speed.all)
  var one = 0.0, other = 0.0
  report = settle.compare(
    Options { source: :simulation, event_size: 0.0 },
    _ => {
      one += 1.0
      speed.factor(one) + (one * 0.1).sin() / 10.0
    },
    _ => {
      other += 1.0
      (speed.factor(other) + (other * 0.1).sin() / 10.0) * 0.7 * factor / 0.7
    },
  )

  expect report.verdict() == verdict and holds(report, factor) and report.pairs.readings <= 400
}
