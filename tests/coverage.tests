// Runs the package many times on processes whose true mean is known, and counts how often its 95%
// interval holds that mean. The seeds are fixed, so the counts never vary.
import random { Rng }
import settle { Budget, Goal, Options }

const runs = 1000

type Process =
  | normal(F64)  // It holds the standard deviation.
  | exponential
  | sticky(F64, F64)  // The same, and then the correlation of each reading with the one before.
  // These two hold a warm-up's height, in deviations of the noise, and its length in readings.
  | fading_start(F64, F64)
  | slow_plateau(F64, F64)
  | queue(F64)  // It holds the share of the time that the server is busy.
  | long_tail
  | bursts
  | rare_spikes
  | noisy_loss
  | hidden_wobble
  | events(F64)    // It holds the chance that a reading is 1, and not 0.
  | percent_trial  // It's 100, or 0 once in 100 readings.
  | drift(F64)     // It holds the change with each reading.
  | random_walk

// The true mean, if the process has one.
fn Process.mean(self) -> F64 {
  match self {
    :events(chance) => chance
    :percent_trial => 99.0
    :bursts => 1.0 / 41.0
    else => 100.0
  }
}

type Simulation { process: Process, rng: Rng, state: F64 = 0.0, steps: Int = 0 }

fn Simulation.step(edit self) -> F64 {
  @steps += 1
  match @process {
    :normal(deviation) => 100.0 + deviation * @rng.normal()
    :exponential => 100.0 * @exponential()
    :sticky(deviation, correlation) => {
      @state = correlation * @state + (1.0 - correlation * correlation).sqrt() * @rng.normal()
      100.0 + deviation * @state
    }
    :fading_start(height, length) => 100.0 + height * (-F64(@steps) / length).exp() + @rng.normal()
    :slow_plateau(height, length) =>
      100.0 + (if F64(@steps) < length { height } else { 0.0 }) + @rng.normal()
    // The wait for one server, which is load / (1 - load) service times on average.
    :queue(load) => {
      service = 100.0 * (1.0 - load) / load
      @state = max(0.0, @state + service * @exponential() - service / load * @exponential())
      @state
    }
    // This is lognormal, and its mean is three times its median.
    :long_tail => 100.0 * (1.5 * @rng.normal() - 1.5 * 1.5 / 2.0).exp()
    // Losses come about every 200 readings, and last about five.
    :bursts => {
      @state = if @rng.chance(if @state == 1.0 { 0.8 } else { 0.005 }) { 1.0 } else { 0.0 }
      @state
    }
    :rare_spikes => 98.0 + @rng.normal() + if @rng.chance(0.02) { 100.0 } else { 0.0 }
    :noisy_loss => 102.0 + @rng.normal() - if @rng.chance(0.002) { 1000.0 } else { 0.0 }
    // Noise of 5% over a wobble of 1%, which takes some 200 readings to forget where it was.
    :hidden_wobble => {
      correlation = if @steps == 1 { 0.0 } else { 0.995 }
      @state = correlation * @state + (1.0 - correlation * correlation).sqrt() * @rng.normal()
      100.0 + @state + 5.0 * @rng.normal()
    }
    :events(chance) => if @rng.chance(chance) { 1.0 } else { 0.0 }
    :percent_trial => if @rng.chance(0.99) { 100.0 } else { 0.0 }
    :drift(slope) => 100.0 + slope * F64(@steps) + @rng.normal()
    :random_walk => {
      @state += @rng.normal()
      1000.0 + @state
    }
  }
}

fn Simulation.exponential(edit self) -> F64 { -(1.0 - @rng.float()).ln() }

data Counts { settled: Int = 0, covered: Int = 0, shifting: Int = 0 }

fn count_outcomes(process: Process, options: Options, seeds: Int = runs) -> Counts {
  var counts = Counts {}
  for seed in 0..seeds {
    var simulation = Simulation { process, rng: random.new(seed) }
    match settle.measure(options, _ => simulation.step()).outcome {
      :settled(estimate) => {
        counts.settled += 1
        if estimate.low() <= process.mean() <= estimate.high() { counts.covered += 1 }
      }
      :kept_shifting(_, _) => counts.shifting += 1
      :out_of_budget(_, _) => {}
    }
  }

  counts
}

// Chance alone varies a count of 950 by about 7.
test "intervals hold the true mean about as often as they say" {
  set_time_limit(120s)
  (process, share) = each(
    (Process.normal(1.0), 0.01),
    (:normal(20.0), 0.02),
    (:exponential, 0.1),
    (:sticky(1.0, 0.5), 0.01),
    (:sticky(1.0, 0.9), 0.01),
    (:sticky(8.0, 0.9), 0.01),
    (:sticky(1.0, -0.8), 0.01),
    (:fading_start(100.0, 50.0), 0.01),
    (:slow_plateau(30.0, 70.0), 0.01),
    (:queue(0.5), 0.15),
  )

  counts = count_outcomes(process, Options { source: :simulation, goal: :relative(share) })
  expect counts.settled == runs
  expect counts.covered >= 920
}

test "a run gets past a warm-up of any height, length or shape" {
  set_time_limit(120s)
  height = each(0.6, -3.0, 10.0)
  length = each(50.0, 300.0)
  process = each(Process.fading_start(height, length), :slow_plateau(height, length))
  options = Options { source: :simulation, min_readings: 2000, budget: Budget { readings: 30_000 } }
  counts = count_outcomes(process, options, seeds: 200)
  expect counts.settled >= 180
  expect 100 * counts.covered >= 88 * counts.settled
}

test "intervals hold the rate of a rare event, even if none comes at first" {
  set_time_limit(120s)
  (chance, goal) = each(
    (0.01, Goal.absolute(0.005)),
    (0.01, :absolute(0.01)),
    (0.003, :absolute(0.005)),
    (0.01, :relative(0.5)),
  )

  options = Options { source: :simulation, goal }
  counts = count_outcomes(:events(chance), each(options, Options { ..options, event_size: 1.0 }))
  expect counts.settled == runs
  expect counts.covered >= 940
}

// A spike that hasn't come yet can't be seen, and one at the very start looks like warm-up.
test "rare spikes are missed by a short run, and covered with a higher minimum of readings" {
  set_time_limit(120s)
  options = Options { source: :simulation, goal: :relative(0.02) }
  expect 820 <= count_outcomes(:rare_spikes, options).covered <= 870
  expect count_outcomes(:rare_spikes, Options { ..options, min_readings: 1000 }).covered >= 920
}

// These two record where rule 7 of NOTES.md isn't met with the default options. The first readings
// look like those of a steady process with another mean, so only a longer run can tell.
test "a wobble under larger noise is missed by a short run, and covered by a long one" {
  set_time_limit(120s)
  options = Options { source: :simulation }
  expect 620 <= count_outcomes(:hidden_wobble, options).covered <= 670

  // Each of these takes about 70,000 readings, so there are fewer.
  long = count_outcomes(:hidden_wobble, Options { ..options, min_readings: 5000 }, seeds: 200)
  expect long.settled >= 195 and long.covered >= 184
}

test "long tails, bursts and slow fades are missed by a short run, and mostly covered by a long one" {
  set_time_limit(120s)
  (process, goal, short, long) = each(
    (Process.long_tail, Goal.relative(0.5), 860, 950),
    (:queue(0.8), :relative(0.3), 830, 900),
    (:bursts, :absolute(0.02), 760, 930),
    (:fading_start(1.0, 500.0), :relative(0.01), 40, 950),
  )

  options = Options { source: :simulation, goal }
  expect (count_outcomes(process, options).covered - short).abs() <= 20
  expect count_outcomes(process, Options { ..options, min_readings: 5000 }).covered >= long - 20
}

test "bursts are missed more often if an event's size is that of one loss, and not of a burst" {
  options = Options { source: :simulation, goal: :absolute(0.02), event_size: 1.0 }
  expect (count_outcomes(:bursts, options).covered - 500).abs() <= 20
}

test "a rare 0 among ones is covered, by a short run or a long one" {
  set_time_limit(120s)
  options = Options { source: :simulation, goal: :absolute(0.005) }
  expect count_outcomes(:events(0.99), options).covered >= 940
  expect count_outcomes(:events(0.99), Options { ..options, min_readings: 2000 }).covered >= 920
}

test "a trial that's counted as 100 or 0 is covered, with an event's size or without" {
  set_time_limit(120s)
  options = Options { source: :simulation, goal: :absolute(0.5) }
  counts = count_outcomes(:percent_trial, each(options, Options { ..options, event_size: 100.0 }))
  expect counts.settled == runs
  expect counts.covered >= 940
}

test "a rare loss under noise is covered if its size is given" {
  set_time_limit(120s)
  options = Options { source: :simulation, goal: :absolute(1.0), event_size: 1000.0 }
  counts = count_outcomes(:noisy_loss, options, seeds: 200)
  expect counts.settled == 200 and counts.covered >= 190
}

test "a lower confidence gives intervals that miss more often" {
  counts = count_outcomes(:normal(1.0), Options { source: :simulation, confidence: 0.5 })
  expect 460 <= counts.covered <= 580
}

test "a higher confidence gives intervals that miss less often" {
  set_time_limit(120s)
  options = Options { source: :simulation, confidence: 0.99 }
  expect count_outcomes(each(Process.normal(1.0), :sticky(1.0, 0.5)), options).covered >= 980
}

const brief = Options { source: :simulation, budget: Budget { readings: 2000 } }

test "readings that have no steady mean are reported as shifting" {
  set_time_limit(120s)
  counts = count_outcomes(each(Process.drift(0.05), :drift(-0.05), :random_walk), brief)
  expect counts.settled <= 10 and counts.shifting >= 900
}

// These only settle on a drift interval, which describes the run. A wobble that lasts about as long
// as the run, or longer, can keep every group on one side of the true mean.
test "a drift interval holds the true mean if the run outlasts the wobble" {
  set_time_limit(120s)
  (correlation, settled, covered) = each((0.99, 995, 995), (0.999, 930, 775), (0.9999, 830, 615))
  counts = count_outcomes(:sticky(0.3, correlation), brief)
  expect (counts.settled - settled).abs() <= 20 and (counts.covered - covered).abs() <= 20
}

test "steady readings that miss their goal are seldom called shifting" {
  set_time_limit(120s)
  counts = count_outcomes(:normal(1.0), Options { ..brief, goal: Goal.relative(1e-6) })
  expect counts.settled == 0 and counts.shifting <= 20
}

// Of 400 comparisons, how many hold a tie. The versions have the same true mean, and draw their own
// random numbers.
fn count_ties(baseline: Process, candidate: Process, options: Options) -> Int {
  tie = if options.goal is :relative(_) { 1.0 } else { 0.0 }
  var held = 0
  for seed in 0..400 {
    var one = Simulation { process: baseline, rng: random.new(seed) }
    var other = Simulation { process: candidate, rng: random.new(runs + seed) }
    outcome = settle.compare(options, _ => one.step(), _ => other.step()).outcome
    if outcome is :settled(estimate) and estimate.low() <= tie <= estimate.high() { held += 1 }
  }

  held
}

test "a comparison's interval holds the true ratio or difference about as often as it says" {
  set_time_limit(120s)
  (baseline, candidate, reach) = each(
    (Process.normal(20.0), Process.normal(1.0), 0.03),
    (:exponential, :exponential, 0.2),
    (:sticky(8.0, 0.9), :normal(5.0), 0.03),
    (:queue(0.5), :queue(0.5), 0.2),
    (:fading_start(100.0, 50.0), :normal(1.0), 0.01),
  )

  goal = each(Goal.relative(reach), Goal.absolute(100.0 * reach))
  expect count_ties(baseline, candidate, Options { source: :simulation, goal }) >= 368
}

// This is the limit of rule 7 again. A single run of these differences holds the mean just as
// often.
test "one version's noise can hide the other's long tail from a short comparison" {
  set_time_limit(120s)
  options = Options { source: :simulation, goal: :absolute(20.0) }
  expect (count_ties(:queue(0.5), :normal(60.0), options) - 330).abs() <= 10
  expect count_ties(:queue(0.5), :normal(60.0), Options { ..options, min_readings: 5000 }) >= 368
  expect count_ties(:queue(0.5), :normal(60.0), Options { ..options, goal: :relative(0.2) }) >= 368
}
