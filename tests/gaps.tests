// Checks that arbitrary readings come to the same, with or without disturbed ones among them.
import random
import settle { Budget, ComparisonReport, Options, Report, Role }
import ./helpers { Batch, drive, drive_pairs }

// The work starts at one level and jumps to another, so there are warm-ups and sudden speed-ups.
data Setup {
  is_timed: Bool,
  is_relative: Bool,
  first: u8,
  jump_at: u8,
  then: u8,
  noise: u8,
  length: u8,
}

// Marks spend the budget, so it's too large for them to matter. The last batch uses it up.
const ample = Budget { seconds: 1e15 }

fn Setup.options(self) -> Options {
  Options {
    source: if @is_timed { :timer(0.1) } else { :simulation },
    goal: if @is_relative { :relative(0.05) } else { :absolute(2.0) },
    min_groups: 10,
    min_readings: 40,
    budget: ample,
  }
}

fn Setup.cost(self, at: Int, edit rng: random.Rng) -> F64 {
  1.0 + F64(if at < @jump_at { @first } else { @then }) + F64(@noise) * rng.float()
}

fn Setup.extra_seconds(self, at: Int) -> F64 {
  if at > @length { ample.seconds } else { 0.0 }
}

// A disturbed batch, which comes after a wait.
data Stall { wait: u8, total: u16 }

// The total of each step that is disturbed, and none for the others. A step is a reading or a pair.
fn schedule(stalls: [Stall]) -> List<F64?> {
  stalls.flat_map(stall => List<F64?>.filled(stall.wait % 32, none) + [some(F64(stall.total))])
}

fn Setup.run(self, seed: Int, stalls: [F64?]) -> Report {
  var rng = random.new(seed), usable = 0
  drive(@options(), (at, count) => {
    if stalls.get(at) is some(some(total)) { return Batch { total, is_disturbed: true } }
    batch = Batch { total: count * @cost(usable, edit rng), extra_seconds: @extra_seconds(usable) }
    usable += 1
    batch
  }).report
}

// The tally has to be the `plain` one, with the steps that have `stalls` put in.
fn check_tally(tally: settle.Tally, plain: settle.Tally, stalls: [F64?]) {
  var roles = List<Role>(), usable = 0
  for at in 0..tally.readings {
    if stalls.get(at) is some(some(_)) {
      roles.push(if usable < plain.warm_up { :warm_up } else { :left_over })
    } else {
      roles.push(plain.role(usable) else panic("too many readings"))
      usable += 1
    }
  }

  expect usable == plain.readings
  expect List.filled_by(tally.readings, at => tally.role(at) else panic("no role")) == roles
  expect Role.all.map(role => roles.count(each_role => each_role == role))
    == [tally.warm_up, tally.kept, tally.left_over]

  expect (tally.groups, tally.group_size) == (plain.groups, plain.group_size)
}

fn positions(stalls: [F64?], steps: Int) -> List<Int> {
  List.filled_by(steps, at => at).filter(at => stalls.get(at) is some(some(_)))
}

test "disturbed readings change nothing in a run but its counts" (
  setup: Setup,
  seed: Int,
  drawn: [Stall],
) {
  stalls = schedule(drawn)
  (marked, plain) = (setup.run(seed, stalls), setup.run(seed, []))
  expect (marked.outcome, marked.rough_mean, marked.batch)
    == (plain.outcome, plain.rough_mean, plain.batch)

  expect marked.disturbed.map(at => Int(at)) == positions(stalls, marked.tally.readings)
  check_tally(marked.tally, plain.tally, stalls)
}

// The pairs that are left out: the disturbed ones, and each that follows an odd number in a row.
fn left_out(stalls: [F64?]) -> List<F64?> {
  var pairs = List<F64?>(), in_a_row = 0
  for stall in stalls + [none] {
    pairs.push(if stall is none and in_a_row % 2 == 1 { some(0.0) } else { stall })
    in_a_row = if stall is none { 0 } else { in_a_row + 1 }
  }

  pairs
}

// `place` is the reading that's marked in each disturbed pair. The others that are left out are
// long enough.
fn Setup.compare(self, seed: Int, stalls: [F64?], place: Int) -> ComparisonReport {
  var rng = random.new(seed), usable = 0
  var costs = settle.PerVersion { baseline: 0.0, candidate: 0.0 }
  gaps = left_out(stalls)
  drive_pairs(@options(), (version, at, count) => {
    if gaps.get(at / 2) is some(some(total)) {
      is_disturbed = at % 2 == place and stalls.get(at / 2) is some(some(_))
      return Batch { total: if is_disturbed { total } else { 1e6 + total }, is_disturbed }
    }

    if at % 2 == 0 {
      costs.baseline = @cost(usable, edit rng)
      costs.candidate = @cost(usable / 2, edit rng)
    }

    extra_seconds = if at % 2 == 0 { 0.0 } else { @extra_seconds(usable) }
    usable += at % 2
    Batch { total: count * costs.of(version), extra_seconds }
  }).report
}

test "disturbed pairs change nothing in a comparison but its counts" (
  setup: Setup,
  seed: Int,
  drawn: [Stall],
) {
  (stalls, place) = (schedule(drawn), each(0, 1))
  (marked, plain) = (setup.compare(seed, stalls, place), setup.compare(seed, [], place))
  expect (marked.outcome, marked.rough_result, marked.kept_means, marked.batches)
    == (plain.outcome, plain.rough_result, plain.kept_means, plain.batches)

  expect marked.disturbed.map(at => Int(at))
    == positions(stalls, marked.pairs.readings).map(pair => 2 * pair + place)

  check_tally(marked.pairs, plain.pairs, left_out(stalls))
}
