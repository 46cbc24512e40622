// Readings that are marked as disturbed, as a user sees them.
import random
import settle { Budget, Comparison, ComparisonReport, Estimate, Options, Role, Sampler }
import ./helpers { Batch, Run, drive_pairs, run_marked, timer }

fn stall(at: Int) -> F64 {
  if at == 50 { 2.0 } else { 0.010 }
}

const ten_ms = Estimate { mean: 0.010, half_width: 1e-6 }

test "a marked stall is left over, and the groups close up over it" {
  report = run_marked(timer, [50], stall).report
  expect (report.tally.role(50), report.tally.role(125)) == (some(:left_over), some(:kept))
  expect report.repetitions == 126 and report.seconds.is_near(3.25, 1e-12)
  expect "{report}" == """
    Settled at 10 ± 0.001 ms.
    126 readings: 0 warm-up, 125 kept in 125 groups of 1, 1 left over. Batch size 1. 1 reading was disturbed.
    """
}

test "a marked reading doesn't grow the batch, however short it is" {
  marked = [50, 60, 70]
  Run { batches, report } =
    run_marked(timer, marked, at => if marked.has(at) { 0.0 } else { 0.010 })
  expect batches == List.filled(128, 1) and report.outcome == :settled(ten_ms)
  expect "{report}".ends_with(" 3 left over. Batch size 1. 3 readings were disturbed.")
  expect report.disturbed == [50, 60, 70]
}

test "a marked reading is charged to each part of the budget" {
  (budget, limit) = each(
    (Budget { readings: 126 }, settle.Limit.readings),
    (Budget { repetitions: 126 }, settle.Limit.repetitions),
  )

  expect run_marked(Options { ..timer, budget }, [50], stall).report.outcome
    == :out_of_budget(limit, :unconfirmed(ten_ms))

  report = run_marked(Options { ..timer, budget: Budget { seconds: 2.0 } }, [50], stall).report
  expect report.tally.readings == 51 and report.rough_mean == 0.010
  expect report.outcome == :out_of_budget(:seconds, :too_few_readings)
}

test "a run whose readings are all marked has too few to judge" {
  options = Options { ..timer, budget: Budget { readings: 40 } }
  Run { batches, report } = run_marked(options, List.filled_by(40, at => at), _ => 0.010)
  expect batches.size == 40 and (report.tally.kept, report.tally.left_over) == (0, 40)
  expect report.rough_mean is none
  expect report.outcome == :out_of_budget(:readings, :too_few_readings)
}

test "a marked reading is refused like any other" {
  var sampler = Sampler.new(Options { ..timer, budget: Budget { readings: 1 } })
  expect sampler.record(-1.0, is_disturbed: true) fails :negative_time
  expect sampler.record(F64.nan(), is_disturbed: true) fails :not_finite
  expect sampler.readings().is_empty() and sampler.next == :run(1)

  sampler.record(0.010)
  expect sampler.record(0.010, is_disturbed: true) fails :already_done
  expect sampler.next is :done(report) and report.disturbed.is_empty() and report.seconds == 0.010
}

test "a marked reading is warm-up only if a later reading is" {
  // The warm-up is 30 usable readings.
  report = run_marked(timer, [0, 10, 32], at => if at < 22 { 0.030 } else { 0.010 }).report
  expect report.tally.warm_up == 32 and report.disturbed == [0, 10, 32]
  expect [0, 10, 32, 33].map(at => report.tally.role(at) else panic("no role"))
    == [Role.warm_up, :warm_up, :left_over, :kept]

  expect run_marked(timer, [0], _ => 0.010).report.tally.role(0) == :left_over
}

test "the printed report counts marked readings as disturbed, even if they're warm-up" {
  report = run_marked(timer, [0, 10, 32], at => if at < 22 { 0.030 } else { 0.010 }).report
  expect "{report}" == """
    Settled at 10 ± 0.001 ms.
    160 readings: 32 warm-up, 127 kept in 127 groups of 1, 1 left over. Batch size 1. 3 readings were disturbed.
    """
}

test "a batch that has grown isn't called too short if all of its readings were marked" {
  options = Options { ..timer, budget: Budget { readings: 4 } }
  Run { batches, report } = run_marked(options, [0, 2, 3], _ => 0.0)
  expect batches == [1, 1, 10, 10] and (report.tally.warm_up, report.tally.left_over) == (2, 2)
  expect report.outcome == :out_of_budget(:readings, :too_few_readings)
}

test "a marked reading isn't the variety that a simulation needs" {
  options = Options { source: :simulation, budget: Budget { readings: 400 } }
  expect run_marked(options, [50], stall).report.outcome == :out_of_budget(:readings, :never_varied)
}

// The baseline takes 10 ms and the candidate 8 ms, except in the readings that have `odd_costs`.
fn compare_marked(options: Options, marked: [Int], odd_costs: [(Int, F64)]) -> ComparisonReport {
  drive_pairs(options, (version, at, count) => {
    usual = if version is :baseline { 0.010 } else { 0.008 }
    cost = odd_costs.first_where(odd => odd.0 == at)?.1 else usual
    Batch { total: cost * count, is_disturbed: marked.has(at) }
  }).report
}

test "the pair after an odd number of marked ones is left over too, and isn't counted as disturbed" {
  (marked, ending) = each<(List<Int>, Text)>(
    ([100], "1 reading was"),
    ([100, 101], "2 readings were"),
    ([100, 102], "2 readings were"),
  )

  report = compare_marked(timer, marked, [(100, 1.0)])
  expect left_over_pairs(report) == [50, 51]
  expect "{report}" == """
    Settled at a ratio of 0.8 ± 0.00018. The candidate is faster.
    127 pairs: 0 warm-up, 125 kept in 125 groups of 1, 2 left over. Batch sizes 1 and 1. {ending} disturbed.
    """
}

test "a pair that's left out for its order ends a row of marked ones" {
  report = compare_marked(timer, [100, 104], [(100, 1.0)])
  expect left_over_pairs(report) == [50, 51, 52, 53]
  expect report.pairs.readings == 129 and report.verdict() == :lower
}

fn left_over_pairs(report: ComparisonReport) -> List<Int> {
  List
    .filled_by(report.pairs.readings, pair => pair)
    .filter(pair => report.pairs.role(pair) == :left_over)
}

// The versions are equal, and the second batch of each pair runs 5% faster.
fn compare_equals(marked_every: Int, seed: Int) -> ComparisonReport {
  var rng = random.new(seed)
  drive_pairs(timer, (_, at, count) => {
    cost = 0.010 * (1.0 + 0.01 * rng.normal()) * if at % 2 == 1 { 0.95 } else { 1.0 }
    Batch { total: cost * count, is_disturbed: at % marked_every == 0 }
  }).report
}

test "marks that keep step with the order don't make equal versions differ" {
  reports = List.filled_by(200, seed => compare_equals(12, seed))
  expect reports.count(report => report.verdict() == :no_difference_shows) >= 180
}

test "a mark in every other pair leaves none to keep" {
  report = compare_equals(4, 0)
  expect report.pairs.kept == 0 and report.outcome == :out_of_budget(:seconds, :too_few_readings)
}

test "one marked reading takes its pair and the next with it, and grows no batch" {
  (marked, other) = each((100, 101), (101, 100), (102, 103), (103, 102))
  report = compare_marked(timer, [marked], [(marked, each(0.0, 1.0)), (other, 0.5)])
  expect report.role(marked) == :left_over and report.role(other) == :left_over
  expect report.disturbed == [marked] and report.verdict() == :lower
  expect report.kept_means == settle.PerVersion { baseline: 0.010, candidate: 0.008 }
  expect "{report}".lines()[1]
    == "127 pairs: 0 warm-up, 125 kept in 125 groups of 1, 2 left over. Batch sizes 1 and 1. "
      + "1 reading was disturbed."
}

test "a short reading grows its batch though the other of its pair is marked, however long that took" {
  // A second stall of 20 s wouldn't fit the budget. The baseline only grows at the first look.
  options = Options { ..timer, budget: Budget { seconds: 35.0 } }
  report = compare_marked(options, [0], [(0, each(0.0, 20.0)), (1, 0.0005)])
  expect report.batches == settle.PerVersion { baseline: 4, candidate: 4 }
  expect report.repetitions == 2 + 101 * (1 + 4) + 125 * (4 + 4)
  expect (report.pairs.warm_up, report.pairs.kept) == (102, 125) and report.verdict() == :lower
}

test "a short reading in a pair that's left out for its order still grows its batch" {
  report = compare_marked(timer, [0], [(2, 0.0005), (3, 0.0005)])
  expect report.batches == settle.PerVersion { baseline: 4, candidate: 4 }
  expect (report.pairs.warm_up, report.pairs.kept, report.pairs.left_over) == (2, 125, 0)
}

test "a marked reading can use up the seconds, in mid-pair or at a pair's end" {
  marked = each(20, 21)
  report = compare_marked(timer, [marked], [(marked, 30.0)])
  expect report.outcome == :out_of_budget(:seconds, :too_few_readings)
  expect report.readings() == marked + 1 and report.role(marked) == :left_over
  expect report.rough_result is some(ratio) and ratio.is_near(0.8, 1e-12)
  expect "{report}".ends_with("Batch sizes 1 and 1. 1 reading was disturbed.")
}

test "a comparison with a mark in every pair has too few to judge" {
  options = Options { ..timer, budget: Budget { readings: 40 } }
  report = compare_marked(options, List.filled_by(20, pair => 2 * pair), [])
  expect report.outcome == :out_of_budget(:readings, :too_few_readings)
  expect report.pairs.left_over == 20 and report.rough_result is none and report.kept_means is none
}

test "a comparison refuses a marked reading like any other" {
  var comparison = Comparison.new(timer)
  expect comparison.record(-1.0, is_disturbed: true) fails :negative_time
  expect comparison.readings().is_empty()
}
