// Readings that are refused, and work that fails, as a user sees them.
import settle { Budget, Comparison, Sampler }
import ./helpers { Jammed, jam, timer, without_events }

test "a bad reading is refused, and the run can go on" {
  var sampler = Sampler.new(without_events(Budget {}))
  bad = each(F64.nan(), F64.infinity(), -F64.infinity())
  expect sampler.record(bad) fails :not_finite
  expect sampler.record(1.0, bad) fails :not_finite
  expect sampler.record(1.0, -1.0) fails :negative_time
  sampler.record(2.0)
  expect sampler.readings() == [settle.Reading { repetitions: 1, total: 2.0 }]
}

test "refusals say what was wrong" {
  expect settle.Refusal.all.map(refusal => "{refusal}") == [
    "the run has already ended",
    "a reading has to be a finite number",
    "a time can't be negative",
  ]
}

test "a batch's own failure ends the run" {
  expect settle.measure(without_events(Budget {}), _ => jam()) fails Jammed {}
}

test "a negative time is refused" {
  var sampler = Sampler.new(timer)
  expect sampler.record(-0.001) fails :negative_time
  expect sampler.readings().is_empty()
  expect settle.measure(timer, _ => -0.001) fails settle.Refusal.negative_time
}

test "a comparison refuses what a single run does, and is charged for extra time" {
  var comparison = Comparison.new(timer)
  expect comparison.record(F64.nan()) fails :not_finite
  expect comparison.record(-1.0) fails :negative_time
  comparison.record(1.0, extra_seconds: 29.0)
  expect comparison.record(1.0) fails :already_done
  expect comparison.readings().size == 1
}

test "either version's own failure ends the comparison" {
  expect settle.compare(timer, _ => jam(), _ => 1.0) fails Jammed {}
  expect settle.compare(timer, _ => 1.0, _ => jam()) fails Jammed {}
  expect settle.compare(timer, _ => 1.0, _ => -1.0) fails settle.Refusal.negative_time
}
