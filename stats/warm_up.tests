import random

// A series that wobbles around 10, plus `extra` of each position.
fn wobbling(size: Size, extra: fn(Int) -> F64) -> List<F64> {
  List.filled_by(size, at => 10.0 + F64(at % 2) + extra(at))
}

test "a steady series has no warm-up" {
  expect find(wobbling(100, _ => 0.0)) == WarmUp { size: 0, is_over: true }
  expect find(List.filled(each(1, 2, 100), 0.1)) == WarmUp { size: 0, is_over: true }
}

test "a slow or a fast start is trimmed, with half as much again" {
  jump = each(5.0, -5.0)
  values = wobbling(100, at => if at < 20 { jump } else { 0.0 })
  expect find(values) == WarmUp { size: 30, is_over: true }
}

test "an enormous first value doesn't hide the rest of the warm-up" {
  first = each(1e30, 1e300)
  values = wobbling(100, at => if at == 0 { first } else if at < 20 { 5.0 } else { 0.0 })

  // The larger one makes the others' squares underflow, so they're cut in whole groups of four.
  expect find(values).size == if first == 1e30 { 30 } else { 31 }
}

test "little of a gradual warm-up is left in" {
  var rng = random.new(each(0..10))
  found = find(List.filled_by(2000, at => 100.0 * (F64(at) / -50.0).exp() + rng.normal()))
  expect found.is_over and 420 < found.size < 600
}

test "a warm-up that takes half of the series isn't over" {
  expect find(wobbling(100, at => F64(at))) == WarmUp { size: 50, is_over: false }
  expect not find(wobbling(100, at => if at < 40 { 5.0 } else { 0.0 })).is_over
}

test "a lone spike is only warm-up in the first twentieth of the series" {
  jump = each(50.0, -50.0)
  (size, spike_at, trimmed) =
    each((100, 0, 1), (100, 4, 7), (100, 5, 0), (100, 49, 0), (619, 30, 0), (620, 30, 46))

  values = wobbling(size, at => if at == spike_at { jump } else { 0.0 })
  expect find(values) == WarmUp { size: trimmed, is_over: true }
}

test "a slow start is still trimmed if a spike follows it" {
  values = wobbling(100, at => if at < 10 { 5.0 } else if at == 40 { 50.0 } else { 0.0 })
  expect find(values) == WarmUp { size: 15, is_over: true }
}

test "a faint slow start is still trimmed if a spike follows it" {
  values = wobbling(400, at => if at < 40 { 0.25 } else if at == 150 { 50.0 } else { 0.0 })
  expect find(values) == WarmUp { size: 60, is_over: true }
}

test "only a value that's over five ordinary steps beyond both neighbors is a spike" {
  expect without_late_spikes([3.0, 2.0, 7.5, 1.0, 0.0, 1.0, 0.0, 1.0])[..4] == [3.0, 2.0, 2.0, 1.0]
  expect without_late_spikes([3.0, 2.0, 7.0, 1.0, 0.0, 1.0, 0.0, 1.0])[..4] == [3.0, 2.0, 7.0, 1.0]
}

// The rule as it's defined, in two passes.
fn marginal_error(values: [F64]) -> F64 {
  count = F64(values.size)
  var mean = 0.0, squares = 0.0
  for value in values { mean += value / count }
  for value in values { squares += (value - mean).powi(2) }
  squares / count / count
}

test "no cut within reach leaves a more precise mean than the best" (first: i8, rest: [i8]) {
  values = [F64(first)] + rest.map(n => F64(n))
  best = best_cut(values)
  reach = max(values.size / 20, max(2 * best, 1))
  for cut in 0..=min(reach, values.size / 2) {
    expect marginal_error(values[best..]) <= marginal_error(values[cut..]) + 1e-9
  }
}

test "a slow start of any length under half is within reach" (length: u8, spare: u8) {
  values = List.filled(length, 9.0) + List.filled(Int(length) + 1 + spare, 4.0)
  expect best_cut(values) == length
}

test "a burst is only warm-up if it follows a slow start by less than that start's length" {
  (burst_at, cut) = each((19, 21), (20, 10))
  values = List.filled_by(200, at => {
    if at < 10 or burst_at <= at < burst_at + 2 { 9.0 } else { 4.0 }
  })

  expect best_cut(values) == cut
}
