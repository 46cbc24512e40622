test "critical values match the printed tables" {
  (confidence, degrees, expected) = each(
    (0.95, 1, 12.7062),
    (0.95, 2, 4.3027),
    (0.95, 3, 3.1824),
    (0.95, 9, 2.2622),
    (0.95, 19, 2.0930),
    (0.95, 120, 1.9799),
    (0.95, 1000, 1.9623),
    (0.5, 10, 0.6998),
    (0.9, 30, 1.6973),
    (0.99, 20, 2.8453),
    (0.999, 9, 4.7809),
  )

  expect (critical_value(confidence, degrees) - expected).abs() < 0.0001
}

test "very many degrees of freedom give a little more than the normal value" {
  expect 1.95996 < critical_value(0.95, Int.max_value()) < 1.95996 * 1.0013
}

test "the most extreme confidences give finite values" {
  degrees = each(1, 9, 1000)
  expect 0.0 < critical_value(1e-300, degrees) < 1e-9
  highest = critical_value(1.0 - F64.epsilon(), degrees)
  expect highest.is_finite() and highest > critical_value(0.999999, degrees)
}
