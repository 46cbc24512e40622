test "the queue's interval holds the wait that theory gives" {
  expect simulate_queue(0.8).outcome is :settled(wait) and wait.low() <= 4.0 <= wait.high()
}

test "an overloaded queue keeps shifting" {
  set_time_limit(120s)
  expect simulate_queue(1.1).outcome is :kept_shifting(:readings, _)
}
