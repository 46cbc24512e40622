// Uses the package four ways: to time a sort, to find the mean wait in a simulated queue, to see
// that an overloaded queue has no mean wait, and to compare two searches.
import random
import settle { Budget, Comparison, ComparisonReport, Options, Report, Sampler }

// The sampler says how many repetitions to run, and is told how long they took. On a shared
// machine, expect to hear that the readings kept shifting.
fn time_sorting() -> Report {
  var rng = random.new(1)
  numbers = List.filled_by(100, _ => rng.below(1000))
  var sampler = Sampler.new(Options { source: :timer(1e-6), budget: Budget { seconds: 3.0 } })
  loop {
    match sampler.next {
      :run(repetitions) => {
        start = Clock.monotonic()
        for _ in 0..repetitions {
          // Using the result keeps the compiler from dropping the work.
          if not numbers.sorted().is_sorted() { panic("the sort is broken") }
        }

        sampler.record((Clock.monotonic() - start).float_seconds())
      }
      :done(report) => return report
    }
  }
}

// One server takes a minute for each customer on average, and `load` customers arrive each minute.
// Each wait depends on the one before. In theory the mean is load / (1 - load) minutes.
fn simulate_queue(load: F64) -> Report {
  var rng = random.new(1), wait = 0.0
  settle.measure(Options { source: :simulation, goal: :relative(0.05) }, customers => {
    var total = 0.0
    for _ in 0..customers {
      wait = max(0.0, wait + exponential(edit rng) - exponential(edit rng) / load)
      total += wait
    }

    total
  })
}

fn exponential(edit rng: random.Rng) -> F64 { -(1.0 - rng.float()).ln() }

// The machine's drift slows both searches alike, so it cancels out of their ratio.
fn compare_searches() -> ComparisonReport {
  numbers = List.filled_by(1000, at => 3 * at)
  budget = Budget { seconds: 5.0 }
  var comparison = Comparison.new(Options { source: :timer(1e-6), goal: :relative(0.05), budget })
  loop {
    match comparison.next {
      :run(:baseline, count) => {
        comparison.record(time_search(count, wanted => numbers.count(number => number < wanted)))
      }
      :run(:candidate, count) => {
        comparison.record(time_search(count, wanted => numbers.partition_point(n => n < wanted)))
      }
      :done(report) => return report
    }
  }
}

fn time_search(repetitions: Int, position_of: fn(Int) -> Int) -> F64 {
  start = Clock.monotonic()
  for at in 0..repetitions {
    if position_of(at % 1000 * 3) != at % 1000 { panic("the search is broken") }
  }

  (Clock.monotonic() - start).float_seconds()
}

fn main() {
  Console.print("Sorting 100 numbers\n{time_sorting()}\n")
  Console.print("Minutes in a queue at 80% load\n{simulate_queue(0.8)}\n")
  Console.print("Minutes in a queue at 110% load\n{simulate_queue(1.1)}\n")
  Console.print("A binary search against a scan\n{compare_searches()}")
}
