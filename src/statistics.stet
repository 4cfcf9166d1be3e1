// Sums up a set of latencies.
import ./disk { Micros }

// The mean is rounded to the nearest microsecond, and percentiles are by nearest rank.
pub data Summary { mean: Micros, median: Micros, p99: Micros, max: Micros }

// Returns none if there are no latencies.
pub fn summarize(take latencies: List<Micros>) -> Summary? {
  latencies.sort()
  largest = try latencies.last()

  var total: i128 = 0
  for latency in latencies { total += latency }
  Summary {
    mean: Int((total + latencies.size / 2) / latencies.size),
    median: percentile(latencies, 50),
    p99: percentile(latencies, 99),
    max: largest,
  }
}

fn percentile(sorted: [Micros], percent: Int) -> Micros {
  sorted[(sorted.size * percent).ceil_div(100) - 1]
}
