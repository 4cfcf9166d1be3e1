test "no latencies have no summary" { expect summarize([]) is none }

test "percentiles are by nearest rank" {
  expect summarize([7]) == Summary { mean: 7, median: 7, p99: 7, max: 7 }
  expect summarize([40, 10, 21, 31]) == Summary { mean: 26, median: 21, p99: 40, max: 40 }
  expect summarize(List.filled_by(200, index => Micros(200 - index)))
    == Summary { mean: 101, median: 100, p99: 198, max: 200 }
}

test "the largest latencies don't overflow the mean" {
  expect summarize([Int.max_value(), Int.max_value()])?.mean == Int.max_value()
}

type Latencies = List<u16> where it.size > 0

test "a summary meets the definitions" (drawn: Latencies) {
  latencies = drawn.map(latency => Micros(latency))
  summary = summarize(latencies) else panic("there are latencies")
  count = latencies.size
  expect summary.max == latencies.max()
  expect 2 * (summary.mean * count - latencies.sum()).abs() <= count

  // A percentile is the least latency that covers that percentage of them.
  for (found, percent) in [(summary.median, 50), (summary.p99, 99)] {
    expect 100 * latencies.count(latency => latency <= found) >= percent * count
    expect 100 * latencies.count(latency => latency < found) < percent * count
  }
}
