test "no latencies have no summary" { expect summarize([]) is none }

test "percentiles are by nearest rank" {
  expect summarize([7]) == Summary { mean: 7, median: 7, p99: 7, max: 7 }
  expect summarize([40, 10, 21, 31]) == Summary { mean: 26, median: 21, p99: 40, max: 40 }
  expect summarize(List.filled_by(200, index => Micros(200 - index)))
    == Summary { mean: 101, median: 100, p99: 198, max: 200 }
}

test "the largest latencies don't overflow the mean" {
  expect summarize([Int.max_value(), Int.max_value()])?.mean == Int.max_value()
}
