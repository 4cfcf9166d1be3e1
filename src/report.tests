import ./ledger { Outcome }

fn access(arrival: Micros, operation: Operation, block: Size) -> Access {
  Access { arrival, operation, block, cylinder: 0 }
}

fn run_of(held_reads: Int, outcomes: [(ServedBy, Micros)]) -> Run {
  Run { held_reads, outcomes: outcomes.map(((served_by, done)) => Outcome { served_by, done }) }
}

const accesses: List<Access> = [
  access(0, :write, 5),
  access(10, :read, 5),
  access(20, :read, 1_234_567),
  access(30, :read, 7),
]

fn sample() -> Comparison {
  Comparison {
    accesses,
    predictive: run_of(1, [(:both, 110), (:one(:a), 110), (:one(:a), 220), (:one(:a), 330)]),
    alternating: run_of(0, [(:both, 100), (:one(:a), 110), (:one(:b), 820), (:one(:a), 330)]),
  }
}

test "each request has one line, with its latency under both policies" {
  var output = List<u8>()
  sample().write_requests(bytes => output.extend(bytes))
  expect output.utf8() == """
    request  arrival_us  operation    block  half  latency_us  alt_half  alt_latency_us
          1           0      write        5  both         110      both             100
          2          10       read        5     a         100         a             100
          3          20       read  1234567     a         200         b             800
          4          30       read        7     a         300         a             300

    """
}

test "the summary has the split and the comparison" {
  expect sample().summary() == """
    3 reads, 1 write
                                predictive  alternating  change
    reads on half a             3 (100.0%)    2 (66.7%)
    reads on half b               0 (0.0%)    1 (33.3%)
    reads held for a write               1            0
    read latency, mean (us)            200          400  -50.0%
    read latency, median (us)          200          300  -33.3%
    read latency, p99 (us)             300          800  -62.5%
    read latency, max (us)             300          800  -62.5%
    write latency, mean (us)           110          100  +10.0%
    write latency, median (us)         110          100  +10.0%
    write latency, p99 (us)            110          100  +10.0%
    write latency, max (us)            110          100  +10.0%
    predictive reads: 1 faster, 0 slower, 2 the same

    """
}

test "an empty trace has no latencies" {
  empty = Comparison { accesses: [], predictive: run_of(0, []), alternating: run_of(0, []) }
  expect empty.summary() == """
    0 reads, 0 writes
                            predictive  alternating  change
    reads on half a                  0            0
    reads on half b                  0            0
    reads held for a write           0            0
    predictive reads: 0 faster, 0 slower, 0 the same

    """
}

test "a read that the predictive policy served later counts as slower" {
  original = sample()
  swapped = Comparison {
    accesses,
    predictive: original.alternating,
    alternating: original.predictive,
  }

  expect swapped.verdict() == "predictive reads: 0 faster, 1 slower, 2 the same"
}

test "there's no change from a latency of zero" {
  expect change(5, 0) == "n/a" and change(5, 5) == "0.0%"
}
