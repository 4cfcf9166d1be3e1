import ./disk { BlockCount }
import ./ledger { Outcome, Share }
import ./trace { access }

fn run_of(held_reads: Int, outcomes: [(ServedBy, Micros)]) -> Run {
  Run {
    outcomes: outcomes.map(((served_by, done)) => Outcome { served_by, done }),
    held_reads,
    shares: Map(),
  }
}

// Compares two runs in which reads weren't to be shared.
fn compare(accesses: [Access], take predictive: Run, take alternating: Run) -> Comparison {
  Comparison { accesses, predictive, alternating, shares_reads: false }
}

const sample_accesses: List<Access> = [
  access(0, :write, 5),
  access(10, :read, 5),
  access(20, :read, 1_234_567),
  access(30, :read, 7),
]

fn sample() -> Comparison {
  compare(
    sample_accesses,
    predictive: run_of(1, [(:both, 110), (:one(:a), 110), (:one(:a), 220), (:one(:a), 330)]),
    alternating: run_of(0, [(:both, 100), (:one(:a), 110), (:one(:b), 820), (:one(:a), 330)]),
  )
}

test "each request has one line, with its latency under both policies" {
  var output = List<u8>()
  sample().write_requests(bytes => output.extend(bytes))
  expect output.utf8() == """
    request  arrival_us  operation    block  half  latency_us  alt_half  alt_latency_us
          1           0      write        5  both         110      both             100
          2          10       read        5     a         100         a             100
          3          20       read  1234567     a         200         b             800
          4          30       read        7     a         300         a             300

    """
}

test "the summary has the split and the comparison" {
  expect sample().summary() == """
    3 reads, 1 write
                                predictive  alternating  change
    reads on half a             3 (100.0%)    2 (66.7%)
    reads on half b               0 (0.0%)    1 (33.3%)
    reads held for a write               1            0
    read latency, mean (us)            200          400  -50.0%
    read latency, median (us)          200          300  -33.3%
    read latency, p99 (us)             300          800  -62.5%
    read latency, max (us)             300          800  -62.5%
    write latency, mean (us)           110          100  +10.0%
    write latency, median (us)         110          100  +10.0%
    write latency, p99 (us)            110          100  +10.0%
    write latency, max (us)            110          100  +10.0%
    predictive reads: 1 faster, 0 slower, 2 the same

    """
}

test "each policy has its own count of shared reads" {
  var predictive = sample().predictive
  predictive.shares[3] = Share { source: 2, half: :a, at: 30 }
  summary = Comparison { ..sample(), predictive, shares_reads: true }.summary()
  expect summary.lines()[5].words().list().join(" ") == "reads shared 1 0"
}

test "an empty trace has no latencies" {
  empty = compare([], predictive: run_of(0, []), alternating: run_of(0, []))
  expect empty.summary() == """
    0 reads, 0 writes
                            predictive  alternating  change
    reads on half a                  0            0
    reads on half b                  0            0
    reads held for a write           0            0
    predictive reads: 0 faster, 0 slower, 0 the same

    """
}

test "a long write alone brings in the rows of blocks read" {
  written = run_of(0, [(:both, 10)])
  comparison = compare([access(0, :write, 5, count: 2)], predictive: written, alternating: written)

  summary = comparison.summary()
  expect summary.lines()[4..6].map(line => line.words().list().join(" "))
    == ["blocks read on half a 0 0", "blocks read on half b 0 0"]
}

test "a read that the predictive policy served later counts as slower" {
  original = sample()
  swapped =
    compare(sample_accesses, predictive: original.alternating, alternating: original.predictive)

  expect swapped.verdict() == "predictive reads: 0 faster, 1 slower, 2 the same"
}

test "there's no change from a latency of zero" {
  expect change(5, 0) == "n/a" and change(5, 5) == "0.0%"
}

test "each row of latencies has its own measure" {
  // The latencies are the squares from 1 to 200, and twice those, so that no two measures agree.
  reads = List.filled_by(200, _ => access(0, :read, 0))
  predictive = List.filled_by(200, index => (ServedBy.one(:a), Micros((index + 1).pow(2))))
  alternating = predictive.map(((served_by, done)) => (served_by, Micros(2 * done)))
  comparison =
    compare(reads, predictive: run_of(0, predictive), alternating: run_of(0, alternating))

  expect comparison.latency_rows(:read).map(row => row.join(" ")) == [
    "read latency, mean (us) 13434 26867 -50.0%",
    "read latency, median (us) 10000 20000 -50.0%",
    "read latency, p99 (us) 39204 78408 -50.0%",
    "read latency, max (us) 40000 80000 -50.0%",
  ]
}

data Served { half: Half, latency: Size }

data Row {
  arrival: Size,
  operation: Operation,
  block: Size,
  count: BlockCount,
  predictive: Served,
  alternating: Served,
}

fn Row.outcome(self, served: Served) -> (ServedBy, Micros) {
  (if @operation is :read { :one(served.half) } else { :both }, @arrival + served.latency)
}

fn Row.cells(self, served: Served) -> Text {
  "{if @operation is :read { served.half.name } else { "both" }} {served.latency}"
}

test "any request has exactly one line, and any read is counted on one half" (drawn: List<Row>) {
  rows = each(drawn, drawn.map(row => Row { ..row, count: 1 }))
  shows_blocks = rows.any(row => row.count != 1)

  // The largest disk has room for any of these blocks.
  requested = rows.map(row => {
    access(row.arrival, row.operation, row.block, row.count, blocks_per_cylinder: 1_000_000_000)
  })

  comparison = compare(
    requested,
    predictive: run_of(0, rows.map(row => row.outcome(row.predictive))),
    alternating: run_of(0, rows.map(row => row.outcome(row.alternating))),
  )

  var output = List<u8>()
  comparison.write_requests(bytes => output.extend(bytes))
  printed = output.utf8_lossy()
  lines = printed.lines()
  expect lines.size == 1 + rows.size
  for index, row in rows {
    var request = "{index + 1} {row.arrival} {row.operation.name} {row.block}"
    if shows_blocks { request.add(" {row.count}") }
    expect lines[1 + index].words().list().join(" ")
      == "{request} {row.cells(row.predictive)} {row.cells(row.alternating)}"
  }

  summary = comparison.summary()
  reads = rows.filter(row => row.operation is :read)
  for half in Half.all {
    counts = summary.lines()[2 + Int(half)].words().filter(word => not word.starts_with("("))
    predictive = reads.count(row => row.predictive.half == half)
    alternating = reads.count(row => row.alternating.half == half)
    expect counts.join(" ") == "reads on half {half.name} {predictive} {alternating}"
  }

  expect summary.contains("blocks") == shows_blocks and printed.contains("blocks") == shows_blocks
  if not shows_blocks { return }
  for half in Half.all {
    counts = summary.lines()[4 + Int(half)].words().filter(word => not word.starts_with("("))
    predictive = reads.filter(row => row.predictive.half == half).sum(row => Int(row.count))
    alternating = reads.filter(row => row.alternating.half == half).sum(row => Int(row.count))
    expect counts.join(" ") == "blocks read on half {half.name} {predictive} {alternating}"
  }
}
