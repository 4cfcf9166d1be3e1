// Lays out the results of the two policies side by side.
import unicode
import ./disk { Micros }
import ./ledger { ServedBy }
import ./protocol { Half, Operation, id_of }
import ./replay { Run }
import ./statistics { summarize }
import ./trace { Access }

pub data Comparison { accesses: [Access], predictive: Run, alternating: Run, shares_reads: Bool }
  where predictive.outcomes.size == accesses.size and alternating.outcomes.size == accesses.size

// The columns of a request's line, from left to right. Each one's name is its heading.
type Column =
  | request
  | arrival_us
  | operation
  | block
  | blocks
  | half
  | latency_us
  | alt_half
  | alt_latency_us

// If every request covers one block, the report leaves out the counts of blocks.
fn Comparison.has_long_request(self) -> Bool { @accesses.any(access => access.count > 1) }

// Writes a heading and a line for each request. A trace may be long, so the lines aren't kept.
pub fn Comparison.write_requests<E>(self, add: fn([u8]) fails E) {
  columns = Column.all.filter(column => column is not :blocks or @has_long_request())
  var widths: List<Size> = columns.map(column => column.name.size)
  for index in 0..@accesses.size {
    for at, column in columns { widths[at] = max(widths[at], @cell(column, index).size) }
  }

  add(aligned(columns.map(column => "{column.name}"), widths))
  for index in 0..@accesses.size {
    add(aligned(columns.map(column => @cell(column, index)), widths))
  }
}

fn Comparison.cell(self, column: Column, index: Size) -> Text {
  access = @accesses[index]
  match column {
    :request => "{id_of(index)}"
    :arrival_us => "{access.arrival}"
    :operation => access.operation.name
    :block => "{access.block}"
    :blocks => "{access.count}"
    :half => label(@predictive.outcomes[index].served_by)
    :latency_us => "{@latency(@predictive, index)}"
    :alt_half => label(@alternating.outcomes[index].served_by)
    :alt_latency_us => "{@latency(@alternating, index)}"
  }
}

fn label(served_by: ServedBy) -> Text {
  match served_by {
    :one(half) => half.name
    :both => "both"
  }
}

fn aligned(cells: [Text], widths: [Size]) -> Text {
  var line = ""
  for at, cell in cells {
    if at > 0 { line.add("  ") }
    line.add(cell.pad_start(widths[at]))
  }

  line + "\n"
}

fn Comparison.latency(self, run: Run, index: Size) -> Micros {
  run.outcomes[index].done - @accesses[index].arrival
}

// In the trace's order.
fn Comparison.latencies(self, run: Run, operation: Operation) -> List<Micros> {
  var found = List<Micros>()
  for index, access in @accesses {
    if access.operation == operation { found.push(@latency(run, index)) }
  }

  found
}

pub fn Comparison.summary(self) -> Text {
  reads = @accesses.count(access => access.operation is :read)
  var rows: List<List<Text>> = [["", "predictive", "alternating", "change"]]
  rows.append(@split_rows("reads", _ => 1))
  if @has_long_request() {
    rows.append(@split_rows("blocks read", access => access.count))
  }

  rows.push(["reads held for a write", "{@predictive.held_reads}", "{@alternating.held_reads}"])
  if @shares_reads {
    rows.push(["reads shared", "{@predictive.shares.size}", "{@alternating.shares.size}"])
  }

  for operation in Operation.all { rows.append(@latency_rows(operation)) }

  counts =
    "{reads.with_noun("read", "reads")}, {(@accesses.size - reads).with_noun("write", "writes")}"
  "{counts}\n{unicode.format_table(rows, [:left, :right, :right, :right])}{@verdict()}\n"
}

// A row for each half, with its part of the reads. Each read counts for its `weight`.
fn Comparison.split_rows(self, what: Str, weight: fn(Access) -> Int) -> List<List<Text>> {
  Half.all.map(half => [
    "{what} on half {half.name}",
    @split_cell(@predictive, half, weight),
    @split_cell(@alternating, half, weight),
  ])
}

// How much of the reads this half served, as a number and a percentage.
fn Comparison.split_cell(self, run: Run, half: Half, weight: fn(Access) -> Int) -> Text {
  var served = 0, total = 0
  for index, access in @accesses {
    if access.operation is :read { total += weight(access) }
    if run.outcomes[index].served_by == :one(half) { served += weight(access) }
  }

  if total == 0 { "0" } else { "{served} ({percent(served, total)})" }
}

// There are no rows for an operation that the trace doesn't have.
fn Comparison.latency_rows(self, operation: Operation) -> List<List<Text>> {
  predictive = summarize(@latencies(@predictive, operation)) else return []
  alternating = summarize(@latencies(@alternating, operation)) else return []
  [
    latency_row(operation, "mean", predictive.mean, alternating.mean),
    latency_row(operation, "median", predictive.median, alternating.median),
    latency_row(operation, "p99", predictive.p99, alternating.p99),
    latency_row(operation, "max", predictive.max, alternating.max),
  ]
}

fn latency_row(
  operation: Operation,
  measure: Str,
  predictive: Micros,
  alternating: Micros,
) -> List<Text> {
  [
    "{operation.name} latency, {measure} (us)",
    "{predictive}",
    "{alternating}",
    change(predictive, alternating),
  ]
}

fn change(predictive: Micros, alternating: Micros) -> Text {
  if alternating == 0 { return "n/a" }
  sign = if predictive > alternating { "+" } else if predictive < alternating { "-" } else { "" }
  "{sign}{percent((predictive - alternating).abs(), alternating)}"
}

fn percent(part: Int, whole: Int) -> Text { "{(100.0 * F64(part) / F64(whole)).to_fixed(1)}%" }

fn Comparison.verdict(self) -> Text {
  alternating = @latencies(@alternating, :read)
  var faster = 0, slower = 0
  for at, predictive in @latencies(@predictive, :read) {
    if predictive < alternating[at] { faster += 1 }
    if predictive > alternating[at] { slower += 1 }
  }

  same = alternating.size - faster - slower
  "predictive reads: {faster} faster, {slower} slower, {same} the same"
}
