// Lays out the results of the two policies side by side.
import unicode
import ./disk { Micros }
import ./ledger { ServedBy }
import ./protocol { Half, Operation, id_of }
import ./replay { Run }
import ./statistics { summarize }
import ./trace { Access }

pub data Comparison {
  accesses: [Access],
  predictive: Run,
  alternating: Run,
  shares_reads: Bool = false,
} where predictive.outcomes.size == accesses.size and alternating.outcomes.size == accesses.size

const usual_headings: List<Text> = [
  "request", "arrival_us", "operation", "block", "half", "latency_us", "alt_half", "alt_latency_us",
]

// Where the `blocks` column goes, if there is one.
const blocks_column = 4

// If every request covers one block, the report leaves out the counts of blocks.
fn Comparison.has_long_request(self) -> Bool { @accesses.any(access => access.count > 1) }

// Writes a heading and a line for each request. A trace may be long, so the lines aren't kept.
pub fn Comparison.write_requests<E>(self, add: fn([u8]) fails E) {
  shows_blocks = @has_long_request()
  var headings = usual_headings
  if shows_blocks { headings.insert(blocks_column, "blocks") }

  var widths: List<Size> = headings.map(heading => heading.size)
  for index in 0..@accesses.size {
    for column, cell in @request_cells(index, shows_blocks) {
      widths[column] = max(widths[column], cell.size)
    }
  }

  add(aligned(headings, widths))
  for index in 0..@accesses.size { add(aligned(@request_cells(index, shows_blocks), widths)) }
}

fn Comparison.request_cells(self, index: Size, shows_blocks: Bool) -> List<Text> {
  access = @accesses[index]
  var cells: List<Text> = [
    "{id_of(index)}",
    "{access.arrival}",
    access.operation.name,
    "{access.block}",
    label(@predictive.outcomes[index].served_by),
    "{@latency(@predictive, index)}",
    label(@alternating.outcomes[index].served_by),
    "{@latency(@alternating, index)}",
  ]

  if shows_blocks { cells.insert(blocks_column, "{access.count}") }
  cells
}

fn label(served_by: ServedBy) -> Text {
  match served_by {
    :one(half) => half.name
    :both => "both"
  }
}

fn aligned(cells: [Text], widths: [Size]) -> Text {
  var line = ""
  for column, cell in cells {
    if column > 0 { line.add("  ") }
    line.add(cell.pad_start(widths[column]))
  }

  line + "\n"
}

fn Comparison.latency(self, run: Run, index: Size) -> Micros {
  run.outcomes[index].done - @accesses[index].arrival
}

// In the trace's order.
fn Comparison.latencies(self, run: Run, operation: Operation) -> List<Micros> {
  var found = List<Micros>()
  for index, access in @accesses {
    if access.operation == operation { found.push(@latency(run, index)) }
  }

  found
}

pub fn Comparison.summary(self) -> Text {
  reads = @accesses.count(access => access.operation is :read)
  var rows: List<List<Text>> = [["", "predictive", "alternating", "change"]]
  rows.append(@split_rows("reads", _ => 1))
  if @has_long_request() {
    rows.append(@split_rows("blocks read", access => access.count))
  }

  rows.push(["reads held for a write", "{@predictive.held_reads}", "{@alternating.held_reads}"])
  if @shares_reads {
    rows.push(["reads shared", "{@predictive.shares.size}", "{@alternating.shares.size}"])
  }

  for operation in Operation.all { rows.append(@latency_rows(operation)) }

  counts =
    "{reads.with_noun("read", "reads")}, {(@accesses.size - reads).with_noun("write", "writes")}"
  "{counts}\n{unicode.format_table(rows, [:left, :right, :right, :right])}{@verdict()}\n"
}

// A row for each half, with its share of the reads. Each read counts for its `weight`.
fn Comparison.split_rows(self, what: Str, weight: fn(Access) -> Int) -> List<List<Text>> {
  Half.all.map(half => [
    "{what} on half {half.name}",
    @share(@predictive, half, weight),
    @share(@alternating, half, weight),
  ])
}

fn Comparison.share(self, run: Run, half: Half, weight: fn(Access) -> Int) -> Text {
  var served = 0, total = 0
  for index, access in @accesses {
    if access.operation is :read { total += weight(access) }
    if run.outcomes[index].served_by == :one(half) { served += weight(access) }
  }

  if total == 0 { "0" } else { "{served} ({percent(served, total)})" }
}

// There are no rows for an operation that the trace doesn't have.
fn Comparison.latency_rows(self, operation: Operation) -> List<List<Text>> {
  ours = summarize(@latencies(@predictive, operation)) else return []
  naive = summarize(@latencies(@alternating, operation)) else return []
  [
    latency_row(operation, "mean", ours.mean, naive.mean),
    latency_row(operation, "median", ours.median, naive.median),
    latency_row(operation, "p99", ours.p99, naive.p99),
    latency_row(operation, "max", ours.max, naive.max),
  ]
}

fn latency_row(operation: Operation, measure: Str, ours: Micros, naive: Micros) -> List<Text> {
  ["{operation.name} latency, {measure} (us)", "{ours}", "{naive}", change(ours, naive)]
}

fn change(ours: Micros, naive: Micros) -> Text {
  if naive == 0 { return "n/a" }
  sign = if ours > naive { "+" } else if ours < naive { "-" } else { "" }
  "{sign}{percent((ours - naive).abs(), naive)}"
}

fn percent(part: Int, whole: Int) -> Text { "{(100.0 * F64(part) / F64(whole)).to_fixed(1)}%" }

fn Comparison.verdict(self) -> Text {
  naive = @latencies(@alternating, :read)
  var faster = 0, slower = 0
  for index, ours in @latencies(@predictive, :read) {
    if ours < naive[index] { faster += 1 }
    if ours > naive[index] { slower += 1 }
  }

  "predictive reads: {faster} faster, {slower} slower, {naive.size - faster - slower} the same"
}
