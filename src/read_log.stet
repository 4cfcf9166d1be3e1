// The log that --log asks for: its three records of a read, and the provider that writes them.
import logging
import system
import unix { Stderr }
import ./ledger { Share }
import ./policy { Forecast, Policy }
import ./protocol { Half, Request, id_of }
import ./queue { Job }

// There's a record for every read, so they have the lowest level, which is written only on request.
const record_level: logging.Level = :debug

// Without --log, the records are left out, but not anything more urgent that's logged.
const quiet_level: logging.Level = :info

// Unlike logging.JsonLogger, this notices a record that's lost, and leaves the program's later
// error messages as plain text.
pub type JsonLines {
  min_level: logging.Level,
  // Why a record couldn't be written whole, if any couldn't.
  pub readonly failure: system.FsError? = none,
}

pub fn JsonLines.new(writes_records: Bool) -> JsonLines {
  JsonLines { min_level: if writes_records { record_level } else { quiet_level } }
}

pub JsonLines is Log {
  fn is_enabled(self, level: logging.Level) -> Bool { Int(level) >= Int(@min_level) }

  fn line(edit self, line: LogLine) { @record(logging.wrap_plain_line(line)) }

  fn record(edit self, record: system.LogRecord) {
    if not logging.is_enabled(record, @min_level) { return }
    if Stderr.write("{record.json(Clock.now())}\n") is :failed(cause) { @failure = cause }
  }
}

// Ask this first, so that a replay doesn't spend time on records that nobody will see.
pub fn is_on() -> Bool { Log.is_enabled(record_level) }

// Writes `read routed` if a half was chosen, and otherwise `read held`.
pub fn record_decision(policy: Policy, job: Job, choice: Half?, on_a: Forecast, on_b: Forecast) {
  var fields: List<(LogLine, LogLine)> = [("policy", "{policy}")]
  var numbers = numbers_of(job.request)
  numbers.push(("cylinder", job.cylinder))
  if choice is some(half) {
    fields.push(("half", "{half}"))
    numbers.push(("cost_us", if half is :a { on_a.cost } else { on_b.cost }))
  }

  for (half, forecast) in [(Half.a, on_a), (Half.b, on_b)] {
    fields.push(("{half}_state", if forecast.is_up_to_date { "ready" } else { "behind" }))
    numbers.push(("{half}_queue", forecast.queue_length))
    numbers.push(("{half}_head", forecast.head))
    numbers.push(("{half}_cost_us", forecast.cost))
  }

  logging.log(
    record_level,
    if choice is none { "read held" } else { "read routed" },
    fields,
    numbers,
  )
}

// Writes `read shared`.
pub fn record_share(policy: Policy, request: Request, share: Share) {
  var numbers = numbers_of(request)
  numbers.push(("with", id_of(share.source)))
  fields: List<(LogLine, LogLine)> = [("policy", "{policy}"), ("half", "{share.half}")]
  logging.log(record_level, "read shared", fields, numbers)
}

// The numbers that every record of a read begins with.
fn numbers_of(request: Request) -> List<(LogLine, Int)> {
  var numbers: List<(LogLine, Int)> = [
    ("request", id_of(request.index)),
    ("at_us", request.sent),
    ("block", request.block),
  ]

  if request.count > 1 { numbers.push(("blocks", request.count)) }
  numbers
}
