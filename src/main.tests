// The tests in end_to_end/ run the real main on a simulated machine. This file has their helpers.
// - disk.tests: `mirror disk`, the built-in simulator
// - traces.tests: which traces are accepted, and which are refused
// - replays.tests: where reads go, and what the report says
// - sharing.tests: --share-reads
// - log.tests: --log
// - simulators.tests: the user's own simulators, their failures, the time limit and their messages
// - reports/: the whole reports that those tests expect
import server/scenarios { CommandResult, run_command }

pub const sample = "0 write 5000\n100 read 5000\n20000 read 9000000\n40000 read 9000500\n"

// The simulators that main starts are copies of main.
pub fn with_tool(scene: fn()) {
  scenarios.run(
    main,
    autostart: false,
    files: [("sample", sample)],
    other_programs: _ => main(),
    scene,
  )
}

const saved_reports: [(Str, Str)] = embed "end_to_end/reports/"

pub fn saved_report(name: Str) -> Str {
  saved_reports.first_where(((file, _)) => file == "{name}.txt")?.1
    else panic("the report is saved")
}

// Replays the trace with the built-in disks, and checks the whole report against the saved one with
// this name. Returns the report, so that a test can point to the lines that it's about.
pub fn expect_report(name: Str, input: Str, options: Str = "") -> Text {
  var result = CommandResult {}
  with_tool(() => { result = run_command("replay - {options}", input) })
  expect result == CommandResult { stdout: saved_report(name) }
  result.stdout
}

// The rest of the report's line that begins with these words, with one space between its cells.
pub fn row(report: Str, start: Str) -> Text {
  for line in report.lines() {
    if line.words().list().join(" ").strip_prefix("{start} ") is some(rest) { return rest }
  }

  panic("the report has such a line")
}

// A request's half and latency under the predictive policy, and then under the alternating one.
pub fn outcome(report: Str, request: Int) -> Text {
  row(report, "{request}").words().list().last_items(4).join(" ")
}
