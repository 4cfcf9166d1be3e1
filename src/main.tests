// The tests in end_to_end/ run the real main on a simulated machine. This file has their helpers.
// - disk.tests: `mirror disk`, the built-in simulator
// - traces.tests: which traces are accepted, and which are refused
// - replays.tests: where reads go, and what the report says
// - sharing.tests: --share-reads
// - log.tests: --log
// - simulators.tests: the user's own simulators, their failures, the time limit and their messages
import server/scenarios { CommandResult, run_command }

pub const sample = "0 write 5000\n100 read 5000\n20000 read 9000000\n40000 read 9000500\n"

// The simulators that main starts are copies of main.
pub fn with_tool(scene: fn()) {
  scenarios.run(
    main,
    autostart: false,
    files: [("sample", sample)],
    other_programs: _ => main(),
    scene,
  )
}

// Replays the trace with the built-in disks, and checks the whole report.
pub fn expect_report(input: Str, report: Str, options: Str = "") {
  with_tool(() => {
    expect run_command("replay - {options}", input) == CommandResult { stdout: report }
  })
}
