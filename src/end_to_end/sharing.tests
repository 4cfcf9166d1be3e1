// Tests --share-reads.
import server/scenarios { run_command }
import /src/main { expect_report, outcome, row, with_tool }

test "repeated reads share one answer with --share-reads" with scenarios {
  input = "0 read 5000\n10 read 5000\n20 read 5000\n30 read 5000\n"
  report = expect_report("repeats_shared", input, "--share-reads")
  expect row(report, "reads shared") == "3 3"
  expect outcome(report, request: 4) == "a 5976 a 5976"
}

test "repeated reads don't share without the option" with scenarios {
  input = "0 read 5000\n10 read 5000\n20 read 5000\n30 read 5000\n"
  report = expect_report("repeats_not_shared", input)
  expect not report.contains("shared")
  expect outcome(report, request: 4) == "b 8976 b 8976"
}

test "reads that merely overlap don't share" with scenarios {
  input = """
    0 read 5000 8
    10 read 5000 4
    20 read 5001 7
    30 read 5000 8
    40 read 5000 4
    50 read 5000

    """

  report = expect_report("overlaps_not_shared", input, "--share-reads")

  // Only requests 4 and 5 repeat earlier ones.
  expect row(report, "reads shared") == "2 2"
  expect outcome(report, request: 4) == "a 6018 a 6018"
  expect outcome(report, request: 5) == "b 2984 b 2984"
}

test "a read that completes in that very microsecond isn't shared" with scenarios {
  input = "0 read 5000\n6005 read 5000 1\n6006 read 5000\n"
  report = expect_report("just_completed", input, "--share-reads")
  expect outcome(report, request: 2) == "a 1 a 1"
  expect outcome(report, request: 3) == "a 6000 b 3000"
}

test "a read that shares changes no queue, head or turn" with scenarios {
  input = """
    0 read 5000
    1 read 5000
    2 read 9000000
    3 read 7000
    4 read 7000
    5 read 7000
    6 read 6000
    7 read 9000000

    """

  report = expect_report("sharing_takes_no_turn", input, "--share-reads")

  // Requests 1, 3, 4 and 7 are sent, and take turns as if the others weren't there.
  expect outcome(report, request: 3) == "b 15004 b 15004"
  expect outcome(report, request: 4) == "a 12003 a 12003"
  expect outcome(report, request: 7) == "b 27000 b 27000"
}

test "held reads share once they're released, and count as both" with scenarios {
  input = "0 write 5000\n100 read 5000\n200 read 5000\n300 read 5000\n"
  report = expect_report("held_then_shared", input, "--share-reads")
  expect row(report, "reads held for a write") == "3 3"
  expect row(report, "reads shared") == "2 2"
}

test "the summary has the row of shared reads even if there are none" with scenarios {
  input = "0 read 5000\n20000 read 5000\n20000 write 9000000\n"
  report = expect_report("none_shared", input, "--share-reads --summary")
  expect row(report, "reads shared") == "0 0"
}

// Half a is still on the first read when half b has completed the write.
test "a read after a write doesn't share the answer of a read from before it" with scenarios {
  with_tool(() => {
    input = "0 read 5000 100000\n10 write 5000\n20 read 5000 100000\n20000 read 5000 100000\n"
    report = run_command("replay - --share-reads", input).stdout
    expect report.lines()[1..5].map(line => line.words().list()[5]) == ["a", "both", "b", "b"]
    expect row(report, "reads shared") == "1 1"
  })
}
