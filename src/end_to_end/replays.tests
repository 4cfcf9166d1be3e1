// Tests where reads go, how long they take and how that's reported, with the built-in disks.
import server/scenarios { run_command }
import /src/main { expect_report, outcome, row, sample, with_tool }

// The latencies were worked out by hand.
test "a replay reports each request, and then the summary" with scenarios {
  with_tool(() => {
    result = run_command("replay sample")
    expect result.exit_code == 0 and result.stderr == ""
    expect result.stdout.starts_with("""
      request  arrival_us  operation    block  half  latency_us  alt_half  alt_latency_us
            1           0      write     5000  both        6006      both            6006
            2         100       read     5000     b        8906         b            8906
            3       20000       read  9000000     a       10006         a           10006
            4       40000       read  9000500     a        5006         b           14006

      3 reads, 1 write
      """)

    summary = run_command("replay - --summary", input: sample)
    expect summary.stdout.starts_with("3 reads") and result.stdout.ends_with(summary.stdout)
  })
}

test "reads wait for a write that they overlap, and not for one that's adjacent" with scenarios {
  input = "0 write 5000 8\n100 read 5007 4\n200 read 5008 4\n300 read 4996 4\n400 read 4990 100\n"
  report = expect_report("overlapping_and_adjacent", input)

  // Requests 2 and 5 overlap the write, which only half b has completed when they're released.
  expect row(report, "reads held for a write") == "2 2"
  expect outcome(report, request: 2) == "b 14966 b 14966"
  expect outcome(report, request: 5) == "b 27140 b 27140"
}

test "a read waits for the last of several writes, and is held once" with scenarios {
  input = "0 write 5000 4\n0 write 9000000\n0 write 5010 2\n100 read 5002 9\n200 read 5002 8\n"
  report = expect_report("several_writes", input)

  // Request 4 overlaps the first write and the last, and request 5 only the first.
  expect outcome(report, request: 4) == "b 38966 b 38966"
  expect outcome(report, request: 5) == "b 32860 b 32860"
  expect row(report, "reads held for a write") == "2 2"
}

test "a long request makes its queue dearer" with scenarios {
  input = "0 read 2000000 900\n0 read 4000000\n100 read 2900000\n"
  report = expect_report("long_request", input)

  // Half a's head will be the nearer, but it has 899 further blocks to pass over first.
  expect outcome(report, request: 3) == "b 14906 a 17906"
}

test "a request that crosses cylinders leaves the head on its last" with scenarios {
  input = "0 read 1999998 3\n50000 read 2000500\n100000 write 9999992 8\n"
  report = expect_report("crossing_cylinders", input)
  expect outcome(report, request: 2) == "a 1006 b 10006"
}

test "counts of 1 leave the report as it is without them" with scenarios {
  input = "0 write 5000 1\n100 read 5000 1\n"
  report = expect_report("counts_of_one", input)
  expect not report.contains("blocks")
}

// The seek of a quarter of the disk takes 5,500, and the block has then passed by 9,600.
test "the built-in simulators get the disks' shape" with scenarios {
  with_tool(() => {
    result = run_command("replay - --cylinders 4 --blocks-per-cylinder 10", input: "0 read 15\n")
    expect result.stdout.lines()[1].words().list().join(" ") == "1 0 read 15 a 9600 a 9600"
  })
}

test "requests cross the cylinders of a small disk" with scenarios {
  input = "0 read 15\n0 read 38 2\n5000 write 8 4\n30000 read 39\n60000 read 10\n"
  report = expect_report("small_disk", input, "--cylinders 4 --blocks-per-cylinder 10")
  expect outcome(report, request: 2) == "b 15000 b 15000"
  expect outcome(report, request: 3) == "both 29200 both 29200"
}

test "a trace of only writes has no read latencies" with scenarios {
  input = "0 write 5000 2\n100 write 9000000\n"
  report = expect_report("only_writes", input, "--summary")
  expect report.contains("write latency") and not report.contains("read latency")
}

test "a held read waits for a later write too, and holds up no other read" with scenarios {
  input = "0 write 5000\n10 read 5000\n20 read 5001\n30 write 5000\n"
  report = expect_report("later_write", input)
  expect outcome(report, request: 2) == "b 14996 b 14996"
  expect outcome(report, request: 3) == "a 5992 a 5992"
  expect row(report, "reads held for a write") == "1 1"
}
