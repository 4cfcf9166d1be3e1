// These tests run the real main on a simulated machine.
import exec { Script, ScriptStep, Scripts }
import json
import tasks
import server/scenarios {
  CommandResult, becomes_true, main_host, run_command, start_command, write_file,
}

const sample = "0 write 5000\n100 read 5000\n20000 read 9000000\n40000 read 9000500\n"

// The simulators that main starts are copies of main.
fn with_tool(scene: fn()) {
  scenarios.run(
    main,
    autostart: false,
    files: [("sample", sample)],
    other_programs: _ => main(),
    scene,
  )
}

test "the simulator answers each request before the next one comes" with scenarios {
  with_tool(() => {
    process = start_command("disk --half b --blocks-per-cylinder 10")
    process.type_text("1 0 read 5\n")
    expect becomes_true(1s, () => process.stdout() == "1 600 0\n")
    process.close_input()
    expect process.wait_for_exit(1s) == 0
  })
}

test "the simulator stops at a bad request" with scenarios {
  with_tool(() => {
    expect run_command("disk --cylinders 1", input: "1 0 read 0\n2 0 read 1000\n")
      == CommandResult {
        exit_code: 2,
        stdout: "1 6 0\n",
        stderr: "mirror disk: line 2: the block is past the end of the disk\n",
      }
  })
}

test "the simulator serves requests of several blocks, up to the end of the disk" with scenarios {
  with_tool(() => {
    input = "1 0 read 2500000 8\n2 0 write 2500998 4\n3 0 read 2501002\n4 100000 read 0 1000000\n"
    expect run_command("disk", input)
      == CommandResult { stdout: "1 6048 2500\n2 11964 2501\n3 6 2501\n4 12002000 999\n" }
    expect run_command("disk --cylinders 1", input: "1 0 read 992 8\n2 0 read 993 8\n")
      == CommandResult {
        exit_code: 2,
        stdout: "1 6000 0\n",
        stderr: "mirror disk: line 2: the request runs past the end of the disk\n",
      }
  })
}

test "the simulator keeps its place on a dense disk, and refuses a block past its end"
    with scenarios {
  with_tool(() => {
    input = "1 0 write 6\n2 0 read 6\n3 20000 read 16064 2\n4 40000 read 32130\n"
    expect run_command("disk --half b --cylinders 2 --blocks-per-cylinder 16065", input)
      == CommandResult {
        exit_code: 2,
        stdout: "1 3002 0\n2 6000 0\n3 13000 1\n",
        stderr: "mirror disk: line 4: the block is past the end of the disk\n",
      }
  })
}

test "the simulator answers with whatever id it was given" with scenarios {
  id = each(0, 7, Int.max_value())
  with_tool(() => {
    expect run_command("disk", input: "{id} 0 read 0\n") == CommandResult { stdout: "{id} 6 0\n" }
  })
}

// The latencies were worked out by hand.
test "a replay reports each request, and then the summary" with scenarios {
  with_tool(() => {
    result = run_command("replay sample")
    expect result.exit_code == 0 and result.stderr == ""
    expect result.stdout.starts_with("""
      request  arrival_us  operation    block  half  latency_us  alt_half  alt_latency_us
            1           0      write     5000  both        6006      both            6006
            2         100       read     5000     b        8906         b            8906
            3       20000       read  9000000     a       10006         a           10006
            4       40000       read  9000500     a        5006         b           14006

      3 reads, 1 write
      """)

    summary = run_command("replay - --summary", input: sample)
    expect summary.stdout.starts_with("3 reads") and result.stdout.ends_with(summary.stdout)
  })
}

// Replays the trace with the built-in disks, and checks the whole report.
fn expect_report(input: Str, report: Str, options: Str = "") {
  with_tool(() => {
    expect run_command("replay - {options}", input) == CommandResult { stdout: report }
  })
}

test "reads wait for a write that they overlap, and not for one that's adjacent" with scenarios {
  input = "0 write 5000 8\n100 read 5007 4\n200 read 5008 4\n300 read 4996 4\n400 read 4990 100\n"
  expect_report(input, """
    request  arrival_us  operation  block  blocks  half  latency_us  alt_half  alt_latency_us
          1           0      write   5000       8  both        6048      both            6048
          2         100       read   5007       4     b       14966         b           14966
          3         200       read   5008       4     a        5872         a            5872
          4         300       read   4996       4     b        8700         b            8700
          5         400       read   4990     100     b       27140         b           27140

    4 reads, 1 write
                                 predictive  alternating  change
    reads on half a               1 (25.0%)    1 (25.0%)
    reads on half b               3 (75.0%)    3 (75.0%)
    blocks read on half a          4 (3.6%)     4 (3.6%)
    blocks read on half b       108 (96.4%)  108 (96.4%)
    reads held for a write                2            2
    read latency, mean (us)           14170        14170    0.0%
    read latency, median (us)          8700         8700    0.0%
    read latency, p99 (us)            27140        27140    0.0%
    read latency, max (us)            27140        27140    0.0%
    write latency, mean (us)           6048         6048    0.0%
    write latency, median (us)         6048         6048    0.0%
    write latency, p99 (us)            6048         6048    0.0%
    write latency, max (us)            6048         6048    0.0%
    predictive reads: 0 faster, 0 slower, 4 the same

    """)
}

test "a read waits for the last of several writes, and is held once" with scenarios {
  input = "0 write 5000 4\n0 write 9000000\n0 write 5010 2\n100 read 5002 9\n200 read 5002 8\n"
  expect_report(input, """
    request  arrival_us  operation    block  blocks  half  latency_us  alt_half  alt_latency_us
          1           0      write     5000       4  both        6024      both            6024
          2           0      write  9000000       1  both       18006      both           18006
          3           0      write     5010       2  both       30072      both           30072
          4         100       read     5002       9     b       38966         b           38966
          5         200       read     5002       8     b       32860         b           32860

    2 reads, 3 writes
                                 predictive  alternating  change
    reads on half a                0 (0.0%)     0 (0.0%)
    reads on half b              2 (100.0%)   2 (100.0%)
    blocks read on half a          0 (0.0%)     0 (0.0%)
    blocks read on half b       17 (100.0%)  17 (100.0%)
    reads held for a write                2            2
    read latency, mean (us)           35913        35913    0.0%
    read latency, median (us)         32860        32860    0.0%
    read latency, p99 (us)            38966        38966    0.0%
    read latency, max (us)            38966        38966    0.0%
    write latency, mean (us)          18034        18034    0.0%
    write latency, median (us)        18006        18006    0.0%
    write latency, p99 (us)           30072        30072    0.0%
    write latency, max (us)           30072        30072    0.0%
    predictive reads: 0 faster, 0 slower, 2 the same

    """)
}

test "a long request makes its queue dearer" with scenarios {
  input = "0 read 2000000 900\n0 read 4000000\n100 read 2900000\n"
  expect_report(input, """
    request  arrival_us  operation    block  blocks  half  latency_us  alt_half  alt_latency_us
          1           0       read  2000000     900     a       11400         a           11400
          2           0       read  4000000       1     b        9006         b            9006
          3         100       read  2900000       1     b       14906         a           17906

    3 reads, 0 writes
                                predictive  alternating  change
    reads on half a              1 (33.3%)    2 (66.7%)
    reads on half b              2 (66.7%)    1 (33.3%)
    blocks read on half a      900 (99.8%)  901 (99.9%)
    blocks read on half b         2 (0.2%)     1 (0.1%)
    reads held for a write               0            0
    read latency, mean (us)          11771        12771   -7.8%
    read latency, median (us)        11400        11400    0.0%
    read latency, p99 (us)           14906        17906  -16.8%
    read latency, max (us)           14906        17906  -16.8%
    predictive reads: 1 faster, 0 slower, 2 the same

    """)
}

test "a request that crosses cylinders leaves the head on its last" with scenarios {
  input = "0 read 1999998 3\n50000 read 2000500\n100000 write 9999992 8\n"
  expect_report(input, """
    request  arrival_us  operation    block  blocks  half  latency_us  alt_half  alt_latency_us
          1           0       read  1999998       3     a       12006         a           12006
          2       50000       read  2000500       1     a        1006         b           10006
          3      100000      write  9999992       8  both       14000      both           14000

    2 reads, 1 write
                                predictive  alternating  change
    reads on half a             2 (100.0%)    1 (50.0%)
    reads on half b               0 (0.0%)    1 (50.0%)
    blocks read on half a       4 (100.0%)    3 (75.0%)
    blocks read on half b         0 (0.0%)    1 (25.0%)
    reads held for a write               0            0
    read latency, mean (us)           6506        11006  -40.9%
    read latency, median (us)         1006        10006  -89.9%
    read latency, p99 (us)           12006        12006    0.0%
    read latency, max (us)           12006        12006    0.0%
    write latency, mean (us)         14000        14000    0.0%
    write latency, median (us)       14000        14000    0.0%
    write latency, p99 (us)          14000        14000    0.0%
    write latency, max (us)          14000        14000    0.0%
    predictive reads: 1 faster, 0 slower, 1 the same

    """)
}

test "counts of 1 leave the report as it is without them" with scenarios {
  input = "0 write 5000 1\n100 read 5000 1\n"
  expect_report(input, """
    request  arrival_us  operation  block  half  latency_us  alt_half  alt_latency_us
          1           0      write   5000  both        6006      both            6006
          2         100       read   5000     b        8906         b            8906

    1 read, 1 write
                                predictive  alternating  change
    reads on half a               0 (0.0%)     0 (0.0%)
    reads on half b             1 (100.0%)   1 (100.0%)
    reads held for a write               1            1
    read latency, mean (us)           8906         8906    0.0%
    read latency, median (us)         8906         8906    0.0%
    read latency, p99 (us)            8906         8906    0.0%
    read latency, max (us)            8906         8906    0.0%
    write latency, mean (us)          6006         6006    0.0%
    write latency, median (us)        6006         6006    0.0%
    write latency, p99 (us)           6006         6006    0.0%
    write latency, max (us)           6006         6006    0.0%
    predictive reads: 0 faster, 0 slower, 1 the same

    """)
}

test "repeated reads share one answer with --share-reads" with scenarios {
  input = "0 read 5000\n10 read 5000\n20 read 5000\n30 read 5000\n"
  expect_report(
    input,
    report: """
      request  arrival_us  operation  block  half  latency_us  alt_half  alt_latency_us
            1           0       read   5000     a        6006         a            6006
            2          10       read   5000     a        5996         a            5996
            3          20       read   5000     a        5986         a            5986
            4          30       read   5000     a        5976         a            5976

      4 reads, 0 writes
                                 predictive  alternating  change
      reads on half a            4 (100.0%)   4 (100.0%)
      reads on half b              0 (0.0%)     0 (0.0%)
      reads held for a write              0            0
      reads shared                        3            3
      read latency, mean (us)          5991         5991    0.0%
      read latency, median (us)        5986         5986    0.0%
      read latency, p99 (us)           6006         6006    0.0%
      read latency, max (us)           6006         6006    0.0%
      predictive reads: 0 faster, 0 slower, 4 the same

      """,
    options: "--share-reads",
  )
}

test "repeated reads don't share without the option" with scenarios {
  input = "0 read 5000\n10 read 5000\n20 read 5000\n30 read 5000\n"
  expect_report(input, """
    request  arrival_us  operation  block  half  latency_us  alt_half  alt_latency_us
          1           0       read   5000     a        6006         a            6006
          2          10       read   5000     b        2996         b            2996
          3          20       read   5000     a       11986         a           11986
          4          30       read   5000     b        8976         b            8976

    4 reads, 0 writes
                               predictive  alternating  change
    reads on half a             2 (50.0%)    2 (50.0%)
    reads on half b             2 (50.0%)    2 (50.0%)
    reads held for a write              0            0
    read latency, mean (us)          7491         7491    0.0%
    read latency, median (us)        6006         6006    0.0%
    read latency, p99 (us)          11986        11986    0.0%
    read latency, max (us)          11986        11986    0.0%
    predictive reads: 0 faster, 0 slower, 4 the same

    """)
}

test "reads that merely overlap don't share" with scenarios {
  input = """
    0 read 5000 8
    10 read 5000 4
    20 read 5001 7
    30 read 5000 8
    40 read 5000 4
    50 read 5000

    """

  expect_report(
    input,
    report: """
      request  arrival_us  operation  block  blocks  half  latency_us  alt_half  alt_latency_us
            1           0       read   5000       8     a        6048         a            6048
            2          10       read   5000       4     b        3014         b            3014
            3          20       read   5001       7     b        9028         a           12028
            4          30       read   5000       8     a        6018         a            6018
            5          40       read   5000       4     b        2984         b            2984
            6          50       read   5000       1     a       11956         b            8956

      6 reads, 0 writes
                                 predictive  alternating  change
      reads on half a             3 (50.0%)    3 (50.0%)
      reads on half b             3 (50.0%)    3 (50.0%)
      blocks read on half a      17 (53.1%)   23 (71.9%)
      blocks read on half b      15 (46.9%)    9 (28.1%)
      reads held for a write              0            0
      reads shared                        2            2
      read latency, mean (us)          6508         6508    0.0%
      read latency, median (us)        6018         6018    0.0%
      read latency, p99 (us)          11956        12028   -0.6%
      read latency, max (us)          11956        12028   -0.6%
      predictive reads: 1 faster, 1 slower, 4 the same

      """,
    options: "--share-reads",
  )
}

test "a read that completes in that very microsecond isn't shared" with scenarios {
  input = "0 read 5000\n6005 read 5000 1\n6006 read 5000\n"
  expect_report(
    input,
    report: """
      request  arrival_us  operation  block  half  latency_us  alt_half  alt_latency_us
            1           0       read   5000     a        6006         a            6006
            2        6005       read   5000     a           1         a               1
            3        6006       read   5000     a        6000         b            3000

      3 reads, 0 writes
                                 predictive  alternating   change
      reads on half a            3 (100.0%)    2 (66.7%)
      reads on half b              0 (0.0%)    1 (33.3%)
      reads held for a write              0            0
      reads shared                        1            1
      read latency, mean (us)          4002         3002   +33.3%
      read latency, median (us)        6000         3000  +100.0%
      read latency, p99 (us)           6006         6006     0.0%
      read latency, max (us)           6006         6006     0.0%
      predictive reads: 0 faster, 1 slower, 2 the same

      """,
    options: "--share-reads",
  )
}

test "a read that shares changes no queue, head or turn" with scenarios {
  input = """
    0 read 5000
    1 read 5000
    2 read 9000000
    3 read 7000
    4 read 7000
    5 read 7000
    6 read 6000
    7 read 9000000

    """

  expect_report(
    input,
    report: """
      request  arrival_us  operation    block  half  latency_us  alt_half  alt_latency_us
            1           0       read     5000     a        6006         a            6006
            2           1       read     5000     a        6005         a            6005
            3           2       read  9000000     b       15004         b           15004
            4           3       read     7000     a       12003         a           12003
            5           4       read     7000     a       12002         a           12002
            6           5       read     7000     a       12001         a           12001
            7           6       read     6000     b       27000         b           27000
            8           7       read  9000000     b       14999         b           14999

      8 reads, 0 writes
                                 predictive  alternating  change
      reads on half a             5 (62.5%)    5 (62.5%)
      reads on half b             3 (37.5%)    3 (37.5%)
      reads held for a write              0            0
      reads shared                        4            4
      read latency, mean (us)         13128        13128    0.0%
      read latency, median (us)       12002        12002    0.0%
      read latency, p99 (us)          27000        27000    0.0%
      read latency, max (us)          27000        27000    0.0%
      predictive reads: 0 faster, 0 slower, 8 the same

      """,
    options: "--share-reads",
  )
}

test "held reads share once they're released, and count as both" with scenarios {
  input = "0 write 5000\n100 read 5000\n200 read 5000\n300 read 5000\n"
  expect_report(
    input,
    report: """
      request  arrival_us  operation  block  half  latency_us  alt_half  alt_latency_us
            1           0      write   5000  both        6006      both            6006
            2         100       read   5000     b        8906         b            8906
            3         200       read   5000     b        8806         b            8806
            4         300       read   5000     b        8706         b            8706

      3 reads, 1 write
                                  predictive  alternating  change
      reads on half a               0 (0.0%)     0 (0.0%)
      reads on half b             3 (100.0%)   3 (100.0%)
      reads held for a write               3            3
      reads shared                         2            2
      read latency, mean (us)           8806         8806    0.0%
      read latency, median (us)         8806         8806    0.0%
      read latency, p99 (us)            8906         8906    0.0%
      read latency, max (us)            8906         8906    0.0%
      write latency, mean (us)          6006         6006    0.0%
      write latency, median (us)        6006         6006    0.0%
      write latency, p99 (us)           6006         6006    0.0%
      write latency, max (us)           6006         6006    0.0%
      predictive reads: 0 faster, 0 slower, 3 the same

      """,
    options: "--share-reads",
  )
}

test "the summary has the row of shared reads even if there are none" with scenarios {
  input = "0 read 5000\n20000 read 5000\n20000 write 9000000\n"
  expect_report(
    input,
    report: """
      2 reads, 1 write
                                  predictive  alternating  change
      reads on half a             2 (100.0%)    1 (50.0%)
      reads on half b               0 (0.0%)    1 (50.0%)
      reads held for a write               0            0
      reads shared                         0            0
      read latency, mean (us)           5006         6506  -23.1%
      read latency, median (us)         4006         6006  -33.3%
      read latency, p99 (us)            6006         7006  -14.3%
      read latency, max (us)            6006         7006  -14.3%
      write latency, mean (us)         16006        19006  -15.8%
      write latency, median (us)       16006        19006  -15.8%
      write latency, p99 (us)          16006        19006  -15.8%
      write latency, max (us)          16006        19006  -15.8%
      predictive reads: 1 faster, 0 slower, 1 the same

      """,
    options: "--share-reads --summary",
  )
}

// Half a is still on the first read when half b has completed the write.
test "a read after a write doesn't share the answer of a read from before it" with scenarios {
  with_tool(() => {
    input = "0 read 5000 100000\n10 write 5000\n20 read 5000 100000\n20000 read 5000 100000\n"
    lines = run_command("replay - --share-reads", input).stdout.lines()
    expect lines[1..5].map(line => line.words().list()[5]) == ["a", "both", "b", "b"]
    expect lines.any(line => line.words().list().join(" ") == "reads shared 1 1")
  })
}

// The seek of a quarter of the disk takes 5,500, and the block has then passed by 9,600.
test "the built-in simulators get the disks' shape" with scenarios {
  with_tool(() => {
    result = run_command("replay - --cylinders 4 --blocks-per-cylinder 10", input: "0 read 15\n")
    expect result.stdout.lines()[1].words().list().join(" ") == "1 0 read 15 a 9600 a 9600"
  })
}

test "requests cross the cylinders of a small disk" with scenarios {
  input = "0 read 15\n0 read 38 2\n5000 write 8 4\n30000 read 39\n60000 read 10\n"
  report = """
    request  arrival_us  operation  block  blocks  half  latency_us  alt_half  alt_latency_us
          1           0       read     15       1     a        9600         a            9600
          2           0       read     38       2     b       15000         b           15000
          3        5000      write      8       4  both       29200      both           29200
          4       30000       read     39       1     a       12000         a           12000
          5       60000       read     10       1     b        3600         b            3600

    4 reads, 1 write
                                predictive  alternating  change
    reads on half a              2 (50.0%)    2 (50.0%)
    reads on half b              2 (50.0%)    2 (50.0%)
    blocks read on half a        2 (40.0%)    2 (40.0%)
    blocks read on half b        3 (60.0%)    3 (60.0%)
    reads held for a write               0            0
    read latency, mean (us)          10050        10050    0.0%
    read latency, median (us)         9600         9600    0.0%
    read latency, p99 (us)           15000        15000    0.0%
    read latency, max (us)           15000        15000    0.0%
    write latency, mean (us)         29200        29200    0.0%
    write latency, median (us)       29200        29200    0.0%
    write latency, p99 (us)          29200        29200    0.0%
    write latency, max (us)          29200        29200    0.0%
    predictive reads: 0 faster, 0 slower, 4 the same

    """

  expect_report(input, report, options: "--cylinders 4 --blocks-per-cylinder 10")
}

test "a trace of only comments and blank lines has a report with no latencies" with scenarios {
  report = """
    request  arrival_us  operation  block  half  latency_us  alt_half  alt_latency_us

    0 reads, 0 writes
                            predictive  alternating  change
    reads on half a                  0            0
    reads on half b                  0            0
    reads held for a write           0            0
    predictive reads: 0 faster, 0 slower, 0 the same

    """

  with_tool(() => {
    write_file("empty.trace", "# nothing yet\n\n \t\n")
    expect run_command("replay empty.trace") == CommandResult { stdout: report }
  })
}

test "a trace of only writes has no read latencies" with scenarios {
  report = """
    0 reads, 2 writes
                                predictive  alternating  change
    reads on half a                      0            0
    reads on half b                      0            0
    blocks read on half a                0            0
    blocks read on half b                0            0
    reads held for a write               0            0
    write latency, mean (us)         11959        11959    0.0%
    write latency, median (us)        6012         6012    0.0%
    write latency, p99 (us)          17906        17906    0.0%
    write latency, max (us)          17906        17906    0.0%
    predictive reads: 0 faster, 0 slower, 0 the same

    """

  expect_report("0 write 5000 2\n100 write 9000000\n", report, options: "--summary")
}

test "a held read waits for a later write too, and holds up no other read" with scenarios {
  input = "0 write 5000\n10 read 5000\n20 read 5001\n30 write 5000\n"
  expect_report(input, """
    request  arrival_us  operation  block  half  latency_us  alt_half  alt_latency_us
          1           0      write   5000  both        6006      both            6006
          2          10       read   5000     b       14996         b           14996
          3          20       read   5001     a        5992         a            5992
          4          30      write   5000  both       11976      both           11976

    2 reads, 2 writes
                                predictive  alternating  change
    reads on half a              1 (50.0%)    1 (50.0%)
    reads on half b              1 (50.0%)    1 (50.0%)
    reads held for a write               1            1
    read latency, mean (us)          10494        10494    0.0%
    read latency, median (us)         5992         5992    0.0%
    read latency, p99 (us)           14996        14996    0.0%
    read latency, max (us)           14996        14996    0.0%
    write latency, mean (us)          8991         8991    0.0%
    write latency, median (us)        6006         6006    0.0%
    write latency, p99 (us)          11976        11976    0.0%
    write latency, max (us)          11976        11976    0.0%
    predictive reads: 0 faster, 0 slower, 2 the same

    """)
}

test "times may tie, but a request that's earlier than the last is refused" with scenarios {
  with_tool(() => {
    input = "10 read 5\n# ties are fine\n10\twrite\t6\n9 read 7\n"
    expect run_command("replay -", input) == CommandResult {
      exit_code: 2,
      stderr: "mirror: line 4: the time is earlier than the previous request's\n",
    }
  })
}

test "a time limit of nothing is refused" with scenarios {
  with_tool(() => {
    expect run_command("replay - --timeout 0s", input: "0 read 5\n") == CommandResult {
      exit_code: 2,
      stderr: "mirror: --timeout: has to be more than 0s (see --help)\n",
    }
  })
}

test "a bad trace or command line is refused before anything is started" with scenarios {
  with_tool(() => {
    expect run_command("replay sample --cylinders 10") == CommandResult {
      exit_code: 2,
      stderr: "mirror: line 3: the block is past the end of the disk (see --cylinders)\n",
    }

    expect run_command("replay x")
      == CommandResult { exit_code: 2, stderr: "mirror: \"x\": no such file or folder\n" }
    expect run_command("replay sample --timeout 0s").exit_code == 2
    expect Exec.calls.is_empty()
  })
}

test "a bad count, or a request that runs off the disk, is refused" with scenarios {
  with_tool(() => {
    expect run_command("replay -", input: "0 read 9999992 8\n5 read 9999993 8\n") == CommandResult {
      exit_code: 2,
      stderr: "mirror: line 2: the request runs past the end of the disk (see --cylinders)\n",
    }

    expect run_command("replay -", input: "0 read 5 0\n") == CommandResult {
      exit_code: 2,
      stderr: "mirror: line 1: the count has to be a whole number, from 1 to 1,000,000\n",
    }
  })
}

test "a carriage return within a line is refused, in a comment or not" with scenarios {
  (input, line_number) = each(
    ("# x\r0 read 5\r", 1),
    ("0 read 5 # a\r10 read 6\r20 write 7\r", 1),
    ("# two sources\r\n\n0 read 5000\n10 read 6000 # b\r20 write 7\n30 seek 8\n", 4),
    ("0 read 5\r10 read 6\r", 1),
    ("0 read 5\n10 read\r6\n", 2),
    ("0 read 5\n\r10 read 6\n", 2),
    ("0 read 5\r \n", 1),
    ("0 seek 5 # a\rb\n", 1),
  )

  with_tool(() => {
    write_file("old.trace", input)
    refusal = CommandResult {
      exit_code: 2,
      stderr: "mirror: line {line_number}: a carriage return may only come at the end of a line\n",
    }

    expect run_command("replay -", input) == refusal and run_command("replay old.trace") == refusal
  })
}

table Content      | text: Str        | reads: Int {
  blank            | ""               | 0
  space            | " "              | 0
  comment          | "# note"         | 0
  request          | "0 read 5"       | 1
  request_and_note | "0 read 5 # one" | 1
}

table Ending | text: Str {
  lf         | "\n"
  cr_lf      | "\r\n"
  cr_cr_lf   | "\r\r\n"
  cr         | "\r"
}

type EditorLines = List<(Content, Ending)> where it.size <= 6

test "each request that an editor shows is in the report, or the trace is refused" (
  lines: EditorLines,
) with scenarios {
  input = lines.map(((content, ending)) => "{content.text}{ending.text}").join("")
  bad_line = input.split('\n').list().find_where(line => line.trim_end_chars("\r").has('\r'))
  with_tool(() => {
    result = run_command("replay - --summary", input)
    if bad_line is some(index) {
      expect result.exit_code == 2 and result.stdout == ""
      expect result.stderr.starts_with("mirror: line {index + 1}: a carriage return")
    } else {
      expect result.exit_code == 0
      expect result.stdout.starts_with("{lines.sum(((content, _)) => content.reads)} read")
    }
  })
}

test "a bad line is named before a later one with a carriage return" with scenarios {
  with_tool(() => {
    expect run_command("replay -", input: "0 seek 5\r\r\n# x\r0 read 5\n") == CommandResult {
      exit_code: 2,
      stderr: "mirror: line 1: the operation has to be read or write\n",
    }
  })
}

test "a line may end with carriage returns, even a last one that has no LF" with scenarios {
  input = "# saved twice\r\r\n0 write 5000 # first\r\n\r\n100 read 5000\r\r\n"
    + "20000 read 9000000 # last\r"
  expect_report(input, """
    request  arrival_us  operation    block  half  latency_us  alt_half  alt_latency_us
          1           0      write     5000  both        6006      both            6006
          2         100       read     5000     b        8906         b            8906
          3       20000       read  9000000     a       10006         a           10006

    2 reads, 1 write
                                predictive  alternating  change
    reads on half a              1 (50.0%)    1 (50.0%)
    reads on half b              1 (50.0%)    1 (50.0%)
    reads held for a write               1            1
    read latency, mean (us)           9456         9456    0.0%
    read latency, median (us)         8906         8906    0.0%
    read latency, p99 (us)           10006        10006    0.0%
    read latency, max (us)           10006        10006    0.0%
    write latency, mean (us)          6006         6006    0.0%
    write latency, median (us)        6006         6006    0.0%
    write latency, p99 (us)           6006         6006    0.0%
    write latency, max (us)           6006         6006    0.0%
    predictive reads: 0 faster, 0 slower, 2 the same

    """)
}

test "a trace's last line needs no ending" with scenarios {
  expect_report(
    "0 read 1\n10 write 50",
    """
      request  arrival_us  operation  block  half  latency_us  alt_half  alt_latency_us
            1           0       read      1     a          12         a              12
            2          10      write     50  both        3296      both            3296

      1 read, 1 write
                                  predictive  alternating  change
      reads on half a             1 (100.0%)   1 (100.0%)
      reads on half b               0 (0.0%)     0 (0.0%)
      reads held for a write               0            0
      read latency, mean (us)             12           12    0.0%
      read latency, median (us)           12           12    0.0%
      read latency, p99 (us)              12           12    0.0%
      read latency, max (us)              12           12    0.0%
      write latency, mean (us)          3296         3296    0.0%
      write latency, median (us)        3296         3296    0.0%
      write latency, p99 (us)           3296         3296    0.0%
      write latency, max (us)           3296         3296    0.0%
      predictive reads: 0 faster, 0 slower, 1 the same

      """,
  )
}

test "a simulator is told the count only of a request of several blocks" with scenarios {
  with_tool(() => {
    lines = "1 0 write 5\n2 0 write 6 8\n"
    steps: List<ScriptStep> = [
      :stdout("1 10 0\n"),
      :read_until(lines),
      :stdout("2 10 0\n"),
      :read_to_end,
    ]
    Exec.register("mine", Script { steps })
    result = run_command("replay - --simulator mine", input: "0 write 5 1\n0 write 6 8\n")
    expect result.exit_code == 0 and Exec.stdin_of(0) == lines and Exec.stdin_of(1) == lines
  })
}

test "each policy gets a new pair of the user's simulators" with scenarios {
  with_tool(() => {
    Exec.register("mine", Script { steps: [:read_to_end] })
    expect run_command("replay - --simulator mine --cylinders 7").exit_code == 0
    expect Exec.calls.map(words => words.join(" ")) == ["a", "b", "a", "b"].map(
      half => "mine --half {half} --cylinders 7 --blocks-per-cylinder 1000"
    )
  })
}

test "there's no report if a simulator fails" with scenarios {
  with_tool(() => {
    Exec.register("mine", Script { code: 3 })
    expect run_command("replay sample --simulator mine")
      == CommandResult { exit_code: 1, stderr: "mirror: half a exited with code 3\n" }
  })
}

test "there's no report if a simulator can't be started" with scenarios {
  with_tool(() => {
    Exec.only_scripts = true
    expect run_command("replay - --simulator ./missing", input: "0 read 5\n") == CommandResult {
      exit_code: 1,
      stderr: "mirror: half a couldn't start: no such file or folder\n",
    }
  })
}

test "a completion with the wrong id is named as the simulator wrote it" with scenarios {
  id = each(0, 2, Int.max_value())
  with_tool(() => {
    Exec.register("mine", Script { steps: [:stdout("{id} 100 0\n"), :read_to_end] }, ["a"])
    Exec.register("mine", Script { steps: [:read_to_end] }, ["b"])
    expect run_command("replay - --simulator mine", input: "0 read 5\n") == CommandResult {
      exit_code: 1,
      stderr: "mirror: half a completed request {id} when 1 was next\n",
    }
  })
}

type Tenths = Int where 0 <= it <= 300
data Suspension { after: Tenths, lasts: Tenths }
type Suspensions = List<Suspension> where it.size <= 3

// The simulators take 6 s of the 10 s that they may, to answer and again to exit.
test "a simulator is blamed if it hangs, and never for time that the balancer was suspended" (
  suspensions: Suspensions,
) with scenarios {
  hangs = each(false, true)
  with_tool(() => {
    steps: List<ScriptStep> = [
      :read_until("write 5\n"),
      :sleep(if hangs { 1h } else { 6s }),
      :stdout("1 100 0\n"),
      :read_to_end,
      :sleep(6s),
    ]

    Exec.register("mine", Script { steps })
    process =
      start_command("replay - --summary --simulator mine --timeout 10s", piped_input: "0 write 5\n")
    for suspension in suspensions {
      expect tasks.sleep(100ms * suspension.after) == :woke
      main_host().pause(100ms * suspension.lasts)
      expect tasks.sleep(100ms * suspension.lasts) == :woke
    }

    if hangs {
      expect process.wait_for_exit(11s) == 1 and process.stdout() == ""
      expect process.stderr() == "mirror: half a kept us waiting for 10s (see --timeout)\n"
    } else {
      exit_code = process.wait_for_exit(25s)
      expect process.stderr() == ""
      expect exit_code == 0 and process.stdout().starts_with("0 reads, 1 write")
    }
  })
}

test "--log records each routing decision and its predicted cost" with scenarios {
  with_tool(() => {
    result = run_command("replay sample --log")
    expect result.stdout == run_command("replay sample").stdout

    records = result.stderr.lines().map(line => json.parse(line))
    expect records.map(record => {
      half = record.at("half").opt_text() else "none"
      "{record.at("policy").text()} {record.at("request").int()} {half}"
    })
      == [
        "predictive 2 none", "predictive 2 b", "predictive 3 a", "predictive 4 a",
        "alternating 2 none", "alternating 2 b", "alternating 3 a", "alternating 4 b",
      ]
    expect records[0].at("msg").text() == "read held"
    expect records[1].at("a_state").text() == "behind" and records[1].at("at_us").int() == 3_006
    expect records[1].at("a_queue").int() == 1 and records[1].at("a_cost_us").int() == 9_195
    expect records[3].at("cost_us").int() == 0 and records[3].at("a_head").int() == 9_000
    expect records[7].at("cost_us").int() == 9_535
    expect records[1].at("b_state").text() == "ready" and records[1].at("b_queue").int() == 0
    expect records[3].at("b_head").int() == 5 and records[3].at("b_cost_us").int() == 9_535
    expect records[3].at("block").int() == 9_000_500 and records[3].at("cylinder").int() == 9_000
  })
}

test "--log has the count of each read of several blocks, and what a long queue costs"
    with scenarios {
  with_tool(() => {
    result = run_command("replay - --log", input: "0 write 998 4\n1 read 1001 8\n2 read 1002\n")
    records = result.stderr.lines().map(line => json.parse(line))
    expect records[..3].map(record => record.at("blocks").opt_int()) == [8, none, 8]
    expect records[0].at("msg").text() == "read held" and records[0].at("a_head").int() == 1
    expect records[0].at("a_cost_us").int() == 9_195 + 3 * 6
  })
}

test "--log has a record of each read that shares, in place of its routing" with scenarios {
  with_tool(() => {
    input = "0 write 5000\n100 read 5000\n200 read 5000\n300 read 7 8\n400 read 7 8\n"
    lines = run_command("replay - --share-reads --log", input).stderr.lines()
    expect lines.size == 12
    for index, policy in ["predictive", "alternating"] {
      records = lines[6 * index..6 * index + 6].map(line => line.cut_text(`"msg":`).1 else line)
      expect records.map(record => record.split('"').get(1) else record)
        == ["read held", "read held", "read routed", "read shared", "read routed", "read shared"]

      start = `"read shared","policy":"` + policy
      expect records[3]
        == start + `","half":"a","request":5,"at_us":400,"block":7,"blocks":8,"with":4}`
      expect records[5] == start + `","half":"b","request":3,"at_us":3006,"block":5000,"with":2}`
    }
  })
}

test "one lost record fails the run, which still prints its report and the other records"
    with scenarios {
  with_tool(() => {
    for _ in 0..each(0..8) { Stderr.write.answer_next(:done) }
    Stderr.write.answer_next(:failed(:full))
    result = run_command("replay sample --log")
    expect result.exit_code == 1 and result.stdout == run_command("replay sample").stdout
    expect Stderr.write.calls.size == 8
    expect result.stderr.ends_with("mirror: the log is incomplete: the disk is full\n")
  })
}

// How a simulator ends, once it has read its one request and said all that it has to say.
table Farewell | answer: Str | stays: Bool | code: Int | reason: Str {
  clean        | "1 100 0\n" | false       | 0         | ""
  error_code   | "1 100 0\n" | false       | 3         | "exited with code 3"
  no_answer    | ""          | false       | 0         | "exited with requests unanswered"
  nonsense     | "oops\n"    | true        | 0         | "wrote a line that isn't ID TOOK CYLINDER: oops"
  wrong_id     | "2 100 0\n" | true        | 0         | "completed request 2 when 1 was next"
  hang         | ""          | true        | 0         | "kept us waiting for 60s (see --timeout)"
}

type Repeats = Int where 0 <= it <= 100_000
type Messages = List<Repeats> where it.size <= 3

test "all that a simulator says comes out, before any reason for its failure" (
  messages: Messages,
  farewell: Farewell,
) with scenarios {
  texts = List.filled_by(messages.size, index => "{index}".repeat(messages[index]))
  var steps: List<ScriptStep> = [:read_until("read 5\n")]
  for text in texts { steps.push(:stderr(text)) }
  steps.push(:stdout(farewell.answer))
  if farewell.stays { steps.push(:sleep(1h)) }

  with_tool(() => {
    Exec.register("mine", Script { steps, code: farewell.code }, ["a"])
    Exec.register("mine", Script { steps: [:read_to_end] }, ["b"])
    result = run_command("replay - --simulator mine", input: "0 read 5\n")
    said = texts.join("")
    if farewell is :clean {
      expect result.exit_code == 0 and result.stderr == said.repeat(2)
    } else {
      expect result
        == CommandResult { exit_code: 1, stderr: "{said}mirror: half a {farewell.reason}\n" }
    }
  })
}

test "a simulator has a moment to explain a bad answer, and is then killed" with scenarios {
  with_tool(() => {
    steps: List<ScriptStep> = [
      :stdout(each("oops\n", "2 100 0\n")),
      :sleep(50ms),
      :stderr("sorry\n"),
      :sleep(1s),
      :stderr("still here\n"),
    ]

    Exec.register("mine", Script { steps, ignores_signals: true }, ["a"])
    Exec.register("mine", Script { steps: [:read_to_end] }, ["b"])
    result = run_command("replay - --simulator mine", input: "0 read 5\n")
    expect result.exit_code == 1 and result.stderr.starts_with("sorry\nmirror: half a ")
  })
}

test "a simulator that keeps talking, and never answers, is stopped on time" with scenarios {
  with_tool(() => {
    var steps = List<ScriptStep>()
    for _ in 0..100 { steps.extend([:stderr("thinking\n"), :sleep(300ms)]) }
    Exec.register("mine", Script { steps })
    process = start_command("replay - --simulator mine --timeout 10s", piped_input: "0 read 5\n")
    expect process.wait_for_exit(9_900ms) is none and process.wait_for_exit(400ms) == 1
    expect process.stderr().ends_with("mirror: half a kept us waiting for 10s (see --timeout)\n")
  })
}
