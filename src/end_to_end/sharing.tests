// Tests --share-reads.
import server/scenarios { run_command }
import /src/main { expect_report, with_tool }

test "repeated reads share one answer with --share-reads" with scenarios {
  input = "0 read 5000\n10 read 5000\n20 read 5000\n30 read 5000\n"
  expect_report(
    input,
    report: """
      request  arrival_us  operation  block  half  latency_us  alt_half  alt_latency_us
            1           0       read   5000     a        6006         a            6006
            2          10       read   5000     a        5996         a            5996
            3          20       read   5000     a        5986         a            5986
            4          30       read   5000     a        5976         a            5976

      4 reads, 0 writes
                                 predictive  alternating  change
      reads on half a            4 (100.0%)   4 (100.0%)
      reads on half b              0 (0.0%)     0 (0.0%)
      reads held for a write              0            0
      reads shared                        3            3
      read latency, mean (us)          5991         5991    0.0%
      read latency, median (us)        5986         5986    0.0%
      read latency, p99 (us)           6006         6006    0.0%
      read latency, max (us)           6006         6006    0.0%
      predictive reads: 0 faster, 0 slower, 4 the same

      """,
    options: "--share-reads",
  )
}

test "repeated reads don't share without the option" with scenarios {
  input = "0 read 5000\n10 read 5000\n20 read 5000\n30 read 5000\n"
  expect_report(input, """
    request  arrival_us  operation  block  half  latency_us  alt_half  alt_latency_us
          1           0       read   5000     a        6006         a            6006
          2          10       read   5000     b        2996         b            2996
          3          20       read   5000     a       11986         a           11986
          4          30       read   5000     b        8976         b            8976

    4 reads, 0 writes
                               predictive  alternating  change
    reads on half a             2 (50.0%)    2 (50.0%)
    reads on half b             2 (50.0%)    2 (50.0%)
    reads held for a write              0            0
    read latency, mean (us)          7491         7491    0.0%
    read latency, median (us)        6006         6006    0.0%
    read latency, p99 (us)          11986        11986    0.0%
    read latency, max (us)          11986        11986    0.0%
    predictive reads: 0 faster, 0 slower, 4 the same

    """)
}

test "reads that merely overlap don't share" with scenarios {
  input = """
    0 read 5000 8
    10 read 5000 4
    20 read 5001 7
    30 read 5000 8
    40 read 5000 4
    50 read 5000

    """

  expect_report(
    input,
    report: """
      request  arrival_us  operation  block  blocks  half  latency_us  alt_half  alt_latency_us
            1           0       read   5000       8     a        6048         a            6048
            2          10       read   5000       4     b        3014         b            3014
            3          20       read   5001       7     b        9028         a           12028
            4          30       read   5000       8     a        6018         a            6018
            5          40       read   5000       4     b        2984         b            2984
            6          50       read   5000       1     a       11956         b            8956

      6 reads, 0 writes
                                 predictive  alternating  change
      reads on half a             3 (50.0%)    3 (50.0%)
      reads on half b             3 (50.0%)    3 (50.0%)
      blocks read on half a      17 (53.1%)   23 (71.9%)
      blocks read on half b      15 (46.9%)    9 (28.1%)
      reads held for a write              0            0
      reads shared                        2            2
      read latency, mean (us)          6508         6508    0.0%
      read latency, median (us)        6018         6018    0.0%
      read latency, p99 (us)          11956        12028   -0.6%
      read latency, max (us)          11956        12028   -0.6%
      predictive reads: 1 faster, 1 slower, 4 the same

      """,
    options: "--share-reads",
  )
}

test "a read that completes in that very microsecond isn't shared" with scenarios {
  input = "0 read 5000\n6005 read 5000 1\n6006 read 5000\n"
  expect_report(
    input,
    report: """
      request  arrival_us  operation  block  half  latency_us  alt_half  alt_latency_us
            1           0       read   5000     a        6006         a            6006
            2        6005       read   5000     a           1         a               1
            3        6006       read   5000     a        6000         b            3000

      3 reads, 0 writes
                                 predictive  alternating   change
      reads on half a            3 (100.0%)    2 (66.7%)
      reads on half b              0 (0.0%)    1 (33.3%)
      reads held for a write              0            0
      reads shared                        1            1
      read latency, mean (us)          4002         3002   +33.3%
      read latency, median (us)        6000         3000  +100.0%
      read latency, p99 (us)           6006         6006     0.0%
      read latency, max (us)           6006         6006     0.0%
      predictive reads: 0 faster, 1 slower, 2 the same

      """,
    options: "--share-reads",
  )
}

test "a read that shares changes no queue, head or turn" with scenarios {
  input = """
    0 read 5000
    1 read 5000
    2 read 9000000
    3 read 7000
    4 read 7000
    5 read 7000
    6 read 6000
    7 read 9000000

    """

  expect_report(
    input,
    report: """
      request  arrival_us  operation    block  half  latency_us  alt_half  alt_latency_us
            1           0       read     5000     a        6006         a            6006
            2           1       read     5000     a        6005         a            6005
            3           2       read  9000000     b       15004         b           15004
            4           3       read     7000     a       12003         a           12003
            5           4       read     7000     a       12002         a           12002
            6           5       read     7000     a       12001         a           12001
            7           6       read     6000     b       27000         b           27000
            8           7       read  9000000     b       14999         b           14999

      8 reads, 0 writes
                                 predictive  alternating  change
      reads on half a             5 (62.5%)    5 (62.5%)
      reads on half b             3 (37.5%)    3 (37.5%)
      reads held for a write              0            0
      reads shared                        4            4
      read latency, mean (us)         13128        13128    0.0%
      read latency, median (us)       12002        12002    0.0%
      read latency, p99 (us)          27000        27000    0.0%
      read latency, max (us)          27000        27000    0.0%
      predictive reads: 0 faster, 0 slower, 8 the same

      """,
    options: "--share-reads",
  )
}

test "held reads share once they're released, and count as both" with scenarios {
  input = "0 write 5000\n100 read 5000\n200 read 5000\n300 read 5000\n"
  expect_report(
    input,
    report: """
      request  arrival_us  operation  block  half  latency_us  alt_half  alt_latency_us
            1           0      write   5000  both        6006      both            6006
            2         100       read   5000     b        8906         b            8906
            3         200       read   5000     b        8806         b            8806
            4         300       read   5000     b        8706         b            8706

      3 reads, 1 write
                                  predictive  alternating  change
      reads on half a               0 (0.0%)     0 (0.0%)
      reads on half b             3 (100.0%)   3 (100.0%)
      reads held for a write               3            3
      reads shared                         2            2
      read latency, mean (us)           8806         8806    0.0%
      read latency, median (us)         8806         8806    0.0%
      read latency, p99 (us)            8906         8906    0.0%
      read latency, max (us)            8906         8906    0.0%
      write latency, mean (us)          6006         6006    0.0%
      write latency, median (us)        6006         6006    0.0%
      write latency, p99 (us)           6006         6006    0.0%
      write latency, max (us)           6006         6006    0.0%
      predictive reads: 0 faster, 0 slower, 3 the same

      """,
    options: "--share-reads",
  )
}

test "the summary has the row of shared reads even if there are none" with scenarios {
  input = "0 read 5000\n20000 read 5000\n20000 write 9000000\n"
  expect_report(
    input,
    report: """
      2 reads, 1 write
                                  predictive  alternating  change
      reads on half a             2 (100.0%)    1 (50.0%)
      reads on half b               0 (0.0%)    1 (50.0%)
      reads held for a write               0            0
      reads shared                         0            0
      read latency, mean (us)           5006         6506  -23.1%
      read latency, median (us)         4006         6006  -33.3%
      read latency, p99 (us)            6006         7006  -14.3%
      read latency, max (us)            6006         7006  -14.3%
      write latency, mean (us)         16006        19006  -15.8%
      write latency, median (us)       16006        19006  -15.8%
      write latency, p99 (us)          16006        19006  -15.8%
      write latency, max (us)          16006        19006  -15.8%
      predictive reads: 1 faster, 0 slower, 1 the same

      """,
    options: "--share-reads --summary",
  )
}

// Half a is still on the first read when half b has completed the write.
test "a read after a write doesn't share the answer of a read from before it" with scenarios {
  with_tool(() => {
    input = "0 read 5000 100000\n10 write 5000\n20 read 5000 100000\n20000 read 5000 100000\n"
    lines = run_command("replay - --share-reads", input).stdout.lines()
    expect lines[1..5].map(line => line.words().list()[5]) == ["a", "both", "b", "b"]
    expect lines.any(line => line.words().list().join(" ") == "reads shared 1 1")
  })
}
