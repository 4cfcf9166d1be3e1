// Tests where reads go, how long they take and how that's reported, with the built-in disks.
import server/scenarios { run_command }
import /src/main { expect_report, sample, with_tool }

// The latencies were worked out by hand.
test "a replay reports each request, and then the summary" with scenarios {
  with_tool(() => {
    result = run_command("replay sample")
    expect result.exit_code == 0 and result.stderr == ""
    expect result.stdout.starts_with("""
      request  arrival_us  operation    block  half  latency_us  alt_half  alt_latency_us
            1           0      write     5000  both        6006      both            6006
            2         100       read     5000     b        8906         b            8906
            3       20000       read  9000000     a       10006         a           10006
            4       40000       read  9000500     a        5006         b           14006

      3 reads, 1 write
      """)

    summary = run_command("replay - --summary", input: sample)
    expect summary.stdout.starts_with("3 reads") and result.stdout.ends_with(summary.stdout)
  })
}

test "reads wait for a write that they overlap, and not for one that's adjacent" with scenarios {
  input = "0 write 5000 8\n100 read 5007 4\n200 read 5008 4\n300 read 4996 4\n400 read 4990 100\n"
  expect_report(input, """
    request  arrival_us  operation  block  blocks  half  latency_us  alt_half  alt_latency_us
          1           0      write   5000       8  both        6048      both            6048
          2         100       read   5007       4     b       14966         b           14966
          3         200       read   5008       4     a        5872         a            5872
          4         300       read   4996       4     b        8700         b            8700
          5         400       read   4990     100     b       27140         b           27140

    4 reads, 1 write
                                 predictive  alternating  change
    reads on half a               1 (25.0%)    1 (25.0%)
    reads on half b               3 (75.0%)    3 (75.0%)
    blocks read on half a          4 (3.6%)     4 (3.6%)
    blocks read on half b       108 (96.4%)  108 (96.4%)
    reads held for a write                2            2
    read latency, mean (us)           14170        14170    0.0%
    read latency, median (us)          8700         8700    0.0%
    read latency, p99 (us)            27140        27140    0.0%
    read latency, max (us)            27140        27140    0.0%
    write latency, mean (us)           6048         6048    0.0%
    write latency, median (us)         6048         6048    0.0%
    write latency, p99 (us)            6048         6048    0.0%
    write latency, max (us)            6048         6048    0.0%
    predictive reads: 0 faster, 0 slower, 4 the same

    """)
}

test "a read waits for the last of several writes, and is held once" with scenarios {
  input = "0 write 5000 4\n0 write 9000000\n0 write 5010 2\n100 read 5002 9\n200 read 5002 8\n"
  expect_report(input, """
    request  arrival_us  operation    block  blocks  half  latency_us  alt_half  alt_latency_us
          1           0      write     5000       4  both        6024      both            6024
          2           0      write  9000000       1  both       18006      both           18006
          3           0      write     5010       2  both       30072      both           30072
          4         100       read     5002       9     b       38966         b           38966
          5         200       read     5002       8     b       32860         b           32860

    2 reads, 3 writes
                                 predictive  alternating  change
    reads on half a                0 (0.0%)     0 (0.0%)
    reads on half b              2 (100.0%)   2 (100.0%)
    blocks read on half a          0 (0.0%)     0 (0.0%)
    blocks read on half b       17 (100.0%)  17 (100.0%)
    reads held for a write                2            2
    read latency, mean (us)           35913        35913    0.0%
    read latency, median (us)         32860        32860    0.0%
    read latency, p99 (us)            38966        38966    0.0%
    read latency, max (us)            38966        38966    0.0%
    write latency, mean (us)          18034        18034    0.0%
    write latency, median (us)        18006        18006    0.0%
    write latency, p99 (us)           30072        30072    0.0%
    write latency, max (us)           30072        30072    0.0%
    predictive reads: 0 faster, 0 slower, 2 the same

    """)
}

test "a long request makes its queue dearer" with scenarios {
  input = "0 read 2000000 900\n0 read 4000000\n100 read 2900000\n"
  expect_report(input, """
    request  arrival_us  operation    block  blocks  half  latency_us  alt_half  alt_latency_us
          1           0       read  2000000     900     a       11400         a           11400
          2           0       read  4000000       1     b        9006         b            9006
          3         100       read  2900000       1     b       14906         a           17906

    3 reads, 0 writes
                                predictive  alternating  change
    reads on half a              1 (33.3%)    2 (66.7%)
    reads on half b              2 (66.7%)    1 (33.3%)
    blocks read on half a      900 (99.8%)  901 (99.9%)
    blocks read on half b         2 (0.2%)     1 (0.1%)
    reads held for a write               0            0
    read latency, mean (us)          11771        12771   -7.8%
    read latency, median (us)        11400        11400    0.0%
    read latency, p99 (us)           14906        17906  -16.8%
    read latency, max (us)           14906        17906  -16.8%
    predictive reads: 1 faster, 0 slower, 2 the same

    """)
}

test "a request that crosses cylinders leaves the head on its last" with scenarios {
  input = "0 read 1999998 3\n50000 read 2000500\n100000 write 9999992 8\n"
  expect_report(input, """
    request  arrival_us  operation    block  blocks  half  latency_us  alt_half  alt_latency_us
          1           0       read  1999998       3     a       12006         a           12006
          2       50000       read  2000500       1     a        1006         b           10006
          3      100000      write  9999992       8  both       14000      both           14000

    2 reads, 1 write
                                predictive  alternating  change
    reads on half a             2 (100.0%)    1 (50.0%)
    reads on half b               0 (0.0%)    1 (50.0%)
    blocks read on half a       4 (100.0%)    3 (75.0%)
    blocks read on half b         0 (0.0%)    1 (25.0%)
    reads held for a write               0            0
    read latency, mean (us)           6506        11006  -40.9%
    read latency, median (us)         1006        10006  -89.9%
    read latency, p99 (us)           12006        12006    0.0%
    read latency, max (us)           12006        12006    0.0%
    write latency, mean (us)         14000        14000    0.0%
    write latency, median (us)       14000        14000    0.0%
    write latency, p99 (us)          14000        14000    0.0%
    write latency, max (us)          14000        14000    0.0%
    predictive reads: 1 faster, 0 slower, 1 the same

    """)
}

test "counts of 1 leave the report as it is without them" with scenarios {
  input = "0 write 5000 1\n100 read 5000 1\n"
  expect_report(input, """
    request  arrival_us  operation  block  half  latency_us  alt_half  alt_latency_us
          1           0      write   5000  both        6006      both            6006
          2         100       read   5000     b        8906         b            8906

    1 read, 1 write
                                predictive  alternating  change
    reads on half a               0 (0.0%)     0 (0.0%)
    reads on half b             1 (100.0%)   1 (100.0%)
    reads held for a write               1            1
    read latency, mean (us)           8906         8906    0.0%
    read latency, median (us)         8906         8906    0.0%
    read latency, p99 (us)            8906         8906    0.0%
    read latency, max (us)            8906         8906    0.0%
    write latency, mean (us)          6006         6006    0.0%
    write latency, median (us)        6006         6006    0.0%
    write latency, p99 (us)           6006         6006    0.0%
    write latency, max (us)           6006         6006    0.0%
    predictive reads: 0 faster, 0 slower, 1 the same

    """)
}

// The seek of a quarter of the disk takes 5,500, and the block has then passed by 9,600.
test "the built-in simulators get the disks' shape" with scenarios {
  with_tool(() => {
    result = run_command("replay - --cylinders 4 --blocks-per-cylinder 10", input: "0 read 15\n")
    expect result.stdout.lines()[1].words().list().join(" ") == "1 0 read 15 a 9600 a 9600"
  })
}

test "requests cross the cylinders of a small disk" with scenarios {
  input = "0 read 15\n0 read 38 2\n5000 write 8 4\n30000 read 39\n60000 read 10\n"
  report = """
    request  arrival_us  operation  block  blocks  half  latency_us  alt_half  alt_latency_us
          1           0       read     15       1     a        9600         a            9600
          2           0       read     38       2     b       15000         b           15000
          3        5000      write      8       4  both       29200      both           29200
          4       30000       read     39       1     a       12000         a           12000
          5       60000       read     10       1     b        3600         b            3600

    4 reads, 1 write
                                predictive  alternating  change
    reads on half a              2 (50.0%)    2 (50.0%)
    reads on half b              2 (50.0%)    2 (50.0%)
    blocks read on half a        2 (40.0%)    2 (40.0%)
    blocks read on half b        3 (60.0%)    3 (60.0%)
    reads held for a write               0            0
    read latency, mean (us)          10050        10050    0.0%
    read latency, median (us)         9600         9600    0.0%
    read latency, p99 (us)           15000        15000    0.0%
    read latency, max (us)           15000        15000    0.0%
    write latency, mean (us)         29200        29200    0.0%
    write latency, median (us)       29200        29200    0.0%
    write latency, p99 (us)          29200        29200    0.0%
    write latency, max (us)          29200        29200    0.0%
    predictive reads: 0 faster, 0 slower, 4 the same

    """

  expect_report(input, report, options: "--cylinders 4 --blocks-per-cylinder 10")
}

test "a trace of only writes has no read latencies" with scenarios {
  report = """
    0 reads, 2 writes
                                predictive  alternating  change
    reads on half a                      0            0
    reads on half b                      0            0
    blocks read on half a                0            0
    blocks read on half b                0            0
    reads held for a write               0            0
    write latency, mean (us)         11959        11959    0.0%
    write latency, median (us)        6012         6012    0.0%
    write latency, p99 (us)          17906        17906    0.0%
    write latency, max (us)          17906        17906    0.0%
    predictive reads: 0 faster, 0 slower, 0 the same

    """

  expect_report("0 write 5000 2\n100 write 9000000\n", report, options: "--summary")
}

test "a held read waits for a later write too, and holds up no other read" with scenarios {
  input = "0 write 5000\n10 read 5000\n20 read 5001\n30 write 5000\n"
  expect_report(input, """
    request  arrival_us  operation  block  half  latency_us  alt_half  alt_latency_us
          1           0      write   5000  both        6006      both            6006
          2          10       read   5000     b       14996         b           14996
          3          20       read   5001     a        5992         a            5992
          4          30      write   5000  both       11976      both           11976

    2 reads, 2 writes
                                predictive  alternating  change
    reads on half a              1 (50.0%)    1 (50.0%)
    reads on half b              1 (50.0%)    1 (50.0%)
    reads held for a write               1            1
    read latency, mean (us)          10494        10494    0.0%
    read latency, median (us)         5992         5992    0.0%
    read latency, p99 (us)           14996        14996    0.0%
    read latency, max (us)           14996        14996    0.0%
    write latency, mean (us)          8991         8991    0.0%
    write latency, median (us)        6006         6006    0.0%
    write latency, p99 (us)          11976        11976    0.0%
    write latency, max (us)          11976        11976    0.0%
    predictive reads: 0 faster, 0 slower, 2 the same

    """)
}
