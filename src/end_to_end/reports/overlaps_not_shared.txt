request  arrival_us  operation  block  blocks  half  latency_us  alt_half  alt_latency_us
      1           0       read   5000       8     a        6048         a            6048
      2          10       read   5000       4     b        3014         b            3014
      3          20       read   5001       7     b        9028         a           12028
      4          30       read   5000       8     a        6018         a            6018
      5          40       read   5000       4     b        2984         b            2984
      6          50       read   5000       1     a       11956         b            8956

6 reads, 0 writes
                           predictive  alternating  change
reads on half a             3 (50.0%)    3 (50.0%)
reads on half b             3 (50.0%)    3 (50.0%)
blocks read on half a      17 (53.1%)   23 (71.9%)
blocks read on half b      15 (46.9%)    9 (28.1%)
reads held for a write              0            0
reads shared                        2            2
read latency, mean (us)          6508         6508    0.0%
read latency, median (us)        6018         6018    0.0%
read latency, p99 (us)          11956        12028   -0.6%
read latency, max (us)          11956        12028   -0.6%
predictive reads: 1 faster, 1 slower, 4 the same
