request  arrival_us  operation    block  blocks  half  latency_us  alt_half  alt_latency_us
      1           0       read  1999998       3     a       12006         a           12006
      2       50000       read  2000500       1     a        1006         b           10006
      3      100000      write  9999992       8  both       14000      both           14000

2 reads, 1 write
                            predictive  alternating  change
reads on half a             2 (100.0%)    1 (50.0%)
reads on half b               0 (0.0%)    1 (50.0%)
blocks read on half a       4 (100.0%)    3 (75.0%)
blocks read on half b         0 (0.0%)    1 (25.0%)
reads held for a write               0            0
read latency, mean (us)           6506        11006  -40.9%
read latency, median (us)         1006        10006  -89.9%
read latency, p99 (us)           12006        12006    0.0%
read latency, max (us)           12006        12006    0.0%
write latency, mean (us)         14000        14000    0.0%
write latency, median (us)       14000        14000    0.0%
write latency, p99 (us)          14000        14000    0.0%
write latency, max (us)          14000        14000    0.0%
predictive reads: 1 faster, 0 slower, 1 the same
