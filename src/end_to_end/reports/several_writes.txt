request  arrival_us  operation    block  blocks  half  latency_us  alt_half  alt_latency_us
      1           0      write     5000       4  both        6024      both            6024
      2           0      write  9000000       1  both       18006      both           18006
      3           0      write     5010       2  both       30072      both           30072
      4         100       read     5002       9     b       38966         b           38966
      5         200       read     5002       8     b       32860         b           32860

2 reads, 3 writes
                             predictive  alternating  change
reads on half a                0 (0.0%)     0 (0.0%)
reads on half b              2 (100.0%)   2 (100.0%)
blocks read on half a          0 (0.0%)     0 (0.0%)
blocks read on half b       17 (100.0%)  17 (100.0%)
reads held for a write                2            2
read latency, mean (us)           35913        35913    0.0%
read latency, median (us)         32860        32860    0.0%
read latency, p99 (us)            38966        38966    0.0%
read latency, max (us)            38966        38966    0.0%
write latency, mean (us)          18034        18034    0.0%
write latency, median (us)        18006        18006    0.0%
write latency, p99 (us)           30072        30072    0.0%
write latency, max (us)           30072        30072    0.0%
predictive reads: 0 faster, 0 slower, 2 the same
