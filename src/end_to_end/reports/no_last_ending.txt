request  arrival_us  operation  block  half  latency_us  alt_half  alt_latency_us
      1           0       read      1     a          12         a              12
      2          10      write     50  both        3296      both            3296

1 read, 1 write
                            predictive  alternating  change
reads on half a             1 (100.0%)   1 (100.0%)
reads on half b               0 (0.0%)     0 (0.0%)
reads held for a write               0            0
read latency, mean (us)             12           12    0.0%
read latency, median (us)           12           12    0.0%
read latency, p99 (us)              12           12    0.0%
read latency, max (us)              12           12    0.0%
write latency, mean (us)          3296         3296    0.0%
write latency, median (us)        3296         3296    0.0%
write latency, p99 (us)           3296         3296    0.0%
write latency, max (us)           3296         3296    0.0%
predictive reads: 0 faster, 0 slower, 1 the same
