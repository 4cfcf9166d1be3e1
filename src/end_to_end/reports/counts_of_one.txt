request  arrival_us  operation  block  half  latency_us  alt_half  alt_latency_us
      1           0      write   5000  both        6006      both            6006
      2         100       read   5000     b        8906         b            8906

1 read, 1 write
                            predictive  alternating  change
reads on half a               0 (0.0%)     0 (0.0%)
reads on half b             1 (100.0%)   1 (100.0%)
reads held for a write               1            1
read latency, mean (us)           8906         8906    0.0%
read latency, median (us)         8906         8906    0.0%
read latency, p99 (us)            8906         8906    0.0%
read latency, max (us)            8906         8906    0.0%
write latency, mean (us)          6006         6006    0.0%
write latency, median (us)        6006         6006    0.0%
write latency, p99 (us)           6006         6006    0.0%
write latency, max (us)           6006         6006    0.0%
predictive reads: 0 faster, 0 slower, 1 the same
