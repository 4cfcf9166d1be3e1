request  arrival_us  operation  block  half  latency_us  alt_half  alt_latency_us
      1           0      write   5000  both        6006      both            6006
      2          10       read   5000     b       14996         b           14996
      3          20       read   5001     a        5992         a            5992
      4          30      write   5000  both       11976      both           11976

2 reads, 2 writes
                            predictive  alternating  change
reads on half a              1 (50.0%)    1 (50.0%)
reads on half b              1 (50.0%)    1 (50.0%)
reads held for a write               1            1
read latency, mean (us)          10494        10494    0.0%
read latency, median (us)         5992         5992    0.0%
read latency, p99 (us)           14996        14996    0.0%
read latency, max (us)           14996        14996    0.0%
write latency, mean (us)          8991         8991    0.0%
write latency, median (us)        6006         6006    0.0%
write latency, p99 (us)          11976        11976    0.0%
write latency, max (us)          11976        11976    0.0%
predictive reads: 0 faster, 0 slower, 2 the same
