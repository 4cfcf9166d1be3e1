request  arrival_us  operation  block  half  latency_us  alt_half  alt_latency_us
      1           0       read   5000     a        6006         a            6006
      2          10       read   5000     b        2996         b            2996
      3          20       read   5000     a       11986         a           11986
      4          30       read   5000     b        8976         b            8976

4 reads, 0 writes
                           predictive  alternating  change
reads on half a             2 (50.0%)    2 (50.0%)
reads on half b             2 (50.0%)    2 (50.0%)
reads held for a write              0            0
read latency, mean (us)          7491         7491    0.0%
read latency, median (us)        6006         6006    0.0%
read latency, p99 (us)          11986        11986    0.0%
read latency, max (us)          11986        11986    0.0%
predictive reads: 0 faster, 0 slower, 4 the same
