request  arrival_us  operation  block  half  latency_us  alt_half  alt_latency_us
      1           0       read   5000     a        6006         a            6006
      2          10       read   5000     a        5996         a            5996
      3          20       read   5000     a        5986         a            5986
      4          30       read   5000     a        5976         a            5976

4 reads, 0 writes
                           predictive  alternating  change
reads on half a            4 (100.0%)   4 (100.0%)
reads on half b              0 (0.0%)     0 (0.0%)
reads held for a write              0            0
reads shared                        3            3
read latency, mean (us)          5991         5991    0.0%
read latency, median (us)        5986         5986    0.0%
read latency, p99 (us)           6006         6006    0.0%
read latency, max (us)           6006         6006    0.0%
predictive reads: 0 faster, 0 slower, 4 the same
