request  arrival_us  operation  block  half  latency_us  alt_half  alt_latency_us
      1           0       read   5000     a        6006         a            6006
      2        6005       read   5000     a           1         a               1
      3        6006       read   5000     a        6000         b            3000

3 reads, 0 writes
                           predictive  alternating   change
reads on half a            3 (100.0%)    2 (66.7%)
reads on half b              0 (0.0%)    1 (33.3%)
reads held for a write              0            0
reads shared                        1            1
read latency, mean (us)          4002         3002   +33.3%
read latency, median (us)        6000         3000  +100.0%
read latency, p99 (us)           6006         6006     0.0%
read latency, max (us)           6006         6006     0.0%
predictive reads: 0 faster, 1 slower, 2 the same
