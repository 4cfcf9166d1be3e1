request  arrival_us  operation    block  blocks  half  latency_us  alt_half  alt_latency_us
      1           0       read  2000000     900     a       11400         a           11400
      2           0       read  4000000       1     b        9006         b            9006
      3         100       read  2900000       1     b       14906         a           17906

3 reads, 0 writes
                            predictive  alternating  change
reads on half a              1 (33.3%)    2 (66.7%)
reads on half b              2 (66.7%)    1 (33.3%)
blocks read on half a      900 (99.8%)  901 (99.9%)
blocks read on half b         2 (0.2%)     1 (0.1%)
reads held for a write               0            0
read latency, mean (us)          11771        12771   -7.8%
read latency, median (us)        11400        11400    0.0%
read latency, p99 (us)           14906        17906  -16.8%
read latency, max (us)           14906        17906  -16.8%
predictive reads: 1 faster, 0 slower, 2 the same
