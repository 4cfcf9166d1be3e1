request  arrival_us  operation  block  blocks  half  latency_us  alt_half  alt_latency_us
      1           0      write   5000       8  both        6048      both            6048
      2         100       read   5007       4     b       14966         b           14966
      3         200       read   5008       4     a        5872         a            5872
      4         300       read   4996       4     b        8700         b            8700
      5         400       read   4990     100     b       27140         b           27140

4 reads, 1 write
                             predictive  alternating  change
reads on half a               1 (25.0%)    1 (25.0%)
reads on half b               3 (75.0%)    3 (75.0%)
blocks read on half a          4 (3.6%)     4 (3.6%)
blocks read on half b       108 (96.4%)  108 (96.4%)
reads held for a write                2            2
read latency, mean (us)           14170        14170    0.0%
read latency, median (us)          8700         8700    0.0%
read latency, p99 (us)            27140        27140    0.0%
read latency, max (us)            27140        27140    0.0%
write latency, mean (us)           6048         6048    0.0%
write latency, median (us)         6048         6048    0.0%
write latency, p99 (us)            6048         6048    0.0%
write latency, max (us)            6048         6048    0.0%
predictive reads: 0 faster, 0 slower, 4 the same
