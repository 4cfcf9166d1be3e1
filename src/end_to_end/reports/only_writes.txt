0 reads, 2 writes
                            predictive  alternating  change
reads on half a                      0            0
reads on half b                      0            0
blocks read on half a                0            0
blocks read on half b                0            0
reads held for a write               0            0
write latency, mean (us)         11959        11959    0.0%
write latency, median (us)        6012         6012    0.0%
write latency, p99 (us)          17906        17906    0.0%
write latency, max (us)          17906        17906    0.0%
predictive reads: 0 faster, 0 slower, 0 the same
