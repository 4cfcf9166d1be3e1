2 reads, 1 write
                            predictive  alternating  change
reads on half a             2 (100.0%)    1 (50.0%)
reads on half b               0 (0.0%)    1 (50.0%)
reads held for a write               0            0
reads shared                         0            0
read latency, mean (us)           5006         6506  -23.1%
read latency, median (us)         4006         6006  -33.3%
read latency, p99 (us)            6006         7006  -14.3%
read latency, max (us)            6006         7006  -14.3%
write latency, mean (us)         16006        19006  -15.8%
write latency, median (us)       16006        19006  -15.8%
write latency, p99 (us)          16006        19006  -15.8%
write latency, max (us)          16006        19006  -15.8%
predictive reads: 1 faster, 0 slower, 1 the same
