request  arrival_us  operation  block  half  latency_us  alt_half  alt_latency_us

0 reads, 0 writes
                        predictive  alternating  change
reads on half a                  0            0
reads on half b                  0            0
reads held for a write           0            0
predictive reads: 0 faster, 0 slower, 0 the same
