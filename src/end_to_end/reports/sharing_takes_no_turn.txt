request  arrival_us  operation    block  half  latency_us  alt_half  alt_latency_us
      1           0       read     5000     a        6006         a            6006
      2           1       read     5000     a        6005         a            6005
      3           2       read  9000000     b       15004         b           15004
      4           3       read     7000     a       12003         a           12003
      5           4       read     7000     a       12002         a           12002
      6           5       read     7000     a       12001         a           12001
      7           6       read     6000     b       27000         b           27000
      8           7       read  9000000     b       14999         b           14999

8 reads, 0 writes
                           predictive  alternating  change
reads on half a             5 (62.5%)    5 (62.5%)
reads on half b             3 (37.5%)    3 (37.5%)
reads held for a write              0            0
reads shared                        4            4
read latency, mean (us)         13128        13128    0.0%
read latency, median (us)       12002        12002    0.0%
read latency, p99 (us)          27000        27000    0.0%
read latency, max (us)          27000        27000    0.0%
predictive reads: 0 faster, 0 slower, 8 the same
