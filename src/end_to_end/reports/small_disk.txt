request  arrival_us  operation  block  blocks  half  latency_us  alt_half  alt_latency_us
      1           0       read     15       1     a        9600         a            9600
      2           0       read     38       2     b       15000         b           15000
      3        5000      write      8       4  both       29200      both           29200
      4       30000       read     39       1     a       12000         a           12000
      5       60000       read     10       1     b        3600         b            3600

4 reads, 1 write
                            predictive  alternating  change
reads on half a              2 (50.0%)    2 (50.0%)
reads on half b              2 (50.0%)    2 (50.0%)
blocks read on half a        2 (40.0%)    2 (40.0%)
blocks read on half b        3 (60.0%)    3 (60.0%)
reads held for a write               0            0
read latency, mean (us)          10050        10050    0.0%
read latency, median (us)         9600         9600    0.0%
read latency, p99 (us)           15000        15000    0.0%
read latency, max (us)           15000        15000    0.0%
write latency, mean (us)         29200        29200    0.0%
write latency, median (us)       29200        29200    0.0%
write latency, p99 (us)          29200        29200    0.0%
write latency, max (us)          29200        29200    0.0%
predictive reads: 0 faster, 0 slower, 4 the same
