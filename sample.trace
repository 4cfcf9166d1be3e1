# time in microseconds, operation, block
0      write  5000
100    read   5000     # waits for the write
20000  read   9000000
40000  read   9000500  # one head is already on this cylinder
