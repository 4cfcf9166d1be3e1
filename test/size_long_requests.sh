#!/bin/sh
# Tests size: a million requests of several blocks, in the ways that would be slowest if the
# program visited their blocks or searched its queues.
set -eu
. "$(dirname "$0")/helpers.sh"

# The arguments are the blocks that requests start on, and their least and greatest counts.
overload() {
  awk -v blocks="$1" -v least="$2" -v most="$3" 'BEGIN {
    for (i = 0; i < 1000000; i++) {
      count = least + rand() * (most - least)
      printf "%d %s %d %d\n", i, rand() < 0.3 ? "write" : "read", rand() * blocks, count
    }
  }' > trace
}

# Long queues, in which most reads wait for many different writes.
overload 9990000 1 4000
replay
expect_every_request 'long queues'

# The longest requests, each of which crosses a million cylinders.
overload 9000000 1000000 1000000
replay --cylinders 10000000 --blocks-per-cylinder 1
expect_every_request 'the longest requests'

# The next two would take hours if a write's completion visited each waiting read that it overlaps.
# Here every long write overlaps every read, and each read has a short write of its own to wait for.
awk 'BEGIN {
  for (i = 0; i < 400000; i++) print 0, "write", 0, 1000000
  for (i = 0; i < 300000; i++) { print 0, "write", 3 * i, 1; print 0, "read", 3 * i, 2 }
}' > trace
replay
expect_every_request 'reads that each wait for a write of their own'
grep -q '^reads held for a write  *300000  *300000$' out

# Here the disks keep up, but every read has two blocks that are rewritten in turn without a break.
awk 'BEGIN {
  for (i = 0; i < 50000; i++) {
    time = i < 3 ? 0 : (i - 2) * 6000
    printf "%d write %d 1\n", time, 5500 - i % 2 * 100
    for (j = 0; j < 19; j++) {
      printf "%d read %d %d\n", time, 5000 - rand() * 2000, 3000 + rand() * 1000
    }
  }
}' > trace
replay
expect_every_request 'blocks that are rewritten without a break'
grep -q '^reads held for a write  *950000  *950000$' out
