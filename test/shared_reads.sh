#!/bin/sh
# Replays a million overloaded requests with --share-reads through the built program, $PROGRAM.
set -eu

# Replays the file `trace`, checks that no request is lost, and that this many reads share under
# each policy.
replay() {
  "$PROGRAM" replay trace --share-reads > out
  awk 'NF == 0 { exit } NR > 1 { print $2, $3, $4 }' out | cmp trace -
  grep -q "^reads shared  *$1  *$1\$" out
}

# Every read shares the first one's answer.
awk 'BEGIN { for (i = 0; i < 1000000; i++) print 0, "read", 5000 }' > trace
replay 999999

# Each read's twin is deep in a long queue, which would take hours to search.
awk 'BEGIN { for (i = 0; i < 1000000; i++) print 0, "read", i % 500000 * 19 }' > trace
replay 500000

# Each block is written between its two reads, so the first one's answer is stale.
awk 'BEGIN {
  for (i = 0; i < 999999; i++) print 0, int(i / 333333) == 1 ? "write" : "read", i % 333333 * 29
}' > trace
replay 0

# Nearly every read waits for the last write of its block, and then one is sent for each of the
# three. One more is sent at 6 us, when block 0's first write is complete and its second yet to come.
awk 'BEGIN {
  for (i = 0; i < 1000000; i++) print i, i % 10 < 3 ? "write" : "read", i % 3
}' > trace
replay 699996
