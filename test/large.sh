#!/bin/sh
# Replays long traces through the built program, $PROGRAM, and checks that no request is lost.
set -eu

# The arguments are the number of requests, the microseconds between them and the blocks they use.
replay() {
  awk -v count="$1" -v gap="$2" -v blocks="$3" 'BEGIN {
    for (i = 0; i < count; i++) {
      printf "%.0f %s %d\n", i * gap, rand() < 0.3 ? "write" : "read", rand() * blocks
    }
  }' > trace
  "$PROGRAM" replay trace > out
  awk 'NF == 0 { exit } NR > 1 { print $2, $3, $4 }' out | cmp trace -
  awk 'NF == 0 { exit } NR > 1 && ($3 == "write") != ($5 == "both" && $7 == "both") { exit 1 }' out
}

# Everything arrives at once, which fills the pipes in both directions.
replay 1000000 0 10000000

# Nearly every read has to wait for a write.
replay 1000000 1 3

# The halves keep up, so each request is a round trip, and prediction should pay.
replay 50000 15000 10000000
grep -q '^read latency, mean.* -[0-9.]*%$' out
