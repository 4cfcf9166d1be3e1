#!/bin/sh
# Tests size: up to a million requests of one block each, none of which may be lost.
set -eu
. "$(dirname "$0")/helpers.sh"

# The arguments are the number of requests, the microseconds between them and the blocks they use.
check_random_trace() {
  awk -v count="$1" -v gap="$2" -v blocks="$3" 'BEGIN {
    for (i = 0; i < count; i++) {
      printf "%.0f %s %d\n", i * gap, rand() < 0.3 ? "write" : "read", rand() * blocks
    }
  }' > trace
  replay
  expect_every_request "$1 requests, $2 us apart"

  # Both halves serve the writes, and only those.
  awk 'NF == 0 { exit } NR > 1 && ($3 == "write") != ($5 == "both" && $7 == "both") { exit 1 }' out
}

# Everything arrives at once, which fills the pipes in both directions.
check_random_trace 1000000 0 10000000

# Nearly every read has to wait for a write.
check_random_trace 1000000 1 3

# The halves keep up, so each request is a round trip, and prediction should pay.
check_random_trace 50000 15000 10000000
grep -q '^read latency, mean.* -[0-9.]*%$' out
