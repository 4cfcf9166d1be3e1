#!/bin/sh
# Tests size: a million overloaded requests with --share-reads.
set -eu
. "$(dirname "$0")/helpers.sh"

# Checks that no request of the trace is lost, and that this many reads share under each policy.
check_sharing() {
  replay --share-reads
  expect_every_request "$1 shared reads"
  grep -q "^reads shared  *$1  *$1\$" out
}

# Every read shares the first one's answer.
awk 'BEGIN { for (i = 0; i < 1000000; i++) print 0, "read", 5000 }' > trace
check_sharing 999999

# Each read's twin is deep in a long queue, which would take hours to search.
awk 'BEGIN { for (i = 0; i < 1000000; i++) print 0, "read", i % 500000 * 19 }' > trace
check_sharing 500000

# Each block is written between its two reads, so the first one's answer is stale.
awk 'BEGIN {
  for (i = 0; i < 999999; i++) print 0, int(i / 333333) == 1 ? "write" : "read", i % 333333 * 29
}' > trace
check_sharing 0

# Nearly every read waits for the last write of its block, and then one is sent for each of the
# three. One more is sent at 6 us, when block 0's first write is complete and its second yet to come.
awk 'BEGIN {
  for (i = 0; i < 1000000; i++) print i, i % 10 < 3 ? "write" : "read", i % 3
}' > trace
check_sharing 699996
