#!/bin/sh
# Tests the log when standard error fails or is slow.
set -eu
. "$(dirname "$0")/helpers.sh"

# Saves the report and the log that the file `trace` should give with these options.
save_expected() {
  "$PROGRAM" replay trace "$@" > report
  replay --log "$@" 2> whole_log
  expect_report 0 'a log in a file'
}

# Checks that the file `log` has every record, whatever the times at which they were written.
expect_whole_log() {
  cut -d , -f 2- whole_log > records
  cut -d , -f 2- log | cmp records -
}

printf '0 write 5000\n100 read 5000\n200 read 5000\n20000 read 9000000\n' > trace
save_expected
replay --log 2> /dev/full
expect_report 1 'a full disk'
replay 2> /dev/full
expect_report 0 'a full disk, without --log'
replay --log 2>&-
expect_report 1 'a closed standard error'

# The disk fills in each kind of record, under each policy: before its first byte, after that, and
# before its last. Only the room for all of the log is enough.
save_expected --share-reads
ends=$(awk '{ print at + 0, at + 1, (at += length + 1) - 1 }' whole_log)
for room in $ends; do
  (wrapper="prlimit --fsize=$room"; replay --log --share-reads 2> log)
  expect_report 1 "room for $room bytes"
done
(wrapper="prlimit --fsize=$(wc -c < whole_log)"; replay --log --share-reads 2> log)
expect_report 0 'room for just the log'
expect_whole_log

# This log is many times the size of a pipe.
awk 'BEGIN { for (i = 0; i < 5000; i++) print i, "read", i * 1000 }' > trace
save_expected
replay --log 2>&1 | head -n 1 > log
expect_report 1 'a reader that goes away'

# A slow reader gets every record, even from a pipe that dd has made non-blocking, and the time that
# it takes isn't the simulators' fault.
{ dd if=/dev/null oflag=nonblock status=none; replay --log --timeout 3s 2>&1; } |
  { sleep 6; cat > log; }
expect_report 0 'a slow reader'
expect_whole_log

echo '0 write 5000' > trace
save_expected
replay --log 2> /dev/full
expect_report 0 'a full disk, with no record to write'
