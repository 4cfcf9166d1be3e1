#!/bin/sh
# Tests the log of the built program, $PROGRAM, when standard error fails or is slow.
set -eu

# Replays the file `trace` with these options, into the files `out` and `code`. The report goes
# through a pipe, so that $wrapper, which runs the program, can limit the size of its files.
replay() {
  { ${wrapper:-} "$PROGRAM" replay trace "$@" && echo 0 > code || echo $? > code; } | cat > out
}

# Checks that the last replay printed the whole report, and exited with this code.
expect_exit() {
  if [ "$(cat code)" != "$1" ]; then
    echo "$2: expected exit code $1, but got $(cat code)"
    exit 1
  fi
  cmp report out
}

# Saves the report and the log that the file `trace` should give with these options.
save_expected() {
  "$PROGRAM" replay trace "$@" > report
  replay --log "$@" 2> whole_log
  expect_exit 0 'a log in a file'
}

printf '0 write 5000\n100 read 5000\n200 read 5000\n20000 read 9000000\n' > trace
save_expected
replay --log 2> /dev/full
expect_exit 1 'a full disk'
replay 2> /dev/full
expect_exit 0 'a full disk, without --log'

echo '0 write 5000' > trace
save_expected
replay --log 2> /dev/full
expect_exit 0 'a full disk, with no record to write'
