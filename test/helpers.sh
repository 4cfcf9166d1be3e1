# What the scripts here share. Each starts in an empty folder, with the built program in $PROGRAM,
# and keeps its state there in these files:
#   trace    the trace to replay
#   report   the report that the trace should give
#   out      what the last replay printed
#   code     the last exit code that was saved
#
# This file has no #! line, so it isn't run as a test.

# Saves standard input as a shell script with this name.
simulator() {
  { echo '#!/bin/sh'; cat; } > "$1"
  chmod +x "$1"
}

# Runs a command, and saves its exit code in a file, which outlasts a pipeline's subshell.
save_code() {
  "$@" && echo 0 > code || echo $? > code
}

# Replays the trace with these options, and leaves standard error to the caller. If $wrapper is set,
# it runs the program. The report goes through a pipe, so a wrapper can limit the size of files.
replay() {
  save_code ${wrapper:-} "$PROGRAM" replay trace "$@" | cat > out
}

# Checks that the last exit code was $1. $2 says what was being tried.
expect_exit() {
  if [ "$(cat code)" != "$1" ]; then
    echo "$2: expected exit code $1, but got $(cat code)"
    exit 1
  fi
}

# Checks the same, and that the last replay printed the whole report.
expect_report() {
  expect_exit "$1" "$2"
  cmp report out
}

# Checks that the last replay succeeded, and has a line for each request, in order. $1 says what was
# being tried. Either all of the trace's lines have a count, or none has.
expect_every_request() {
  expect_exit 0 "$1"
  awk 'NF == 0 { exit }
    NR == 1 { has_counts = $5 == "blocks"; next }
    has_counts { print $2, $3, $4, $5; next }
    { print $2, $3, $4 }' out | cmp trace -
}
