#!/bin/sh
# Tests the output and exit codes of the built program, $PROGRAM. It runs in an empty folder.
set -eu

echo '1 0 read 2500000' | "$PROGRAM" disk > out
echo '1 6006 2500' | diff - out
