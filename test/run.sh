#!/bin/sh
# Tests the built program, $PROGRAM, with real child processes. It runs in an empty folder.
set -eu

# Runs a command, saves what it prints in the files out and err, and checks its exit code.
expect_exit() {
  expected_code=$1
  shift
  code=0
  "$@" > out 2> err || code=$?
  if [ "$code" != "$expected_code" ]; then
    echo "$*: expected exit code $expected_code, but got $code: $(cat err)"
    exit 1
  fi
}

# Saves standard input as a shell script with this name.
simulator() {
  { echo '#!/bin/sh'; cat; } > "$1"
  chmod +x "$1"
}

# Checks that a replay with this simulator fails with this message, and has no report.
expect_failure() {
  expect_exit 1 "$PROGRAM" replay trace --simulator "$1" --timeout "${3:-1m}"
  echo "mirror: half a $2" | diff - err
  diff /dev/null out
}

# Checks the half and the latency of each request, under both policies.
expect_rows() {
  printf '%s\n' "$@" > expected
  awk 'NF == 0 { exit } NR > 1 { print $5, $6, $7, $8 }' out | diff expected -
}

eventually() {
  for _ in $(seq 200); do
    if "$@"; then return; fi
    sleep 0.1
  done
  echo "never came true: $*"
  exit 1
}

is_gone() { ! kill -0 "$(cat "$1")" 2> /dev/null; }

echo '1 0 read 2500000' | "$PROGRAM" disk > out
echo '1 6006 2500' | diff - out

printf '0 write 5000\n100 read 5000\n20000 read 9000000\n40000 read 9000500\n' > trace
expect_exit 0 "$PROGRAM" replay trace
expect_rows 'both 6006 both 6006' 'b 8906 b 8906' 'a 10006 a 10006' 'a 5006 b 14006'

# Half a is the slower in simulated time, and half b in real time, which mustn't matter.
simulator uneven <<'END'
while read -r id _ _ block; do
  if [ "$2" = a ]; then took=900; else took=200; sleep 0.05; fi
  echo "$id $took $((block / 1000))"
done
END
expect_exit 0 "$PROGRAM" replay trace --simulator ./uneven
expect_rows 'both 900 both 900' 'b 300 b 300' 'a 900 a 900' 'a 900 b 200'

echo 'read -r _; kill -9 $$' | simulator dies
expect_failure ./dies 'was killed by signal 9'

echo 'exec yes nonsense' | simulator babbles
expect_failure ./babbles "wrote a line that isn't ID TOOK CYLINDER: nonsense"

expect_failure ./missing "couldn't start: no such file or folder"

echo 'sleep 60 & echo $! > "$2.pid"; wait' | simulator hangs
expect_failure ./hangs 'kept us waiting for 1s (see --timeout)' 1s

# A balancer that's suspended for longer than the time limit doesn't blame a simulator for that.
simulator suspends <<'END'
while read -r id _; do
  if [ "$2" = a ] && mkdir suspended 2> /dev/null; then
    sleep 0.2
    kill -STOP "$(cat balancer.pid)"
    (sleep 4; kill -CONT "$(cat balancer.pid)") &
  fi
  echo "$id 100 0"
done
END
expect_exit 0 sh -c 'echo $$ > balancer.pid; exec "$@"' sh \
  "$PROGRAM" replay trace --simulator ./suspends --timeout 3s
expect_rows 'both 100 both 100' 'a 100 a 100' 'b 100 b 100' 'a 100 a 100'

# The very last simulator, which is the alternating policy's half b, answers well and then fails.
simulator fails_last <<'END'
while read -r id _; do echo "$id 100 0"; done
if [ "$2" = b ] && ! mkdir ran_before 2> /dev/null; then exit 3; fi
END
expect_exit 1 "$PROGRAM" replay trace --simulator ./fails_last
echo 'mirror: half b exited with code 3' | diff - err
diff /dev/null out

# A report that couldn't be written isn't a success.
expect_exit 1 sh -c '"$PROGRAM" replay trace > /dev/full'
grep -q '^mirror: the report is incomplete' err

# A balancer that's killed leaves nothing running, not even what its simulators started.
rm -f a.pid b.pid
"$PROGRAM" replay trace --simulator ./hangs &
balancer=$!
eventually test -s a.pid -a -s b.pid
kill -9 "$balancer"
eventually is_gone a.pid
eventually is_gone b.pid
