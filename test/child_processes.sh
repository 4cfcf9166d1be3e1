#!/bin/sh
# Tests the program with real simulator processes: ones that work, fail or hang, and a balancer
# that's suspended, killed or can't write its report.
set -eu
. "$(dirname "$0")/helpers.sh"

# Checks that the last replay failed with this message in the file `err`, and has no report.
expect_failure() {
  expect_exit 1 "$1"
  echo "mirror: $1" | diff - err
  diff /dev/null out
}

# Checks that the last replay succeeded, and each request's half and latency under both policies.
expect_rows() {
  expect_exit 0 "$*"
  printf '%s\n' "$@" > expected
  awk 'NF == 0 { exit } NR > 1 { print $5, $6, $7, $8 }' out | diff expected -
}

eventually() {
  for _ in $(seq 200); do
    if "$@"; then return; fi
    sleep 0.1
  done
  echo "never came true: $*"
  exit 1
}

is_gone() { ! kill -0 "$(cat "$1")" 2> /dev/null; }

echo '1 0 read 2500000' | "$PROGRAM" disk > out
echo '1 6006 2500' | diff - out

printf '0 write 5000\n100 read 5000\n20000 read 9000000\n40000 read 9000500\n' > trace
replay
expect_rows 'both 6006 both 6006' 'b 8906 b 8906' 'a 10006 a 10006' 'a 5006 b 14006'

# Half a is the slower in simulated time, and half b in real time, which mustn't matter.
simulator uneven <<'END'
while read -r id _ _ block; do
  if [ "$2" = a ]; then took=900; else took=200; sleep 0.05; fi
  echo "$id $took $((block / 1000))"
done
END
replay --simulator ./uneven
expect_rows 'both 900 both 900' 'b 300 b 300' 'a 900 a 900' 'a 900 b 200'

echo 'read -r _; kill -9 $$' | simulator dies
replay --simulator ./dies 2> err
expect_failure 'half a was killed by signal 9'

echo 'exec yes nonsense' | simulator babbles
replay --simulator ./babbles 2> err
expect_failure "half a wrote a line that isn't ID TOOK CYLINDER: nonsense"

replay --simulator ./missing 2> err
expect_failure "half a couldn't start: no such file or folder"

echo 'sleep 60 & echo $! > "$2.pid"; wait' | simulator hangs
replay --simulator ./hangs --timeout 1s 2> err
expect_failure 'half a kept us waiting for 1s (see --timeout)'

# A balancer that's suspended for longer than the time limit doesn't blame a simulator for that.
simulator suspends <<'END'
while read -r id _; do
  if [ "$2" = a ] && mkdir suspended 2> /dev/null; then
    sleep 0.2
    kill -STOP "$(cat balancer.pid)"
    (sleep 4; kill -CONT "$(cat balancer.pid)") &
  fi
  echo "$id 100 0"
done
END
saving_pid() { sh -c 'echo $$ > balancer.pid; exec "$@"' sh "$@"; }
(wrapper=saving_pid; replay --simulator ./suspends --timeout 3s)
expect_rows 'both 100 both 100' 'a 100 a 100' 'b 100 b 100' 'a 100 a 100'

# The very last simulator, which is the alternating policy's half b, answers well and then fails.
simulator fails_last <<'END'
while read -r id _; do echo "$id 100 0"; done
if [ "$2" = b ] && ! mkdir ran_before 2> /dev/null; then exit 3; fi
END
replay --simulator ./fails_last 2> err
expect_failure 'half b exited with code 3'

# A report that couldn't be written isn't a success.
save_code "$PROGRAM" replay trace > /dev/full 2> err
expect_exit 1 'a report on a full disk'
grep -q '^mirror: the report is incomplete' err

# A balancer that's killed leaves nothing running, not even what its simulators started.
rm -f a.pid b.pid
"$PROGRAM" replay trace --simulator ./hangs &
balancer=$!
eventually test -s a.pid -a -s b.pid
kill -9 "$balancer"
eventually is_gone a.pid
eventually is_gone b.pid
