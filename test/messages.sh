#!/bin/sh
# Tests what the program does with its simulators' standard error.
set -eu
. "$(dirname "$0")/helpers.sh"

# Runs a command line in the foreground of a terminal that has this setting. Saves what the terminal
# shows in the file `screen`, and checks the exit code.
on_terminal() {
  save_code env SHELL=/bin/sh script -qec "stty $1 -onlcr; $3" /dev/null < /dev/null > screen
  expect_exit "$2" "stty $1; $3, which showed $(tail -n 5 screen)"
}

printf '0 write 5000\n100 read 5000\n20000 read 9000000\n40000 read 9000500\n' > trace
"$PROGRAM" replay trace > report

echo 'echo hello >&2; exec "$PROGRAM" disk "$@"' | simulator noisy
for setting in -tostop tostop; do
  on_terminal "$setting" 0 '"$PROGRAM" replay trace --simulator ./noisy'
  { yes hello | head -n 4; cat report; } | diff - screen
done

# Checks that this file has the numbers from 1 to $2, from each of the four simulators.
expect_numbers() {
  { seq "$2"; seq "$2"; } > numbers
  for half in a b; do sed -n "s/^$half //p" "$1" | cmp numbers -; done
}

# This says more than a pipe holds, both before it answers and after, and fails if it can't.
simulator chatty <<'END'
set -e
say() { for number in $(seq "$2" "$3"); do echo "$1 $number" >&2; done; }
say "$2" 1 20000
"$PROGRAM" disk "$@"
say "$2" 20001 40000
END
on_terminal tostop 0 '"$PROGRAM" replay trace --simulator ./chatty > out'
cmp report out
expect_numbers screen 40000

# Neither a line of theirs nor a record of the log is split by another.
replay --simulator ./chatty --log 2> err
expect_report 0 'beside the log'
expect_numbers err 40000
[ "$(grep -c '^{"time".*}$' err)" = 8 ]

replay --simulator ./chatty 2> /dev/full
expect_report 0 'a full disk'
replay --simulator ./chatty 2>&1 | head -n 1 > err
expect_report 0 'a reader that goes away'

# This reader takes longer than the time limit over what's said before the first answer.
echo '[ "$2" = b ] || head -c 1000000 /dev/zero >&2; exec "$PROGRAM" disk "$@"' | simulator wordy
replay --simulator ./wordy --timeout 3s 2>&1 |
  { for _ in $(seq 12); do sleep 0.4; head -c 65536; done; cat; } > err
expect_report 0 'a slow reader'
head -c 2000000 /dev/zero | cmp - err

# Checks that all of half a's last words come out, and then the reason, if it goes on to do this.
expect_last_words() {
  printf '%s\n' 'if [ "$2" = b ]; then exec "$PROGRAM" disk "$@"; fi' 'seq 50000 >&2' "$1" |
    simulator fails
  { seq 50000; echo "mirror: half a $2"; } > expected
  on_terminal tostop 1 '"$PROGRAM" replay trace --simulator ./fails --timeout 3s'
  cmp expected screen
  replay --simulator ./fails --timeout 3s 2>&1 | { sleep 1; cat; } | cmp expected -
}

expect_last_words 'exit 3' 'exited with code 3'
expect_last_words 'kill -9 $$' 'was killed by signal 9'
expect_last_words 'echo oops; sleep 60' "wrote a line that isn't ID TOOK CYLINDER: oops"
expect_last_words 'echo 9 0 0; sleep 60' 'completed request 9 when 1 was next'
expect_last_words 'sleep 60' 'kept us waiting for 3s (see --timeout)'

# Talking is no way to hang for longer.
echo 'while :; do echo thinking >&2; done' | simulator rambles
replay --simulator ./rambles --timeout 1s 2>&1 | tail -n 1 > err
echo 'mirror: half a kept us waiting for 1s (see --timeout)' | diff - err

# Whether it succeeds or fails, a simulator leaves nothing behind, even in another session.
simulator leaves_a_child <<'END'
setsid sleep 60 > /dev/null &
echo $! >> children
"$PROGRAM" disk "$@"
exit "$EXIT_CODE"
END
for code in 0 1; do
  on_terminal tostop "$code" "EXIT_CODE=$code"' "$PROGRAM" replay trace --simulator ./leaves_a_child'
done
sleep 1
for child in $(cat children); do
  if kill -0 "$child" 2> /dev/null; then
    echo "process $child was left running"
    exit 1
  fi
done
