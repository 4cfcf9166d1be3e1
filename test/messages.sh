#!/bin/sh
# Tests what the built program, $PROGRAM, does with its simulators' standard error.
set -eu

# Saves standard input as a shell script with this name.
simulator() {
  { echo '#!/bin/sh'; cat; } > "$1"
  chmod +x "$1"
}

# Runs a command line in the foreground of a terminal that has this setting. Saves what the terminal
# shows in the file `screen`, and checks the exit code.
on_terminal() {
  code=0
  SHELL=/bin/sh script -qec "stty $1 -onlcr; $3" /dev/null < /dev/null > screen || code=$?
  if [ "$code" != "$2" ]; then
    echo "stty $1; $3: expected exit code $2, but got $code: $(tail -n 5 screen)"
    exit 1
  fi
}

printf '0 write 5000\n100 read 5000\n20000 read 9000000\n40000 read 9000500\n' > trace
"$PROGRAM" replay trace > report

echo 'echo hello >&2; exec "$PROGRAM" disk "$@"' | simulator noisy
for setting in -tostop tostop; do
  on_terminal "$setting" 0 '"$PROGRAM" replay trace --simulator ./noisy'
  { yes hello | head -n 4; cat report; } | diff - screen
done
