#!/bin/sh
# Runs readers and writers of the built program, $PROGRAM, against each other.
set -eu

"$PROGRAM" init grid
awk 'BEGIN { for (i = 0; i < 20000; i++) printf "put lines u%07d %0100d\n", i, i }' |
  "$PROGRAM" apply grid > /dev/null

# Repeats a command in the background until `stop`, or for a minute at most.
repeat() {
  touch running
  end=$(($(date +%s) + 60))
  while [ -e running ] && [ "$(date +%s)" -lt $end ]; do "$@" > /dev/null; done &
}

stop() { rm -f running; wait; }
trap stop EXIT

# The full pipe keeps this scan in the store.
screen() { "$PROGRAM" scan grid lines | { read -r _; sleep 0.3; cat; }; }

# Scans that overlap let each put in.
for _ in 1 2 3; do repeat screen; sleep 0.1; done
for value in open closed tripped; do timeout 10 "$PROGRAM" put grid breakers b1 $value; done
stop
