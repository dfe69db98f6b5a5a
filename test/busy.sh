#!/bin/sh
# Runs readers and writers of the built program, $PROGRAM, against each other.
set -eu

"$PROGRAM" init grid
awk 'BEGIN { for (i = 0; i < 20000; i++) printf "put lines u%07d %0100d\n", i, i }' |
  "$PROGRAM" apply grid > /dev/null

# Repeats a command in the background until `stop`, or for a minute at most.
repeat() {
  touch running
  end=$(($(date +%s) + 60))
  while [ -e running ] && [ "$(date +%s)" -lt $end ]; do "$@" > /dev/null; done &
}

stop() { rm -f running; wait; }
trap 'rm -f running' EXIT

# The full pipe keeps this scan in the store.
screen() { "$PROGRAM" scan grid lines | { read -r _; sleep 0.3; cat; }; }

# Scans that overlap let each put in.
for _ in 1 2 3; do repeat screen; sleep 0.1; done
for value in open closed tripped; do timeout 10 "$PROGRAM" put grid breakers b1 $value > /dev/null; done
stop

# Nor do streams of puts keep readers out.
for name in a b c; do repeat "$PROGRAM" put grid crew $name out; done
for _ in 1 2 3 4 5; do
  timeout 10 "$PROGRAM" scan grid lines > /dev/null
  [ "$(timeout 10 "$PROGRAM" get grid breakers b1)" = tripped ]
done
stop

# A scan feeds gets while a writer waits, and they see the scan's commit.
"$PROGRAM" scan grid lines | {
  read -r _
  "$PROGRAM" put grid breakers b1 late > /dev/null &
  timeout 20 sh -c 'for _ in $(seq 300); do "$PROGRAM" get grid breakers b1; done' > values
  cat > /dev/null
  wait
}
[ "$(grep -c tripped values)" = 300 ]
[ "$("$PROGRAM" get grid breakers b1)" = late ]

# A waiting writer that's killed holds nobody up, and one that's suspended doesn't for long.
for signal in KILL STOP; do
  "$PROGRAM" scan grid lines | {
    read -r _
    "$PROGRAM" put grid breakers b1 never &
    echo $! > writer
    sleep 0.2
    kill -$signal $!
    cat > /dev/null
  }
  timeout 10 "$PROGRAM" scan grid lines > /dev/null
  timeout 10 "$PROGRAM" put grid breakers b2 open > /dev/null
  [ $signal = KILL ] || kill -KILL "$(cat writer)"
done
[ "$("$PROGRAM" get grid breakers b1)" = late ]
