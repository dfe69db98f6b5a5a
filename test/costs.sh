#!/bin/sh
# Checks that costly workloads of the built program, $PROGRAM, take about as long as like ones that are
# known to be quick. It counts the program's own processor time, so a slow disk doesn't matter.
set -eu
. "$(dirname "$0")/helpers.sh"

# Puts $2 records in the table $1. Their keys have $3 bytes of padding, and their values are $4
# bytes that are made from $5.
puts() {
  awk -v name="$1" -v n="$2" -v round="$5" -v format="u%07d%0$3d %0$4d\n" \
    'BEGIN { for (i = 0; i < n; i++) printf "put %s " format, name, i, 0, round }'
}

# This leaves room for a busy machine. Time in the square of the pages is far over it.
expect_like() {
  echo "$1: $2 ms, against $3"
  [ "$2" -le $((3 * $3 + 300)) ]
}

new_store() {
  rm -rf grid
  "$PROGRAM" init grid "$@"
}

puts a 80000 1 2100 0 > first
puts a 80000 1 2100 1 > second

time_to_rewrite() {
  new_store --width 4 --spare 1 --placement "$1"
  "$PROGRAM" apply grid first > /dev/null
  time_of apply grid second
}

quick=$(time_to_rewrite first-free)
taken=$(time_to_rewrite near-home)
expect_like 'rewriting a table' "$taken" "$quick"

# Long keys make a tree with as many branches as leaves.
puts a 300000 1 1400 0 > first
puts a 300000 1400 1 0 > second
new_store
quick=$(time_of apply grid first)
quick_repack=$(time_of repack grid)
new_store
taken=$(time_of apply grid second)
expect_like 'loading long keys' "$taken" $((2 * quick))
taken=$(time_of repack grid)
expect_like 'repacking long keys' "$taken" $((2 * quick_repack))

# Puts a thousand events after a value of 50 MB, one to a commit. The arguments are seq's.
time_of_events() {
  new_store
  { printf 'put t diagram '; head -c 50000000 /dev/zero | tr '\0' x; echo; } |
    "$PROGRAM" apply grid > /dev/null
  seq -f 'put t event-%04g v' "$@" | awk '{ print; print "commit" }' > events
  time_of apply grid events
}

quick=$(time_of_events 1 1000)
taken=$(time_of_events 1000 -1 1)
expect_like 'falling puts' "$taken" "$quick"
[ "$("$PROGRAM" stats grid | awk 'NR == 2 { print $3 }')" -lt 12240 ]
