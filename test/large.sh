#!/bin/sh
# Runs the built program, $PROGRAM, on a large table, with real kills and real writers at once.
set -eu
. "$(dirname "$0")/helpers.sh"

records=200000

# Prints every record, with a value that's made from $1.
table() {
  awk -v n=$records -v round="$1" 'BEGIN { for (i = 0; i < n; i++) printf "u%07d %0100d\n", i, i + round }'
}

"$PROGRAM" init grid
table 0 | sed 's/^/put lines /' | "$PROGRAM" apply grid > /dev/null
[ "$(strays lines)" = 0 ]

# Sorted puts are loaded on all cores, straight from the script. Shuffled, they make the same pages.
table 0 | sed 's/^/put lines /' > sorted
shuf sorted > shuffled
for script in sorted shuffled; do
  "$PROGRAM" init "$script.grid"
  "$PROGRAM" apply "$script.grid" $script > /dev/null
  cmp grid/pages "$script.grid/pages"
done

table 1 > expected
sed 's/^/put lines /' expected > rewrite

# A script that's cut in its last value makes none of its commits, from a file or a pipe.
{ echo commit; head -c -2 rewrite; } > cut_short
cp grid/root root_before
for command in '"$PROGRAM" apply grid cut_short' 'cat cut_short | "$PROGRAM" apply grid'; do
  code=0
  sh -c "$command" 2> err || code=$?
  [ $code = 2 ]
  [ "$(cat err)" = "shadow: line $((records + 1)): its line end is missing" ]
  cmp grid/root root_before
done

# Rewriting the whole table spills most of it.
"$PROGRAM" apply grid rewrite > /dev/null
[ "$(strays lines)" -gt 5000 ]
"$PROGRAM" scan grid lines | cmp - expected

# Each commit sets a counter in two tables, and moves strays. A kill mustn't leave the two apart.
awk 'BEGIN { for (i = 0; i < 100000; i++) printf "put a n %d\nput b n %d\ncommit\n", i, i }' > counts
for delay in 0.01 0.03 0.1; do
  : > receipts
  "$PROGRAM" apply grid counts >> receipts &
  writer=$!
  until [ -s receipts ]; do kill -0 $writer; sleep 0.01; done
  sleep $delay
  kill -9 $writer
  wait $writer 2> /dev/null || true
  count=$("$PROGRAM" get grid a n)
  [ "$count" = "$("$PROGRAM" get grid b n)" ]
  [ $((count + 1)) -ge "$(wc -l < receipts)" ]
done

# Writers take turns, so none loses another's record.
for i in 1 2 3 4 5 6 7 8; do "$PROGRAM" put grid crew "c$i" out > /dev/null & done
wait
[ "$("$PROGRAM" scan grid crew | wc -l)" -eq 8 ]

# A stray may have to wait a commit for another to leave its home.
until [ "$(strays lines)" = 0 ]; do "$PROGRAM" tidy --budget 5000 grid | grep -qv ' moves=0 '; done
"$PROGRAM" scan grid lines | cmp - expected
