#!/bin/sh
# Brings a storm's strays home with the built program, $PROGRAM, with real kills too.
set -eu
. "$(dirname "$0")/helpers.sh"

# Puts a value, made from $3, in the records from $1 up to $2.
update() {
  awk -v first="$1" -v end="$2" -v round="$3" \
    'BEGIN { for (i = first; i < end; i++) printf "put lines u%07d %0100d\n", i, i + round }' |
    "$PROGRAM" apply grid > /dev/null
}

# It makes the same commits as a run of plain tidies.
"$PROGRAM" init grid
update 0 100000 0
update 40000 60000 1
waiting=$(strays lines)
[ "$waiting" -gt 500 ]
cp -r grid by_hand
"$PROGRAM" tidy grid --all > receipts
while line=$("$PROGRAM" tidy by_hand) && [ "${line#* moves=0 }" = "$line" ]; do echo "$line"; done > plain
echo "moved=$waiting" | cat plain - | cmp - receipts
[ "$("$PROGRAM" stats grid)" = "$("$PROGRAM" stats by_hand)" ]
[ "$(strays lines)" = 0 ]

# However often it's killed, the records and the moves that it reported stay.
update 0 100000 2
"$PROGRAM" scan grid lines > expected
for delay in 0.01 0.02 0.03 0.05 0.08; do
  waiting=$(strays lines)
  timeout -s KILL $delay "$PROGRAM" tidy grid --all --budget 2 > receipts 2> /dev/null || [ $? = 137 ]
  [ "$(strays lines)" -le $((waiting - $(grep -c ' moves=1 ' receipts))) ]
  "$PROGRAM" scan grid lines | cmp - expected
done
waiting=$(strays lines)
"$PROGRAM" tidy grid --all > receipts
[ "$(tail -n 1 receipts)" = "moved=$waiting" ]
[ "$(strays lines)" = 0 ]
"$PROGRAM" scan grid lines | cmp - expected
