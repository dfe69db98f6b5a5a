#!/bin/sh
# Times 5,000 small commits by the built program, $PROGRAM, after a rewrite of 3,000,000 records has
# left most pages strays, and again with none. The first may take twice as long at most. Run it in an
# empty folder with 2 GB free.
set -eu

"$PROGRAM" init waiting
for round in 0 1; do
  awk -v round=$round \
    'BEGIN { for (i = 0; i < 3000000; i++) printf "put lines unit-%09d %0100d\n", i, i + round }' |
    "$PROGRAM" apply waiting
done

cp -r waiting settled
"$PROGRAM" tidy settled --budget 1000000
awk 'BEGIN {
  srand(1)
  for (i = 1; i <= 25000; i++) {
    printf "put lines unit-%09d %0100d\n", int(rand() * 3000000), i
    if (i % 5 == 0) print "commit"
  }
}' > small
sync

time_commits() {
  start=$(date +%s%N)
  "$PROGRAM" apply "$1" small > "$1.receipts" || exit 1
  echo $((($(date +%s%N) - start) / 1000000))
}

waiting=$(time_commits waiting)
settled=$(time_commits settled)
echo "$waiting ms with strays, and $settled ms without"
cksum waiting.receipts
[ "$waiting" -le $((2 * settled)) ]
