#!/bin/sh
# Puts another store in place of one that the built program, $PROGRAM, is using, as a restore from
# a backup would. The program is held at that point by a full pipe.
set -eu

# Makes the store $1, in which every record has the value $2.
make_store() {
  "$PROGRAM" init "$1"
  awk -v value="$2" 'BEGIN { for (i = 0; i < 30000; i++) printf "put t u%05d %0100d\n", i, value }' |
    "$PROGRAM" apply "$1" > /dev/null
}

# Copies its input, and after the first line moves the store `grid` to $1, and $2 to `grid`.
swap_after_a_line() {
  read -r line
  mv grid "$1"
  mv "$2" grid
  echo "$line"
  cat
}

make_store grid 1
make_store backup 2
"$PROGRAM" scan grid t > ones
"$PROGRAM" scan backup t > twos

# A scan prints the store that it started with, to the end.
"$PROGRAM" scan grid t | swap_after_a_line first backup | cmp - ones

# So do commits go on in theirs. The last one's root outgrows its file.
awk 'BEGIN {
  for (i = 0; i < 2000; i++) print "commit"
  printf "put %05000d k v\nput a k last\n", 0
}' > script
[ "$("$PROGRAM" apply grid script | swap_after_a_line second first | wc -l)" -eq 2001 ]
"$PROGRAM" scan grid t | cmp - ones
[ "$("$PROGRAM" get second a k)" = last ]

# A writer that's still waiting for its turn goes on with the store that has the name by then.
"$PROGRAM" scan grid t | {
  read -r _
  "$PROGRAM" put grid a k late > /dev/null &
  sleep 0.2
  swap_after_a_line first second > /dev/null
  wait
}
[ "$("$PROGRAM" get grid a k)" = late ]
