#!/bin/sh
# Checks that the built program, $PROGRAM, makes small commits about as cheaply while many strays
# wait as when none do. It counts the program's own processor time, so a slow disk doesn't matter.
set -eu
. "$(dirname "$0")/helpers.sh"

records=30000

# Puts a page-sized value, made from $2, in every record of the table $1.
fill() {
  awk -v n=$records -v name="$1" -v round="$2" \
    'BEGIN { for (i = 0; i < n; i++) printf "put %s u%07d %03000d\n", name, i, round }' |
    "$PROGRAM" apply grid --budget 0 > /dev/null
}

# Prints the milliseconds that 1,000 commits take, each of which gives five records of the table $1
# the value $2. The budget is $3.
time_commits() {
  awk -v n=$records -v name="$1" -v round="$2" 'BEGIN {
    srand(round)
    for (i = 1; i <= 5000; i++) {
      printf "put %s u%07d %03000d\n", name, int(rand() * n), round
      if (i % 5 == 0) print "commit"
    }
  }' > small
  time_of apply grid small --budget "$3"
}

# This leaves room for the moves, the warnings and a busy machine. Going through all the strays in
# each commit takes over ten times as long.
expect_quick() {
  taken=$(time_commits "$2" "$3" "$4")
  echo "$1: $taken ms, against $settled with no strays"
  [ "$taken" -le $((4 * settled + 300)) ]
}

"$PROGRAM" init grid
fill lines 0
settled=$(time_commits lines 1 16)

fill lines 2
expect_quick 'strays that move' lines 3 16
[ "$(grep -c ' extra_writes=16$' receipts)" = 1000 ]

# Nor may it matter why they wait. The budget may pay for none of them, or only for a few.
fill lines 4
expect_quick 'no budget' lines 5 0
expect_quick 'a budget of 1' lines 6 1

# They may be damaged, as they are once the file is cut off at the end of the tables' homes.
two_tables() {
  rm -r grid
  "$PROGRAM" init grid
  fill breakers 0
  fill lines 0
}

two_tables
homes_end=$(size grid/pages)
fill lines 1
truncate -s "$homes_end" grid/pages
expect_quick 'damaged strays' breakers 2 16
[ "$(sort -u warnings | grep -c damaged)" -gt 20000 ]
[ -z "$(sort warnings | uniq -d)" ]

# Their homes may be full. A new table's are where another's strays lie, and it spills into theirs.
two_tables
fill lines 1
fill meters 0
expect_quick 'full homes' breakers 2 16
[ "$(strays meters)" -gt 10000 ]
