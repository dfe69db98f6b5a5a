#!/bin/sh
# Times the built program, $PROGRAM, on a control center's load. Run it in an empty folder with
# 1 GB free. It ends with a checksum of all that was printed, by which to compare two builds.
set -eu

awk 'function reading() { return substr("kv=" int(rand() * 400) " " dots, 1, 96 + int(rand() * 9)) }
  function unit() { return sprintf("unit-%09d", int(rand() * records)) }
  function table() { return tables[1 + int(rand() * 3)] }
  function run(name, first, count, file,  i) {
    for (i = first; i < first + count; i++) printf "put %s unit-%09d %s\n", name, i, reading() > file
  }
  BEGIN {
    srand(1)
    records = 1000000
    split("breakers lines transformers", tables)
    for (i = 0; i < 104; i++) dots = dots "."
    for (t = 1; t <= 3; t++) run(tables[t], 0, records, "load")
    for (commit = 1; commit <= 5000; commit++) {
      for (i = 0; i < 20; i++) {
        print "put", table(), unit() (rand() < 0.01 ? "-" commit : ""), reading() > "commits"
      }
      if (commit % 25 == 0) run(table(), int(rand() * (records - 2000)), 2000, "commits")
      print "commit" > "commits"
    }
    for (i = 0; i < 500; i++) print table(), unit(), reading() > "singles"
  }'
sync

timed() {
  start=$(date +%s%N)
  "$1" >> printed
  echo "$1: $((($(date +%s%N) - start) / 1000000)) ms"
}

load() { "$PROGRAM" apply grid load; }
commits() { "$PROGRAM" apply grid commits; }
puts() { while read -r name key value; do "$PROGRAM" put grid "$name" "$key" "$value"; done < singles; }
gets() { while read -r name key _; do "$PROGRAM" get grid "$name" "$key"; done < singles; }
scan_each() { for name in breakers lines transformers; do "$PROGRAM" scan grid $name; done; }
scans() { for _ in $(seq 20); do scan_each > /dev/null; done; }

"$PROGRAM" init grid
for phase in load commits puts gets scans; do timed $phase; done
{ cat printed; scan_each; "$PROGRAM" stats grid; "$PROGRAM" show grid; } | cksum
