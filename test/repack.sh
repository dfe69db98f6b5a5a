#!/bin/sh
# Repacks large tables with the built program, $PROGRAM, with real kills and night after night.
set -eu
. "$(dirname "$0")/helpers.sh"

records=100000

# Checks that the store `grid` has the records in the file `expected`, laid out as a load does it.
expect_packed() {
  "$PROGRAM" scan grid lines | cmp - expected
  rm -rf fresh
  "$PROGRAM" init fresh
  sed 's/^/put lines /' expected | "$PROGRAM" apply fresh > /dev/null
  [ "$(layout grid)" = "$(layout fresh)" ]
}

awk -v n=$records 'BEGIN { for (i = 0; i < n; i++) printf "u%07d %0100d\n", i, i }' > expected
"$PROGRAM" init worn
shuf --random-source=expected expected | awk '{ print "put lines", $0 } NR % 500 == 0 { print "commit" }' |
  "$PROGRAM" apply worn > /dev/null

# A dry run doesn't wait for a reader, here a scan whose pipe is full.
cp -r worn grid
"$PROGRAM" scan grid lines | { read -r _; timeout 60 "$PROGRAM" repack grid --dry-run; cat > /dev/null; } > predicted
"$PROGRAM" repack grid | cmp - predicted
expect_packed
packed=$(size grid/pages)

# However often it's killed, the file has only one extra copy, and the next repack finishes.
rm -r grid
cp -r worn grid
for delay in 0.01 0.02 0.03 0.04 0.05 0.06 0.08 0.1 0.15; do
  timeout -s KILL $delay "$PROGRAM" repack grid lines > /dev/null 2>&1 || [ $? = 137 ]
  [ "$(size grid/pages)" -le $(($(size worn/pages) + packed)) ]
  "$PROGRAM" scan grid lines | cmp - expected
done
"$PROGRAM" repack grid lines > /dev/null
expect_packed

# Each day adds records in the middle, and deletes those of the day before.
for night in $(seq 12); do
  awk -v night="$night" -v n=$records 'BEGIN {
    for (i = 0; i < n; i += 20) {
      printf "put lines u%07d-%02d %0800d\ndelete lines u%07d-%02d\n", i, night, i, i, night - 1
      if (i % 10000 == 0) print "commit"
    }
  }' | "$PROGRAM" apply grid > /dev/null
  "$PROGRAM" repack grid > /dev/null
  for file in map map.hints root; do echo "$night $file $(size grid/$file)"; done
done > sizes
awk '$1 <= 4 && $3 > most[$2] { most[$2] = $3 } $1 > 4 && $3 > 1.1 * most[$2] { print; exit 1 }' sizes

# All but a twentieth of the records go.
"$PROGRAM" scan grid lines > all
awk 'NR % 20 == 0' all > expected
awk 'NR % 20 != 0 { print "delete lines", $1 }' all | "$PROGRAM" apply grid > /dev/null
"$PROGRAM" repack grid > /dev/null
expect_packed
