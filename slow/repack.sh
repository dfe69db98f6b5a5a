#!/bin/sh
# Times the built program, $PROGRAM, as it repacks three tables of a million records that were put
# in random order. Run it in an empty folder with 3 GB free. It needs Python, to measure memory.
set -eu
. "$(dirname "$0")/../test/helpers.sh"

# Fails if the command takes 100 MB, or more than 20 s.
measure() {
  python3 -c 'import resource, subprocess, sys, time
start = time.time()
subprocess.run(sys.argv[1:], check=True)
seconds, megabytes = time.time() - start, resource.getrusage(resource.RUSAGE_CHILDREN).ru_maxrss / 1024
print(f"{seconds:.1f} s, {megabytes:.0f} MB")
sys.exit(seconds > 20 or megabytes >= 100)' "$@"
}

for name in breakers lines transformers; do
  awk -v name=$name 'BEGIN { for (i = 0; i < 1000000; i++) printf "put %s unit-%09d %0100d\n", name, i, i }'
done > load

for store in fresh grid; do "$PROGRAM" init $store; done
"$PROGRAM" apply fresh load > /dev/null
shuf load | awk '{ print } NR % 100000 == 0 { print "commit" }' > shuffled
"$PROGRAM" apply grid shuffled > /dev/null
cp -r grid other
sync

measure "$PROGRAM" repack other lines
measure "$PROGRAM" repack grid --dry-run
measure "$PROGRAM" repack grid
[ "$(layout grid)" = "$(layout fresh)" ]
for name in breakers lines transformers; do
  "$PROGRAM" scan grid $name | sed "s/^/put $name /"
done | cmp - load
