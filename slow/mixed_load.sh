#!/bin/sh
# Measures the built program, $PROGRAM, as it loads 1 GB with small tables mixed among a large one's
# lines, and then grouped. Run it in an empty folder with 5 GB free. It needs Python, to measure memory.
set -eu

awk 'BEGIN {
  for (i = 0; i < 8000000; i++) {
    printf "put readings u%08d %0100d\n", i, i
    if (i % 20000 == 0) for (t = 0; t < 8; t++) printf "put alarm%d u%08d tripped\n", t, i
  }
}' > mixed
{ grep -v readings mixed | sort; grep readings mixed; } > grouped

# Loads a script into a store of its own, and prints the megabytes that it took.
memory_for() {
  "$PROGRAM" init "$1.grid"
  python3 -c 'import resource, subprocess, sys
subprocess.run(sys.argv[1:], check=True, stdout=subprocess.DEVNULL)
print(resource.getrusage(resource.RUSAGE_CHILDREN).ru_maxrss // 1024)' "$PROGRAM" apply "$1.grid" "$1"
}

mixed=$(memory_for mixed)
grouped=$(memory_for grouped)
echo "mixed: $mixed MB, grouped: $grouped MB"
[ "$mixed" -le $((2 * grouped)) ]
cmp mixed.grid/pages grouped.grid/pages
