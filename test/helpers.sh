# What the scripts here and in slow/ share. They source it, and it has no first line that would
# make it a test.

# Prints how many strays the table $1 has in the store `grid`.
strays() { "$PROGRAM" stats grid | awk -v name="$1" '$1 == name { print $4 }'; }

size() { wc -c < "$1"; }

# Prints all that says where the pages of the store $1 lie.
layout() { "$PROGRAM" stats "$1"; "$PROGRAM" show "$1"; size "$1/pages"; }

# Runs the program with these arguments, and prints the milliseconds of its own processor time, so a
# slow disk doesn't matter. Its output goes to the files `receipts` and `warnings`.
time_of() {
  ("$PROGRAM" "$@" > receipts 2> warnings && times > spent) || { cat warnings >&2; exit 1; }
  awk -F '[ms]' 'NR == 2 { printf "%d\n", ($1 * 60 + $2) * 1000 }' spent
}
