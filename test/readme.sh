#!/bin/sh
# Runs README.md's examples with the built program, $PROGRAM, and checks that each prints what's shown.
set -eu

shadow() { "$PROGRAM" "$@"; }

# An example is an indented block, in which each command starts with `$ `.
sed -n 's/^    //p' "$(dirname "$0")/../README.md" > shown
[ -s shown ]
sed -n 's/^\$ //p' shown | while read -r command; do
  printf '$ %s\n' "$command"
  eval "$command" < /dev/null
done > printed
diff shown printed
