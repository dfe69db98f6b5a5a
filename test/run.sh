#!/bin/sh
# Tests the output and exit codes of the built program, $PROGRAM. It runs in an empty folder.
set -eu

# Runs a command, saves what it prints in the files out and err, and checks its exit code.
expect_exit() {
  expected_code=$1
  shift
  code=0
  "$@" > out 2> err || code=$?
  if [ "$code" != "$expected_code" ]; then
    echo "$*: expected exit code $expected_code, but got $code: $(cat err)"
    exit 1
  fi
}

expect_text() {
  grep -qF -- "$2" "$1" || { echo "expected '$2' in $1, but got: $(cat "$1")"; exit 1; }
}

expect_exit 3 "$PROGRAM" scan grid breakers
expect_text err 'no such file or folder'

expect_exit 0 "$PROGRAM" init grid
expect_exit 0 "$PROGRAM" put grid breakers b2 closed
expect_exit 0 "$PROGRAM" put grid breakers b1 open
expect_exit 0 "$PROGRAM" scan grid breakers
printf 'b1 open\nb2 closed\n' | diff - out
expect_exit 1 "$PROGRAM" get grid breakers b3
expect_exit 2 "$PROGRAM" put grid breakers b3 "$(printf 'a\377')"
expect_text err UTF-8

# Output that can't be written is a failure like any other file's.
for command in 'get grid breakers b1' 'scan grid breakers' 'stats grid' 'show grid' 'tidy grid' \
  'tidy grid --all' 'repack grid'; do
  expect_exit 3 sh -c '"$PROGRAM" '"$command > /dev/full"
  expect_text err 'the disk is full'
done

expect_exit 0 "$PROGRAM" --help
expect_text out usage
