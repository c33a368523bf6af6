#!/bin/sh
# Tests the output and exit codes of the built program, $PROGRAM. It runs in an empty folder.
set -eu

# Runs a command, saves what it prints in the files out and err, and checks its exit code.
expect_exit() {
  expected_code=$1
  shift
  code=0
  "$@" > out 2> err || code=$?
  if [ "$code" != "$expected_code" ]; then
    echo "$*: expected exit code $expected_code, but got $code: $(cat err)"
    exit 1
  fi
}

expect_text() {
  grep -qF -- "$2" "$1" || { echo "expected '$2' in $1, but got: $(cat "$1")"; exit 1; }
}

printf 'music 8\nopening\n  1M^ 1W^\nfinish\n  1W 1M\n' > swap.dance
printf 'figure Change places\n  beats 8\n  A B => B A\n' >> swap.dance
expect_exit 0 "$PROGRAM" swap.dance
expect_text out '1M^ 1W^  =>  1W^ 1M^'

sed 's/music 8/music 16/' swap.dance > twice.dance
expect_exit 1 "$PROGRAM" twice.dance
expect_text err 'no dance fits'

if [ -w /dev/full ]; then
  expect_exit 4 sh -c '"$PROGRAM" swap.dance > /dev/full'
  expect_text err 'the output is incomplete'
fi

echo 'music 8' > short.dance
expect_exit 2 "$PROGRAM" short.dance
expect_text err 'short.dance: `opening` is missing'

expect_exit 2 "$PROGRAM" missing
expect_text err 'no such file or folder'

expect_exit 0 "$PROGRAM" --help
expect_text out usage
