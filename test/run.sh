#!/bin/sh
# Tests the output and exit codes of the built program, $PROGRAM. It runs in an empty folder.
set -eu
tests=$(dirname "$0")
example=$tests/../example

# Runs a command, saves what it prints in the files out and err, and checks its exit code.
expect_exit() {
  expected_code=$1
  shift
  code=0
  "$@" > out 2> err || code=$?
  if [ "$code" != "$expected_code" ]; then
    echo "$*: expected exit code $expected_code, but got $code: $(cat err)"
    exit 1
  fi
}

expect_text() {
  grep -qF -- "$2" "$1" || { echo "expected '$2' in $1, but got: $(cat "$1")"; exit 1; }
}

expect_exit 0 "$PROGRAM" report --rules "$example/rules.json" "$example"/*.csv
diff "$tests/report.txt" out

expect_exit 0 "$PROGRAM" statement --zone Europe/Berlin --rules "$example/rules.json" "$example"/*.csv
diff "$tests/statement.txt" out

expect_exit 2 "$PROGRAM" report missing
expect_text err 'no such file or folder'

expect_exit 0 "$PROGRAM" --help
expect_text out usage

# A report that can't be written mustn't look as if it had been.
if [ -w /dev/full ]; then
  expect_exit 3 sh -c '"$PROGRAM" report "$1" > /dev/full' sh "$example/orders.csv"
  expect_text err 'the output is incomplete'
fi
