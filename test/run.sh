#!/bin/sh
# Tests the output and exit codes of the built program, $PROGRAM. It runs in an empty folder.
set -e

# Runs a command, saves what it prints in the files out and err, and checks its exit code.
expect_exit() {
  expected_code=$1
  shift
  code=0
  "$@" > out 2> err || code=$?
  if [ "$code" != "$expected_code" ]; then
    echo "$*: expected exit code $expected_code, but got $code: $(cat err)"
    exit 1
  fi
}

expect_text() {
  grep -qF -- "$2" "$1" || { echo "expected '$2' in $1, but got: $(cat "$1")"; exit 1; }
}

examples=$(dirname "$0")/../examples

expect_exit 0 "$PROGRAM" tables "$examples/shop.model"
diff "$examples/shop.sql" out

expect_exit 0 "$PROGRAM" split "$examples/shop.model" "$examples/shop.json"
diff "$examples/shop.rows.json" out

expect_exit 0 "$PROGRAM" rebuild "$examples/shop.model" - < "$examples/shop.rows.json"
expect_text out '"authors": [2, 1]'

expect_exit 0 "$PROGRAM" check "$examples/shop.model" "$examples/shop.json"
expect_text out '9 objects became 20 rows in 11 tables, and came back the same.'

expect_exit 1 "$PROGRAM" check "$examples/shop.model" "$examples/shop.rows.json"
test ! -s out

expect_exit 2 "$PROGRAM" tables missing
expect_text err 'no such file or folder'

expect_exit 0 "$PROGRAM" --help
expect_text out usage
