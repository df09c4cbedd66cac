#!/bin/sh
# Tests the output and exit codes of the built program, $PROGRAM. It runs in an empty folder.
set -eu

# Runs a command, saves what it prints in the files out and err, and checks its exit code.
expect_exit() {
  expected_code=$1
  shift
  code=0
  "$@" > out 2> err || code=$?
  if [ "$code" != "$expected_code" ]; then
    echo "$*: expected exit code $expected_code, but got $code: $(cat err)"
    exit 1
  fi
}

expect_text() {
  grep -qF -- "$2" "$1" || { echo "expected '$2' in $1, but got: $(cat "$1")"; exit 1; }
}

project=$(dirname "$0")/..
cp "$project/example/cells.csv" .
expect_exit 0 "$PROGRAM" cells.csv --out new --places 2
expect_text new/tables/Orders.csv '3,Sales,Toner,2,42.00,80.00,3,80.00'

mkdir mine
echo keep > mine/mine.txt
expect_exit 3 "$PROGRAM" cells.csv --out mine --places 2
expect_text err 'exists'
test "$(ls -A mine)" = mine.txt

expect_exit 3 "$PROGRAM" cells.csv --out new --places 2
expect_text err 'exists'

printf 'sheet,cell,value,formula\nOrders,A2,1,\nORDERS,a2,2,\n' > twice.csv
expect_exit 1 "$PROGRAM" twice.csv --out other --places 2
expect_text err 'twice'
test ! -e other

expect_exit 2 "$PROGRAM" missing --out other --places 2
expect_text err 'no such file or folder'

expect_exit 0 "$PROGRAM" --help
expect_text out usage
