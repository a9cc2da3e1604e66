#!/bin/sh
# Runs the built program on the README's example.
set -eu
examples=$(dirname "$0")/../examples

# Runs the program on the example's files, and checks its exit code.
expect_exit() {
  expected=$1
  shift
  code=0
  "$PROGRAM" "$examples/deposits.csv" "$examples/emptyings.csv" "$@" || code=$?
  [ "$code" = "$expected" ] || { echo "expected exit code $expected, but got $code" >&2; exit 1; }
}

expect_exit 1 > report.txt
diff "$examples/report.txt" report.txt

# A header, and 13 charges with different rows.
expect_exit 1 --csv > review.csv
[ "$(wc -l < review.csv)" -eq 14 ]
[ "$(cut -d, -f1 review.csv | sort -u | wc -l)" -eq 14 ]

expect_exit 1 --bill 130 --month 2026-12 > bills.txt
diff "$examples/bills.txt" bills.txt

expect_exit 1 --bill 130 --month 2026-12 --card 102-203 > statement.txt
grep -F "Total: 7,200 g billed of 8,280 g recorded, 930 won" statement.txt

expect_exit 1 --bill 130 --month 2026-12 --waive 4 --card 101-705 > statement.txt
grep -F "18,500 g     0 g  unusually heavy; waived" statement.txt

# A report that couldn't be written doesn't pass for a finished one.
[ ! -c /dev/full ] || expect_exit 3 > /dev/full
