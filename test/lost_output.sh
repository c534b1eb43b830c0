#!/bin/sh
# The built program, $PROGRAM, exits with 3 and says so whenever its list can't be written in full.
set -e

# The list for these agents is about 1.5 MB, which is more than a pipe holds.
awk 'BEGIN {
  print "agent,cash,balance,minimum"
  for (agent = 1; agent <= 30000; agent++) print "kiosk " agent ",0,0,"
}' > many.csv
head -n 2 many.csv > one.csv
echo "agent,date,time,kind,amount" > requests.csv

plan() {
  code=0
  "$PROGRAM" "$1" requests.csv --bundles 1 --bundle-value 1 2> message || code=$?
  echo $code > code
}

expect_lost() {
  if [ "$(cat code)" != 3 ] || ! grep -q "^kiosk-cash: the output is incomplete: " message; then
    echo "$1: exited with $(cat code), and said: $(cat message)"
    exit 1
  fi
}

plan one.csv >&-
expect_lost "no standard output"

if [ -c /dev/full ]; then
  plan one.csv > /dev/full
  expect_lost "a full disk"
fi

plan many.csv | head -n 1 > first_line
expect_lost "a reader that stops partway"

# A reader that is only slow gets all of it.
plan many.csv | { sleep 1; cat; } > list
test "$(cat code)" = 0
test "$(grep -c '^kiosk ' list)" = 30000
