#!/bin/sh
# Runs batches of 100,000 lines along one long row of suites. Each takes about a second, and would take
# many minutes if a line walked along the whole row.
set -eu
. "$(dirname "$0")/exits.sh"

# Prints this line 100,000 times. I counts from 0, and T is ten times I.
row() {
  awk -v verb="$1" -v name="${2%I}" -v x="$3" -v y="$4" -v size="$5 $6" 'BEGIN {
    for (i = 0; i < 100000; i++)
      print verb, "f", name i, (x == "T" ? 10 * i : x), (y == "T" ? 10 * i : y), size
  }'
}

# Runs a row of lines as a batch, and expects this exit code.
run() {
  row $1 > lines
  expect_exit "$2" timeout 30 "$PROGRAM" plan batch --keep-going < lines 2> err
  "$PROGRAM" plan check
}

# The same, on a new floor of this size that has one row already.
try() {
  already=$2
  rm -rf plan
  "$PROGRAM" plan create
  "$PROGRAM" plan add-floor f $1
  run "$already" 0
  run "$3" "$4"
}

# Expects each line to have been skipped for overlapping its own suite of the first row.
expect_overlaps() {
  row $already | cut -d ' ' -f 3- | awk '{ print "floorspace: line " NR ": that would overlap suite", $0 }' |
    cmp - err
}

try '1000000 40' 'add nI T 20 10 20' 'add sI T 0 10 21' 5
expect_overlaps
try '40 1000000' 'add eI 20 T 20 10' 'add wI 0 T 21 10' 5
expect_overlaps

try '1000000 40' 'add sI T 0 10 20' 'redraw sI T 0 10 19' 0
try '1000000 40' 'add sI T 0 10 20' 'add nI T 20 10 20' 0
try '40 1000000' 'add eI 20 T 20 10' 'add wI 0 T 15 10' 0

# These redraws leave that aisle as it is.
run 'redraw wI 1 T 14 10' 0
run 'redraw wI 0 T 21 10' 5
expect_overlaps
