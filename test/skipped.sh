#!/bin/sh
# Runs batches of 100,000 lines that keep going past many bad ones. Each takes about a second, and
# would take minutes if a skipped line copied the changed pages, or walked along the whole floor.
set -eu
. "$(dirname "$0")/exits.sh"

# Prints 50,000 rounds of these lines. In each, N counts the rounds, X is ragged and Y climbs.
rounds() {
  printf '%s\n' "$@" | awk '{ lines[NR] = $0 } END {
    for (n = 0; n < 50000; n++) for (at = 1; at <= NR; at++) {
      split(lines[at], words)
      line = words[1]
      for (w = 2; w in words; w++) {
        word = words[w]
        if (word == "X") word = n % 7
        else if (word == "Y") word = 4 * n
        else if (word ~ /N$/) word = substr(word, 1, length(word) - 1) n
        line = line " " word
      }
      print line
    }
  }'
}

# Runs the rounds, and expects just the lines FIRST, FIRST + STEP and so on to be listed.
expect_skipped() {
  first=$1 step=$2
  shift 2
  rounds "$@" > lines
  expect_exit 5 timeout 30 "$PROGRAM" plan batch --keep-going < lines 2> err
  seq "$first" "$step" 100000 > expected
  sed 's/^floorspace: line \([0-9]*\): .*/\1/' err | cmp - expected
}

"$PROGRAM" plan create
"$PROGRAM" plan add-floor 1 100 200000
"$PROGRAM" plan add-floor 2 100 200000

# Good lines and bad ones take turns.
expect_skipped 2 2 'add 1 sN X Y 3 3' 'add 1 tN X Y 1 1'
expect_skipped 1 2 'add 2 sN X Y 3 E' 'add 2 sN X Y 3 3'
"$PROGRAM" plan add-corridor 1 hall 40 0 5 200000
expect_skipped 2 2 'redraw 1 sN X Y 2 3' 'redraw 2 sN X Y 101 3'
test "$("$PROGRAM" plan summary | tail -n 1 | cut -d ' ' -f 3)" = $((50000 * (6 + 9)))
"$PROGRAM" plan check

# Every line is bad: on two floors by turns, and then in a long corridor and beside it.
cp plan/pages before
expect_skipped 1 1 'add 1 tN X Y 1 1' 'add 2 tN X Y 1 1'
expect_skipped 1 1 'add 1 tN 41 Y 1 1' 'add 1 tN X Y 1 1'
cmp plan/pages before
