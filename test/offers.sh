#!/bin/sh
# Asks for an offer and a summary of sixty floors of 300 suites each, in the finest of units.
set -eu

# A corridor of 150 pieces crosses each floor, with a row of suites along its lower side. The upper
# row stands back from it, and each of those suites is a million units farther than the last.
"$PROGRAM" plan create
awk 'BEGIN {
  for (f = 10; f < 70; f++) {
    print "add-floor", f, 1950000000, 2000000000
    for (n = 0; n < 150; n++) {
      x = n * 13000000
      print "add-corridor", f, "hall" n, x, 1000000000, 13000000, 1000000
      print "add", f, "south" n, x, n * 1009, 13000000, 1000000000 - n * 1009
      print "add", f, "north" n, x, 1002000000 + n * 1000000 + f, 13000000, 1000
    }
  }
}' | "$PROGRAM" plan batch

# These take well under a second. The limit leaves room for a slow and busy machine.
timeout 10 "$PROGRAM" plan offer 1 20000000 15000000 > offered
timeout 10 "$PROGRAM" plan summary > summary

# The twentieth suite of the upper row is the first that's far enough from the corridor.
awk 'BEGIN {
  for (f = 10; f < 70; f++)
    printf "%d 247000000 1001000000 20000000 %d area %.0f\n", f, 2e7 + f, 2e7 * (2e7 + f)
}' | diff - offered

test "$(grep -c '^  landlocked suite north' summary)" = 9000
test "$(wc -l < summary)" = 9061
test "$(tail -n 1 summary)" = "total leased 116991322051500000000 common 117000000000000000 \
vacant 116891677948500000000 stranded 8794948500000000"
