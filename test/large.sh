#!/bin/sh
# Runs every command on floors of about 100,000 suites, and checks that small edits stay local.
set -eu

# Runs a command, and fails if it reads or changes more pages than this.
expect_local() {
  most_read=$1 most_changed=$2
  shift 2
  "$PROGRAM" plan --stats "$@" > out 2> stats
  tr -d , < stats | awk -v read="$most_read" -v changed="$most_changed" \
    '{ print } $4 > read || $6 > changed { exit 1 }'
}

"$PROGRAM" plan create

# A grid of 316 by 316 suites of mixed sizes, each in its own square of 10 by 10.
awk 'BEGIN {
  print "add-floor grid 3160 3160"
  for (y = 0; y < 316; y++) for (x = 0; x < 316; x++)
    print "add grid s" x "-" y, x * 10 + y % 3, y * 10 + x % 3, 3 + (x + y) % 5, 3 + (x * y) % 5
}' | "$PROGRAM" plan batch
test "$(wc -c < plan/pages)" -gt $((4000 * 4096))

expect_local 60 10 remove grid s150-150
expect_local 60 10 add grid new 1500 1500 3 3

# This cuts a strip that runs the whole width of the floor, so links change in the rows on both sides
# of it. A row's 316 suites and their strips take about 16 pages.
expect_local 60 32 redraw grid new 1500 1500 10 10
expect_local 60 0 neighbors grid s7-300
expect_local 1000 0 at grid 3159 0
test "$("$PROGRAM" plan at grid 1509 1509)" = "suite new 1500 1500 10 10"
test "$("$PROGRAM" plan tiles grid | grep -c '^suite')" = 99856

# The vacancies and the suites add up to the floor.
vacant=$("$PROGRAM" plan vacancies grid | awk '$1 == "area" { sum += $2 } END { print sum }')
leased=$("$PROGRAM" plan tiles grid | awk '$1 == "suite" { sum += $5 * $6 } END { print sum }')
test $((vacant + leased)) = $((3160 * 3160))
test "$("$PROGRAM" plan vacancy grid 9 9 | grep -c '^area')" = 1

# A corridor between two ragged rows of suites, so that one edit or place crosses 200,000 strips.
awk 'BEGIN {
  print "add-floor tall 100 200000"
  for (n = 0; n < 50000; n++) {
    print "add tall west" n, n % 7, 4 * n, 3, 3
    print "add tall east" n, 90 + n % 7, 4 * n + 1, 3, 2
  }
}' | "$PROGRAM" plan batch
"$PROGRAM" plan tiles tall > before
test "$("$PROGRAM" plan fit tall 81 200000)" = "9 0 81 200000"
"$PROGRAM" plan add tall hall 40 0 5 200000
"$PROGRAM" plan redraw tall hall 9 0 81 200000
"$PROGRAM" plan remove tall hall

# A real corridor there has 100,000 suites to its sides, and the nearest are 31 units to its left.
"$PROGRAM" plan add-corridor tall hall 40 0 5 200000
test "$("$PROGRAM" plan offer 31 31 31)" = "tall 9 0 31 31 area 961"
test "$("$PROGRAM" plan offer 9000000 1 1)" = "tall 45 0 45 200000 area 9000000"
test "$("$PROGRAM" plan summary | grep -c '^  landlocked')" = 199856
"$PROGRAM" plan remove tall hall
"$PROGRAM" plan tiles tall | cmp - before

"$PROGRAM" plan check
