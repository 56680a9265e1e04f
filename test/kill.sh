#!/bin/sh
# Kills the real program at many moments of a large change, and checks that the plan is always the old
# one or the new one.
set -eu
. "$(dirname "$0")/exits.sh"

# Prints a batch that does this to 6,400 suites, with each moved right by an offset.
draw() {
  awk -v verb="$1" -v offset="$2" 'BEGIN {
    for (y = 0; y < 80; y++) for (x = 0; x < 80; x++)
      print verb, "f", "s" x "-" y, x * 10 + offset, y * 10 + x % 3, 5, 3 + y % 4
  }'
}

"$PROGRAM" plan create
"$PROGRAM" plan add-floor f 800 800
draw add 0 | "$PROGRAM" plan batch
for offset in 0 1; do
  draw redraw $offset > batch$offset
  "$PROGRAM" plan batch < batch$offset
  "$PROGRAM" plan tiles f > tiles$offset
done

offset=0
for round in $(seq 40); do
  "$PROGRAM" plan batch < batch$offset &
  pid=$!

  # Every other kill waits for the journal, so that it lands while the pages are being written.
  if [ $((round % 2)) = 0 ]; then
    tries=0
    while [ ! -e plan/journal ] && [ $tries -lt 100000 ]; do tries=$((tries + 1)); done
  else
    sleep "0.$(printf %03d $((round * 3)))"
  fi

  kill -KILL $pid 2> /dev/null || true
  record_exit wait $pid 2> /dev/null

  "$PROGRAM" plan check > /dev/null
  "$PROGRAM" plan tiles f > now
  if cmp -s now tiles$offset; then
    offset=$((1 - offset))
  else
    # Only a run that was killed may leave the old plan.
    test $code = 137
    cmp now tiles$((1 - offset))
  fi

  # Any change finishes the killed run's work first, and that leaves the same plan.
  "$PROGRAM" plan redraw f s0-0 $((1 - offset)) 0 5 3
  test ! -e plan/journal
  "$PROGRAM" plan tiles f | cmp - now
done
