#!/bin/sh
# Checks what the built program does when its answers or its messages can't be written.
set -eu
. "$(dirname "$0")/exits.sh"

"$PROGRAM" plan create
"$PROGRAM" plan add-floor 12 100 60
"$PROGRAM" plan tiles 12 > out
diff - out <<END
vacant 0 0 100 60
END

# Output that can't be written has its own exit code, since the change has been made by then.
if [ -w /dev/full ]; then
  printf 'add 12 acme 0 0 40 25\nfloors\n' > in
  expect_exit 4 "$PROGRAM" plan batch < in > /dev/full 2> err
  grep -q 'the output was lost' err
  test "$("$PROGRAM" plan at 12 0 0)" = "suite acme 0 0 40 25"
fi

# The same goes for a reader that has gone, as `head` does, but that needs no message. The listing is
# more than a pipe holds, so it's lost however soon the reader ends.
awk 'BEGIN { print "add 12 birch 70 10 30 50"; for (n = 0; n < 30000; n++) print "tiles 12" }' > in
record_exit "$PROGRAM" plan batch < in 2> err | true
expect_recorded 4
test "$("$PROGRAM" plan at 12 70 10)" = "suite birch 70 10 30 50"
test ! -s err

# That comes ahead of the code for skipped lines, which are still listed.
{ echo 'add 12 cobalt 40 0 5 5'; cat in; } > again
record_exit "$PROGRAM" plan batch --keep-going < again 2> err | true
expect_recorded 4
test "$("$PROGRAM" plan at 12 40 0)" = "suite cobalt 40 0 5 5"
test "$(cat err)" = "floorspace: line 2: the floor already has a suite birch"

# Someone who's slow to read a long list of skipped lines doesn't keep the plan locked.
awk 'BEGIN { print "remove 12 cobalt"; for (n = 0; n < 30000; n++) print "tiles 13" }' > in
{ "$PROGRAM" plan batch --keep-going < in 2>&1 || true; } | {
  read -r first
  timeout 60 "$PROGRAM" plan add 12 cobalt 40 0 6 6
  test "$(wc -l)" -eq 29999
}

# That list is output too. If it's lost, the edits are still saved and the answers still printed.
if [ -w /dev/full ]; then
  printf 'typo\nadd 12 dune 0 30 5 5\nat 12 0 30\n' > in
  expect_exit 4 "$PROGRAM" plan batch --keep-going < in > out 2> /dev/full
  test "$(cat out)" = "suite dune 0 30 5 5"
  test "$("$PROGRAM" plan at 12 0 30)" = "suite dune 0 30 5 5"
fi

# The same goes for a list that's lost partway, since its reader has gone or its file can't grow.
awk 'BEGIN { for (n = 0; n < 30000; n++) print "typo"; print "at 12 0 0" }' > in
record_exit "$PROGRAM" plan batch --keep-going < in 2>&1 > out | head -n 1 > err
expect_recorded 4
test "$(cat out)" = "suite acme 0 0 40 25"

(trap '' XFSZ; ulimit -f 8; expect_exit 4 "$PROGRAM" plan batch --keep-going < in > out 2> err)
test "$(cat out)" = "suite acme 0 0 40 25"

# Runs a batch with standard error closed, and expects this exit code.
expect_unheard() {
  expected=$1 lines=$2
  shift 2
  printf "$lines" | expect_exit "$expected" "$PROGRAM" "$@" > out 2>&-
}

# A storage failure still comes first, and losing any other message changes no exit code.
expect_unheard 4 'typo\n' plan batch --keep-going
(trap '' XFSZ; ulimit -f 1; expect_unheard 3 'typo\nremove 12 acme\n' plan batch --keep-going)
expect_unheard 2 'typo\n' plan batch
expect_unheard 1 'tiles 13\n' plan batch
expect_unheard 0 'floors\n' plan batch --keep-going --stats
