#!/bin/sh
# Makes PLAN lead to another plan while a long batch runs, and checks that both plans stay whole.
set -eu

awk 'BEGIN { for (i = 0; i < 99856; i++) { k = i * 7919 % 99856
  print "add f s" k, k % 316 * 10, int(k / 316) * 10, 8, 8 } }' > edits

mkdir -p start/a start/b
for plan in start/a/plan start/b/plan; do
  "$PROGRAM" $plan create
  "$PROGRAM" $plan add-floor f 3160 3160
done

# The other plan has a change that's done, but is still in its journal, since its file can't grow.
head -n 3000 edits | "$PROGRAM" start/b/plan batch
(trap '' XFSZ; ulimit -f 200; "$PROGRAM" start/b/plan add f acme 8 8 1 1 2> /dev/null)
test -e start/b/plan/journal

# Runs the batch on a/plan by this path, and then the move. The plans are then at OPENED and OTHER.
try() {
  path=$1 move=$2 opened=$3 other=$4
  for ending in finish kill; do
    rm -rf a b current site
    cp -R start/a start/b .
    ln -s a/plan current
    ln -s a site

    "$PROGRAM" "$path" batch < edits &
    pid=$!
    while flock -n a/plan true && kill -0 $pid; do :; done
    sleep 0.1
    eval "$move"

    if [ $ending = kill ]; then
      while [ "$(wc -c < "$opened/pages")" -eq 4096 ] && kill -0 $pid; do :; done
      kill -KILL $pid 2> /dev/null || true
      wait $pid 2> /dev/null || test $? = 137
    else
      wait $pid
    fi

    diff -r start/b/plan "$other"
    test "$("$PROGRAM" "$other" at f 8 8)" = "suite acme 8 8 1 1"
    "$PROGRAM" "$opened" check | grep -q 'suites 99856,'
  done
}

try current 'ln -sfn b/plan current' a/plan b/plan
try site/plan 'ln -sfn b site' a/plan b/plan
try a/plan 'mv a/plan aside; mv b/plan a/plan; mv aside b/plan' b/plan a/plan
