#!/bin/sh
# Runs the examples in README.md, and checks that they print what it shows.
set -eu

floorspace() { "$PROGRAM" "$@"; }

# An example begins with a prompt, and ends at a blank line.
sed -n '/^    \$ /,/^$/s/^    //p' "$(dirname "$0")/../README.md" > shown
test -s shown

sed -n 's/^\$ //p' shown | while read -r command; do
  printf '$ %s\n' "$command"
  eval "$command" < /dev/null 2>&1 || true
done | diff shown -
