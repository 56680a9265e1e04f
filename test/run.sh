#!/bin/sh
# Tries the built program, $PROGRAM, on real files. It runs in an empty folder.
set -eu

"$PROGRAM" plan create
"$PROGRAM" plan add-floor 12 100 60
"$PROGRAM" plan tiles 12 > out
diff - out <<END
vacant 0 0 100 60
END

# Output that can't be written has its own exit code, since the change has been made by then.
if [ -w /dev/full ]; then
  code=0
  printf 'add 12 acme 0 0 40 25\nfloors\n' | "$PROGRAM" plan batch > /dev/full 2> err || code=$?
  test "$code" = 4
  test "$("$PROGRAM" plan at 12 0 0)" = "suite acme 0 0 40 25"
fi
