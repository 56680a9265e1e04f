#!/bin/sh
# Tries the built program, $PROGRAM, on real files. It runs in an empty folder.
set -eu

"$PROGRAM" plan create
"$PROGRAM" plan add-floor 12 100 60
"$PROGRAM" plan tiles 12 > out
diff - out <<END
vacant 0 0 100 60
END
