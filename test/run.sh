#!/bin/sh
# Tests the exit codes of the built program, $PROGRAM. It runs in an empty folder.
set -e

"$PROGRAM" --help | grep -q usage

echo '{}' > plan.json
code=0
"$PROGRAM" check plan.json 2> err || code=$?
[ "$code" = 2 ]
grep -q vessels err
