#!/bin/sh
# Tests the output and exit codes of the built program, $PROGRAM. It runs in an empty folder.
set -eu

expect_line() {
  grep -qxF -- "$1" out || { echo "expected the line '$1', but got: $(cat out)"; exit 1; }
}

printf 'Damson\nQuince\nMarrow\n' > entries
printf 'b\noops\nb\n' | "$PROGRAM" taste entries > out
expect_line '  1st  jar 2  Quince'
expect_line "Lucky you! That's 2 spoonfuls under the minimum."

code=0
"$PROGRAM" taste entries < /dev/null > out 2>&1 || code=$?
[ "$code" = 1 ]
expect_line "jam-judge: the judge left before tasting 1, so there's no ranking"
