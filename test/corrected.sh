#!/bin/sh
# Copies a correction over a real record while a pair waits, keeping its size and its time.
set -eu

printf 'Damson\nQuince\nMarrow\nGooseberry\n' > entries
mkfifo typed
timeout 60 "$PROGRAM" taste entries --record sheet < typed > first 2> error &
judge=$!
exec 3> typed
echo a >&3
timeout 60 sh -c 'until grep -qs "^Tasting 2 " first; do sleep 0.1; done'

sed 's/jar 1 beat jar 2/jar 2 beat jar 1/' sheet > corrected
touch -r sheet corrected
cp -p corrected sheet
printf 'a\na\na\na\n' >&3
exec 3>&-

code=0
wait "$judge" || code=$?
[ "$code" = 2 ] || { echo "the judging ended with $code"; exit 1; }
grep -q 'it has changed' error
cmp corrected sheet

printf 'a\na\na\na\n' | "$PROGRAM" taste entries --record sheet > second
grep -qxF '  1st  jar 2  Quince' second
