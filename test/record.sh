#!/bin/sh
# Judges a thousand jars with a real record, a real lock and a real kill, and times the standings.
set -eu

seq -f 'Jam %g' 1000 > entries
awk 'BEGIN { srand(1); for (i = 0; i < 9000; i++) print (rand() < 0.5 ? "a" : "b") }' > answers
"$PROGRAM" taste entries < answers > whole

# The first sitting answers 4,000 tastings, and is then left waiting at the next.
mkfifo typed
"$PROGRAM" taste entries --record sheet < typed > first &
judge=$!
trap 'kill -9 "$judge" 2> /dev/null || true' EXIT
exec 3> typed
head -n 4000 answers >&3
timeout 300 sh -c 'until grep -q "^Tasting 4001 " first; do sleep 0.1; done'

code=0
timeout 10 "$PROGRAM" taste entries --record sheet < answers > rival 2> error || code=$?
[ "$code" = 2 ]
[ ! -s rival ]
grep -q 'another judging is using the record' error

timeout 3 "$PROGRAM" standings sheet > so_far
[ "$(head -n 1 so_far)" = 'The standings after 4,000 tastings' ]

kill -9 "$judge"
wait "$judge" || true
trap - EXIT

tail -n +4001 answers | "$PROGRAM" taste entries --record sheet > second
[ "$(sed -n 3p second)" = 'Carrying on after 4,000 tastings.' ]
sed -n '/^Tasting 4001 /,$p' whole > rest
tail -n +5 second | diff rest -

timeout 3 "$PROGRAM" standings sheet > final
sed -n '/^The ranking$/,/^$/p' whole | grep ' jar ' > ranking
tail -n +2 final | diff ranking -
