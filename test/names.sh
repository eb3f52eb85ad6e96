#!/bin/sh
# Judges a thousand jars by letter, and then gives the same verdicts by name and by number.
set -eu

seq -f 'Mûre %04g sauvage' 1000 > entries
awk 'BEGIN { srand(1); for (i = 0; i < 9000; i++) print (rand() < 0.5 ? "a" : "b") }' > letters
"$PROGRAM" taste entries < letters > by_letter

# Each verdict is typed as the jar's number, its whole name or the start of it, in turn.
awk 'NR == FNR { letter[NR] = $1 ")"; next }
  $1 == "Tasting" { tasting = $2 }
  tasting && $1 == letter[tasting] {
    if (tasting % 3 == 0) print $3 + 0
    else if (tasting % 3 == 1) print $2, $3, $4
    else print "MÛRE", $3
  }' letters by_letter > spoken

timeout 30 "$PROGRAM" taste entries < spoken > by_name
cmp by_letter by_name
