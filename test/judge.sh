#!/bin/sh
# Plays a consistent judge of four dozen jars, who answers each question only after reading it.
set -eu

# Each jam's name is its score. Multiplying by 19 modulo 53 shuffles them, with no repeats.
for jar in $(seq 48); do echo $((jar * 19 % 53)); done > entries

mkfifo answers
timeout 60 "$PROGRAM" taste entries < answers | tee out | while read -r letter score _; do
  case $letter in
    'a)') first=$score ;;
    'b)')
      if [ "$first" -gt "$score" ]; then
        echo "$first $score" >> pairs
        echo a
      else
        echo "$score $first" >> pairs
        echo b
      fi
      ;;
  esac
done > answers

awk '$2 == "jar" { print $4 }' out > ranking
sort -rn entries | diff - ranking

tastings=$(wc -l < pairs)
[ "$(sort -u pairs | wc -l)" -eq "$tastings" ] || { echo "a pair was offered twice"; exit 1; }
[ "$tastings" -le 207 ] || { echo "$tastings tastings is over the worst case"; exit 1; }
grep -Eq "^You had +$((tastings)) +$((2 * tastings))\$" out || { tail -6 out; exit 1; }
