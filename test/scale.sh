#!/bin/sh
# Runs the simulated judge at the spec's size and far past it. Each run needs under a second, and
# the program panics if a ranking is wrong, a pair is repeated or a table goes over the worst case.
set -eu

expect_line_matching() {
  grep -Eqx -- "$1" out || { echo "expected a line like '$1', but got: $(cat out)"; exit 1; }
}

timeout 10 "$PROGRAM" simulate --jars 48 --tables 100000 --seed 1 > out
expect_line_matching 'Judged 100,000 tables of 48 jars\. Every ranking was right\.'

timeout 30 "$PROGRAM" simulate --jars 100000 --tables 1 --seed 1 > out
expect_line_matching 'Information-theoretic minimum \(worst case\) +1,516,705 +3,033,410'

timeout 30 "$PROGRAM" check --jars 10 > out
expect_line_matching 'Judged 3,628,800 tables of 10 jars\. Every ranking was right\.'
expect_line_matching 'Most +22 +44'
