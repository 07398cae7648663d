#!/bin/sh
# Takes the most particles that are allowed through a step. That needs about 570 MB of memory.
set -e

"$PROGRAM" cube --particles 10000000 --steps 1 --views 1 > out
grep -q '^Torn     0 of 9,938,375 particles' out
grep -q '^TOO EARLY TO TELL' out

# The same for the most layers, at the greatest height.
for layer in $(seq 31); do echo "round 312 10000 10000 hole 500 firmness ${layer}000"; done > most.txt
echo 'square 328 10000 0' >> most.txt
"$PROGRAM" --dessert most.txt --particles 10000000 --steps 1 --views 1 > out
[ "$(grep -c '^         layer [0-9]*: 0 of [1-9]' out)" = 32 ]
grep -q '^TOO EARLY TO TELL' out

# This hoop's box has over six billion points, and filling it mustn't ask about each of them.
echo 'round 1 10000 10000 hole 9999 firmness 100' > hoop.txt
timeout 60 "$PROGRAM" --dessert hoop.txt --particles 1000000 --drop 0 --steps 1 --views 1 > out
grep -q '^Layer 1: 1 mm, 100 Pa, 16 ml' out
grep -q '^TOO EARLY TO TELL' out
