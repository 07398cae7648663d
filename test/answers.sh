#!/bin/sh
# Runs small trials that end in different ways, and expects each to print exactly what it did before
# the simulation was tuned, along with its first tear. Their output includes a hash of every bit of
# every particle.
set -e

# Each line has the checksum of a trial's output and errors, and then its arguments.
while read -r expected arguments; do
  for threads in 1 3; do
    "$PROGRAM" $arguments --threads $threads > out 2>&1 || true

    # A development build adds a note of Stet's own, which isn't the tool's output.
    actual=$(grep -v '^note: Testing a `require` in .* is slow' out | cksum | cut -d ' ' -f 1)
    [ "$actual" = "$expected" ] || { echo "$arguments has changed"; cat out; exit 1; }
  done
done <<TRIALS
1572158646 cube --particles 64
3422678476 dome --particles 900 -f 1000
586846369 mushroom --particles 1500 -f 1000
2081034181 ring --particles 1200 --drop 400
3996842921 tower --particles 700
1294895926 tiers --particles 1000 --nudge 5000 --drop 1000
3604229352 dome --particles 1000 --step 3ms
2938046752 cube --particles 1000 --step 7ms
841389946 cube --particles 500 --step 3ms --drop 5000
127912751 cube --particles 500 -f 1 --step 5ms --drop 300
TRIALS
