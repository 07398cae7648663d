#!/bin/sh
# Runs small trials that end in different ways, and expects each to print exactly what it did before
# the simulation was tuned, along with its first tear. Their output includes a hash of every bit of
# every particle.
set -e

# Each line has the checksum of a trial's output and errors, and then its arguments.
while read -r expected arguments; do
  for threads in 1 3; do
    "$PROGRAM" $arguments --threads $threads > out 2>&1 || true

    # A development build adds a note of Stet's own, which isn't the tool's output.
    actual=$(grep -v '^note: Testing a `require` in .* is slow' out | cksum | cut -d ' ' -f 1)
    [ "$actual" = "$expected" ] || { echo "$arguments has changed"; cat out; exit 1; }
  done
done <<TRIALS
1841872515 cube --particles 64
3692060608 dome --particles 900 -f 1000
2208976104 mushroom --particles 1500 -f 1000
2682639718 ring --particles 1200 --drop 400
1238065529 tower --particles 700
1527745783 tiers --particles 1000 --nudge 5000 --drop 1000
3535262923 dome --particles 1000 --step 3ms
2938046752 cube --particles 1000 --step 7ms
841389946 cube --particles 500 --step 3ms --drop 5000
127912751 cube --particles 500 -f 1 --step 5ms --drop 300
TRIALS
