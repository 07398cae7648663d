#!/bin/sh
# Runs small trials that end in different ways, and expects each to print exactly what it did when
# its checksum was recorded. Their output includes a hash of every bit of every particle.
set -e
. "$(dirname "$0")/helpers.sh"

# Each line has the checksum of a trial's output and errors, its exit code, and then its arguments.
while read -r checksum exit_code arguments; do
  run "$exit_code" $arguments
  [ "$(cat out err | cksum | cut -d ' ' -f 1)" = "$checksum" ] || fail "its output has changed"
done <<TRIALS
1572158646 0 cube --particles 64
3422678476 0 dome --particles 900 -f 1000
586846369 0 mushroom --particles 1500 -f 1000
2081034181 0 ring --particles 1200 --drop 400
3996842921 0 tower --particles 700
1294895926 0 tiers --particles 1000 --nudge 5000 --drop 1000
3604229352 0 dome --particles 1000 --step 3ms
2938046752 3 cube --particles 1000 --step 7ms
841389946 3 cube --particles 500 --step 3ms --drop 5000
127912751 3 cube --particles 500 -f 1 --step 5ms --drop 300
TRIALS
