#!/bin/sh
# Runs the built program on real threads, at the size that SPEC.md speaks of.
set -e

started=$(date +%s)
"$PROGRAM" cube --particles 22000 --steps 1000 --threads 1 > alone
seconds=$(($(date +%s) - started))
[ "$seconds" -lt 30 ] || { echo "1,000 steps took $seconds seconds"; exit 1; }
grep -q '^21,952 particles, 1,000 steps' alone

for threads in 2 3 4 16; do
  "$PROGRAM" cube --particles 22000 --steps 1000 --threads $threads > shared
  diff alone shared
done
