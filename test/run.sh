#!/bin/sh
# Runs the built program at the size that SPEC.md speaks of.
set -e

started=$(date +%s)
"$PROGRAM" cube --particles 22000 --steps 1000 > out
seconds=$(($(date +%s) - started))
[ "$seconds" -lt 30 ] || { echo "1,000 steps took $seconds seconds"; exit 1; }
grep -q '^21,952 particles, 1,000 steps' out

"$PROGRAM" cube --particles 22000 --steps 1000 --threads 1 > alone
diff alone out

# src/main.tests expects the same bits of a build that has no vector code.
"$PROGRAM" cube --particles 64 --steps 20 | grep -qx 'Bits     1f5bcb2b27f1aaa2'
