#!/bin/sh
# Expects a jelly that's said to topple, though it ended upright, to name the moment when it had.
set -e

"$PROGRAM" cube --firmness 12000 --nudge 600 --particles 343 --views 0 > out
grep -A 1 '^Lean' out | grep -qx 'Seen     toppled in step 167, at 0.319 s' || { cat out; exit 1; }
