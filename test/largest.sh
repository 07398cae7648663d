#!/bin/sh
# Takes the most particles that are allowed through a step. That needs about 550 MB of memory.
set -e

"$PROGRAM" cube --particles 10000000 --steps 1 --views 1 > out
grep -q '^Torn     0 of 9,938,375 particles' out
grep -q '^TOO EARLY TO TELL' out
