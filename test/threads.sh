#!/bin/sh
# The tests in src/ run each thread's work in turn. This runs it on real threads, and expects the
# same output and exit code from any number of them.
set -e
. "$(dirname "$0")/helpers.sh"

thread_counts='1 2 3 4 16'

run 0 dome --particles 2500
has out 'IT STANDS'

run 0 dome --firmness 3000 --particles 2500
has out 'IT SAGS'

run 0 tower --particles 2500
has out 'IT TOPPLES'

run 0 ring --drop 400 --particles 2500
has out 'IT SLUMPS AND TEARS'

run 3 dome --step 4ms --particles 2500
has err 'runaway in step'

run 3 dome --step 10ms --particles 2500
has err 'overflow in step'

# Where both go to one place, the explanation comes after what was printed before the stop.
"$PROGRAM" dome --step 4ms --particles 2500 > both 2>&1 || true
tail -n 1 both | grep -q '^jelly: runaway in step'
