#!/bin/sh
# The tests in src/ run each thread's work in turn. This runs it on real threads, and expects the
# same output and exit code from any number of them.
set -e

# Takes the exit code and some of the output that are expected, and then the arguments.
same_on_any_threads() {
  expected_code=$1
  words=$2
  shift 2
  for threads in 1 2 3 4 16; do
    code=0
    "$PROGRAM" "$@" --particles 2500 --threads $threads > out.$threads 2> err.$threads || code=$?
    [ $code = "$expected_code" ] || { echo "$* on $threads threads exited with $code"; exit 1; }
    diff out.1 out.$threads
    diff err.1 err.$threads
  done

  cat out.1 err.1 | grep -q "$words" || { echo "$*: expected $words"; cat out.1 err.1; exit 1; }
}

same_on_any_threads 0 'IT STANDS' dome
same_on_any_threads 0 'IT SAGS' dome --firmness 3000
same_on_any_threads 0 'IT TOPPLES' tower
same_on_any_threads 0 'IT SLUMPS AND TEARS' ring --drop 400
same_on_any_threads 3 'runaway in step' dome --step 4ms
same_on_any_threads 3 'overflow in step' dome --step 10ms
