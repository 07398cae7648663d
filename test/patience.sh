#!/bin/sh
# Flings and drops firm jellies, and watches each for the usual time and for much longer. It's the
# same jelly however long it's watched, so it can't stay up in one run and topple in another.
set -e

failed=0
watch_for_longer() {
  "$PROGRAM" "$@" --particles 80 --views 0 --threads 1 > out
  usual=$(sed -n 's/.* particles, \(.*\) steps of .*/\1/p' out | tr -d ,)
  for times in 3 40; do
    "$PROGRAM" "$@" --particles 80 --views 0 --threads 1 --steps $((usual * times)) >> out
  done

  if grep -q '^IT TOPPLES' out && grep -qE '^IT (STANDS|SAGS|CRACKS)' out; then
    echo "$*: it both topples and stays up"
    failed=1
  fi
}

for mould in cube dome tiers; do
  for nudge in 1500 2500 3500 4500 5500; do
    watch_for_longer $mould --firmness 30000 --nudge $nudge
  done

  for drop in 200 400 800; do
    watch_for_longer $mould --firmness 50000 --width 30 --height 30 --drop $drop
  done
done

exit $failed
