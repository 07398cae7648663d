#!/bin/sh
# Flings and drops firm jellies, and watches each for the usual time and for much longer. It's the
# same jelly however long it's watched, so it can't stay up in one run and topple in another.
#
#     PROGRAM=./jelly slow/patience.sh
set -e

failed=0
watch_for_longer() {
  out=$("$PROGRAM" "$@" --particles 80 --views 0 --threads 1)
  usual=$(echo "$out" | sed -n 's/.* particles, \(.*\) steps of .*/\1/p' | tr -d ,)
  for times in 3 40; do
    out=$(echo "$out"; "$PROGRAM" "$@" --particles 80 --views 0 --threads 1 --steps $((usual * times)))
  done

  if echo "$out" | grep -q '^IT TOPPLES' && echo "$out" | grep -qE '^IT (STANDS|SAGS|CRACKS)'; then
    echo "$*: it both topples and stays up"
    failed=1
  fi
}

for mould in cube dome tiers; do
  for nudge in 1500 2500 3500 4500 5500; do
    watch_for_longer $mould --firmness 30000 --nudge $nudge
  done

  for drop in 200 400 800; do
    watch_for_longer $mould --firmness 50000 --width 30 --height 30 --drop $drop
  done
done

exit $failed
